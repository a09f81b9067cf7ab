// Random stories, and a reader who follows one line by line with a full score sheet. This is
// written from the README's words, and calls none of the program's code.
import random { Rng }

pub data Line { depth: Int, gate: Gate, kind: Kind }
pub type Gate = open | when(fact: Size, is_set: Bool) | otherwise

pub type Kind =
  | say(Text)
  | choice(Text)
  | set(fact: Size, is_set: Bool)
  | jump(Int)
  | end
  | rejoin
  | chapter(Int)

const fact_count = 3

// There are only a few words and facts, so that versions often agree.
pub fn random_story(seed: Int) -> List<Line> {
  var rng = random.new(seed), lines = List<Line>()
  chapters = 1 + rng.below(4)
  for number in 0..chapters {
    lines.push(Line { depth: 0, gate: :open, kind: :chapter(number) })
    add_block(edit lines, edit rng, 0, chapters)
    if rng.chance(0.9) {
      lines.push(Line { depth: 0, gate: :open, kind: way_out(edit rng, chapters) })
    }
  }

  lines
}

fn way_out(edit rng: Rng, chapters: Int) -> Kind {
  match rng.below(10) {
    0 => :jump(chapters)  // Nobody has written this one.
    1 | 2 => :end
    else => :jump(rng.below(chapters))
  }
}

fn random_gate(edit rng: Rng, chance: F64) -> Gate {
  if rng.chance(chance) { :when(rng.below(fact_count), rng.chance(0.5)) } else { :open }
}

fn add_block(edit lines: List<Line>, edit rng: Rng, depth: Int, chapters: Int) {
  var follows_if = false
  for _ in 0..rng.below(if depth == 0 { 8 } else { 4 }) {
    if depth < 3 and rng.chance(if depth == 0 { 0.4 } else { 0.2 }) {
      for _ in 0..1 + rng.below(3) {
        lines.push(Line {
          depth,
          gate: random_gate(edit rng, 0.2),
          kind: :choice("c{rng.below(2)}"),
        })

        add_block(edit lines, edit rng, depth + 1, chapters)
      }

      if rng.chance(0.8) { lines.push(Line { depth, gate: :open, kind: :rejoin }) }
      follows_if = false
      continue
    }

    gate: Gate = if follows_if and rng.chance(0.4) {
      :otherwise
    } else {
      random_gate(edit rng, 0.5)
    }

    kind: Kind = match rng.below(12) {
      0 => way_out(edit rng, chapters)
      1..=5 if depth > 0 => :set(rng.below(fact_count), rng.chance(0.7))
      else => :say("w{rng.below(3)}")
    }

    follows_if = gate is :when(_, _)
    lines.push(Line { depth, gate, kind })
  }
}

// A blank line follows each, so that no two paragraphs run together.
pub fn line_number(at: Int) -> Int { 2 * at + 1 }

pub fn source(lines: [Line]) -> Text {
  lines.map(line => "  ".repeat(line.depth) + written(line)).join("\n\n")
}

fn written(line: Line) -> Text {
  gate: Text = match line.gate {
    :open => ""
    :when(fact, is_set) => "[if {if is_set { "" } else { "not" }} f{fact}] "
    :otherwise => "[else] "
  }

  match line.kind {
    :say(word) => "{gate}{word}"
    :choice(word) => "* {gate}{word}"
    :set(fact, is_set) => "{gate}{if is_set { "@set" } else { "@unset" }} f{fact}"
    :jump(number) => "{gate}-> {number}"
    :end => "{gate}@end"
    :rejoin => "@rejoin"
    :chapter(number) => "# {number}"
  }
}

// `last` is the line that the reader has just read.
pub data Reader { last: Size = 0, sheet: [Bool; fact_count] = [false; fact_count] }

// What a reader comes to next. The numbers are positions of lines.
pub type Event = paragraph(Size) | choices(List<Size>) | the_end | loose_end(Size) | circle

fn Reader.passes(self, gate: Gate) -> Bool {
  :when(fact, is_set) = gate else return true
  @sheet[fact] == is_set
}

pub fn Reader.read_on(edit self, lines: [Line]) -> Event {
  var seen = Set<Reader>()
  while seen.add(self) {
    from = @last
    depth = lines[from].depth + if lines[from].kind is :choice(_) { 1 } else { 0 }
    if not (lines.get(from + 1) is some(next) and next.depth == depth) {
      @last = rejoin_below(lines, from, depth) else return :loose_end(top_of_else(lines, from))
      continue
    }

    @last += 1
    if lines[@last].kind is :choice(_) { return @open_choices(lines) }
    if lines[@last].gate is :otherwise { continue }
    if not @passes(lines[@last].gate) {
      if lines.get(@last + 1)?.gate != :otherwise { continue }
      @last += 1
    }

    match lines[@last].kind {
      :say(_) => return :paragraph(@last)
      :set(fact, is_set) => @sheet[fact] = is_set
      :jump(number) => {
        @last =
          lines.find_where(line => line.kind == :chapter(number)) else return :loose_end(@last)
      }
      :end => return :the_end
      :chapter(_) => return :loose_end(top_of_else(lines, from))
      :choice(_) | :rejoin => panic("a reader stops at the first choice")
    }
  }

  :circle
}

fn top_of_else(lines: [Line], at: Size) -> Size {
  if lines[at].gate is :otherwise { at - 1 } else { at }
}

fn Reader.open_choices(self, lines: [Line]) -> Event {
  var open = List<Size>()
  for at in @last..lines.size {
    if lines[at].depth > lines[@last].depth { continue }
    if lines[at].depth < lines[@last].depth or lines[at].kind is not :choice(_) { break }
    if @passes(lines[at].gate) { open.push(at) }
  }

  if open.is_empty() { :loose_end(@last) } else { :choices(open) }
}

// Passes over the choices that weren't taken, and nothing else.
fn rejoin_below(lines: [Line], last: Size, depth: Int) -> Size? {
  var level = depth - 1
  for at in last + 1..lines.size {
    if lines[at].depth > level { continue }
    level = lines[at].depth
    if lines[at].kind is :rejoin { return at }
    if lines[at].kind is not :choice(_) { return none }
  }

  none
}
