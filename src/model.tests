// A story as a list of lines, and a reader who follows them one by one with a full score sheet.
// This is written from the words of README.md and NOTES.md, and calls none of the program's code.

// `signed` is an @author just above the line, with the same indent.
pub data Line { depth: Int = 0, signed: Text? = none, gate: Gate = Gate {}, kind: Kind }

// With no alternatives, this is a plain line or a plain [else].
pub data Gate { is_else: Bool = false, alternatives: List<List<Term>> = [] }
pub data Term { fact: Size, is_set: Bool }

pub type Kind =
  | say(Text)
  | choice(Text, chapter: Int?)
  | set(Term)
  | jump(Int)
  | end
  | rejoin
  | chapter(Int)
  | top  // The top of the file, which isn't written.

pub const fact_count = 3

// `last` is the line that the reader has just read.
pub data Reader { last: Size, sheet: [Bool; fact_count] = [false; fact_count] }

// What a reader comes to next. The numbers are positions of lines.
pub type Event =
  | paragraph(Size)
  | choices(first: Size, open: List<Size>)
  | the_end
  | loose_end(Size, message: Text)
  | circle(jumps: List<Size>)

pub fn first_reader(lines: [Line]) -> Reader {
  Reader { last: if lines[1].kind is :chapter(_) { 1 } else { 0 } }
}

fn Reader.passes(self, gate: Gate) -> Bool {
  gate.alternatives.is_empty()
    or gate.alternatives.any(terms => terms.all(term => @sheet[term.fact] == term.is_set))
}

pub fn Reader.read_on(edit self, lines: [Line]) -> Event {
  var jumps = List<Reader>()
  loop {
    from = @last
    if lines[from].kind is :choice(_, some(number)) {
      @last = heading(lines, number) else return no_chapter(from, number)
      continue
    }

    depth = lines[from].depth + if lines[from].kind is :choice(_, _) { 1 } else { 0 }
    if not (lines.get(from + 1) is some(next) and next.depth == depth) {
      @last = rejoin_below(lines, from, depth) else return ran_out(lines, from)
      continue
    }

    @last += 1
    if lines[@last].kind is :choice(_, _) { return @open_choices(lines) }
    if lines[@last].gate.is_else { continue }
    while not @passes(lines[@last].gate) and is_else(lines, @last + 1) { @last += 1 }
    if not @passes(lines[@last].gate) { continue }

    match lines[@last].kind {
      :say(_) => return :paragraph(@last)
      :set(term) => @sheet[term.fact] = term.is_set
      :jump(number) => {
        if jumps.find(self) is some(first) { return :circle(jumps[first..].map(each => each.last)) }
        jumps.push(self)
        @last = heading(lines, number) else return no_chapter(@last, number)
      }
      :end => return :the_end
      :chapter(_) | :top => return ran_out(lines, from)
      :choice(_, _) | :rejoin => panic("a reader stops at the first choice")
    }
  }
}

fn ran_out(lines: [Line], last: Size) -> Event {
  :loose_end(top_of_else(lines, last), "the thread stops here, with no ->, @end or @rejoin")
}

fn no_chapter(at: Size, number: Int) -> Event {
  :loose_end(at, "there's no chapter called \"part {number}\"")
}

fn heading(lines: [Line], number: Int) -> Size? {
  lines.find_where(line => line.kind == :chapter(number))
}

fn is_else(lines: [Line], at: Int) -> Bool { lines.get(at) is some(line) and line.gate.is_else }

fn top_of_else(lines: [Line], at: Size) -> Size {
  if is_else(lines, at) { top_of_else(lines, at - 1) } else { at }
}

fn Reader.open_choices(self, lines: [Line]) -> Event {
  var open = List<Size>()
  for at in @last..lines.size {
    if lines[at].depth > lines[@last].depth { continue }
    if lines[at].depth < lines[@last].depth or lines[at].kind is not :choice(_, _) { break }
    if @passes(lines[at].gate) { open.push(at) }
  }

  if open.is_empty() { return :loose_end(@last, "none of these choices is open") }
  :choices(@last, open)
}

// Passes over the choices that weren't taken, and nothing else.
fn rejoin_below(lines: [Line], last: Size, depth: Int) -> Size? {
  var level = depth - 1
  for at in last + 1..lines.size {
    if lines[at].depth > level { continue }
    level = lines[at].depth
    if lines[at].kind is :rejoin { return at }
    if lines[at].kind is not :choice(_, _) { return none }
  }

  none
}

// Looks up the page for a signature, passing over the choices that have ended.
pub fn author_of(lines: [Line], at: Size) -> Text {
  var level = lines[at].depth
  for line in reverse lines[..at + 1] {
    if line.depth > level { continue }
    level = line.depth
    if line.signed is some(name) { return name }
  }

  "(unsigned)"
}

// Returns none for a line that isn't writing.
pub fn Line.word_count(self) -> Int? {
  :say(text) | :choice(text, _) = @kind else return none
  text.words().count()
}
