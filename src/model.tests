// A story as a list of lines, and a reader who follows them one by one with a full score sheet.
// This is written from the words of README.md and NOTES.md, and calls none of the program's code.

pub data Line {
  depth: Int = 0,
  gate: Gate = Gate {},
  kind: Kind,
  signed: Text? = none,       // An @author just above the line, with the same indent.
  chapters_of: Size? = none,  // An @include there, of a file that has nothing but chapters.
}

// With no alternatives, this is a plain line or a plain [else].
pub data Gate { is_else: Bool = false, alternatives: List<List<Term>> = [] }
pub data Term { fact: Size, is_set: Bool }

pub type Kind =
  | say(Text)
  | choice(Text, chapter: Int?)
  | set(Term)
  | jump(Int)
  | end
  | rejoin
  | chapter(Int)
  | include(file: Size)
  | top(file: Size)  // A file begins here. The main file is first, and the rest are as they're met.

pub const fact_count = 3

// `last` is the line that the reader has just read, and `includes` has those to go back to.
pub data Reader {
  last: Size,
  includes: List<Size> = [],
  sheet: [Bool; fact_count] = [false; fact_count],
}

// What a reader comes to next. The numbers are positions of lines.
pub type Event =
  | paragraph(Size)
  | choices(first: Size, open: List<Size>)
  | the_end
  | loose_end(Size, message: Text)
  | circle(jumps: List<Size>)

pub fn first_reader(lines: [Line]) -> Reader {
  Reader { last: if lines[1].kind is :chapter(_) { 1 } else { 0 } }
}

fn Reader.passes(self, gate: Gate) -> Bool {
  gate.alternatives.is_empty()
    or gate.alternatives.any(terms => terms.all(term => @sheet[term.fact] == term.is_set))
}

// Adds each @set and @unset that's carried out on the way to `changes`.
pub fn Reader.read_on(edit self, lines: [Line], edit changes: List<Size>) -> Event {
  var jumps = List<Reader>()
  loop {
    from = @last
    if lines[from].kind is :choice(_, some(number)) {
      if not @turn_to(lines, number) { return no_chapter(from, number) }
      continue
    }

    depth = lines[from].depth + if lines[from].kind is :choice(_, _) { 1 } else { 0 }
    if is_break(lines, from + 1) or lines[from + 1].depth != depth {
      next = if depth == 0 { @includes.pop() } else { @rejoin_below(lines, depth) }
      @last = next else return ran_out(lines, from)
      continue
    }

    @last += 1
    if lines[@last].kind is :choice(_, _) { return @open_choices(lines) }
    if lines[@last].gate.is_else { continue }
    while not @passes(lines[@last].gate) and is_else(lines, @last + 1) { @last += 1 }
    if not @passes(lines[@last].gate) { continue }

    match lines[@last].kind {
      :say(_) => return :paragraph(@last)
      :set(term) => {
        @sheet[term.fact] = term.is_set
        changes.push(@last)
      }
      :jump(number) => {
        if jumps.find(self) is some(first) { return :circle(jumps[first..].map(each => each.last)) }
        jumps.push(self)
        if not @turn_to(lines, number) { return no_chapter(@last, number) }
      }
      :end => return :the_end
      :include(file) => {
        @includes.push(@last)
        @last = lines.find_where(line => line.kind == :top(file)) else panic("a file is missing")
      }
      :rejoin => {}  // The choices above are in a file that this reader's conditions left out.
      :chapter(_) | :top(_) | :choice(_, _) => panic("a reader stops before these")
    }
  }
}

fn ran_out(lines: [Line], last: Size) -> Event {
  :loose_end(top_of_else(lines, last), "the thread stops here, with no ->, @end or @rejoin")
}

fn no_chapter(at: Size, number: Int) -> Event {
  :loose_end(at, "there's no chapter called \"part {number}\"")
}

fn Reader.turn_to(edit self, lines: [Line], number: Int) -> Bool {
  @last = lines.find_where(line => line.kind == :chapter(number)) else return false
  @includes.clear()
  true
}

fn is_break(lines: [Line], at: Int) -> Bool {
  at == lines.size or lines[at].kind is :chapter(_) | :top(_)
}

fn is_else(lines: [Line], at: Int) -> Bool { lines.get(at) is some(line) and line.gate.is_else }

fn top_of_else(lines: [Line], at: Size) -> Size {
  if is_else(lines, at) { top_of_else(lines, at - 1) } else { at }
}

fn Reader.open_choices(self, lines: [Line]) -> Event {
  var open = List<Size>()
  for at in @last..lines.size {
    if lines[at].depth > lines[@last].depth { continue }
    if lines[at].depth < lines[@last].depth or lines[at].kind is not :choice(_, _) { break }
    if @passes(lines[at].gate) { open.push(at) }
  }

  if open.is_empty() { return :loose_end(@last, "none of these choices is open") }
  :choices(@last, open)
}

// Passes over the choices that weren't taken and the end of an included opening, and nothing else.
fn Reader.rejoin_below(edit self, lines: [Line], depth: Int) -> Size? {
  var level = depth - 1, at = @last
  loop {
    at += 1
    if is_break(lines, at) {
      at = try @includes.pop()
      while is_else(lines, at + 1) { at += 1 }
      level = lines[at].depth
      if not is_break(lines, at + 1) and lines[at + 1].depth == level {
        return if lines[at + 1].kind is :rejoin { at + 1 } else { none }
      }
    } else if lines[at].depth <= level {
      level = lines[at].depth
      if lines[at].kind is :rejoin { return at }
      if lines[at].kind is not :choice(_, _) { return none }
    }
  }
}

// Looks up the page for a signature, passing over the choices that have ended.
pub fn author_of(lines: [Line], at: Size) -> Text {
  var level = lines[at].depth
  for line in reverse lines[..at + 1] {
    if line.depth > level { continue }
    level = line.depth
    if line.signed is some(name) { return name }
    if line.kind is :top(_) { break }
  }

  "(unsigned)"
}

// Returns none for a line that isn't writing.
pub fn Line.word_count(self) -> Int? {
  :say(text) | :choice(text, _) = @kind else return none
  text.words().count()
}
