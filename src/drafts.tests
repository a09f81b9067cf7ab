// Writes the model's lines in the notation, with the small differences between writers' habits.
import random { Rng }
import ./model { Gate, Line }

pub const file_names: List<Text> = ["main.story", "ann/one.story", "bo/one.story", "ann/two.story"]

// `spans` says where each of the lines was written, and `sources` has each file's text by its name.
pub data Draft { lines: List<Line>, spans: List<Span> = [], sources: Map<Text, Text> = Map() }
pub data Span { file: Text, first: Int, last: Int }

pub fn Draft.place(self, at: Size) -> Text { "{@spans[at].file}:{@spans[at].first}" }

pub fn write(lines: [Line], edit rng: Rng) -> Draft {
  var draft = Draft { lines }
  for at, line in lines {
    if line.kind is :top(file) { draft.add_file(file_names[file], lines[at..], edit rng) }
  }

  draft
}

// The same story, with a tag such as "#12" that makes each paragraph's words its own.
pub fn Draft.tagged(self) -> Draft {
  var lines = @lines, rng = random.new(0)
  for at, edit line in lines {
    if edit line.kind is :say(text) { text += "#{at}" }
  }

  write(lines, edit rng)
}

// Stops at the top of the next file.
fn Draft.add_file(edit self, file: Str, lines: [Line], edit rng: Rng) {
  var rows = List<Text>()
  step = ["  ", "    ", "\t"][rng.below(3)]
  for at, line in lines {
    if at > 0 and line.kind is :top(_) { break }
    indent = step.repeat(line.depth)
    would_run_on = line.kind is :say(_)
      and line.gate == Gate {}
      and line.signed is none
      and lines[at - 1].kind is :say(_)
      and lines[at - 1].depth == line.depth
    if would_run_on or rng.chance(0.3) { rows.push("") }
    if rng.chance(0.05) { rows.push("// not counted") }
    if line.signed is some(name) { rows.push("{indent}@author {in_any_case(name, edit rng)}") }
    if line.chapters_of is some(other) { rows.push(indent + include(file, other, edit rng)) }

    first = rows.size + 1
    for row in written(line, file, edit rng).lines() { rows.push(indent + row) }
    @spans.push(Span { file, first, last: rows.size })
  }

  @sources[file] = rows.join("\n")
}

// One file goes by several names.
fn include(from: Str, file: Size, edit rng: Rng) -> Text {
  name = file_names[file]
  (folder, some(_)) =
    from.cut('/') else return "@include {if rng.chance(0.5) { "./" } else { "" }}{name}"
  if rng.chance(0.5) and name.strip_prefix("{folder}/") is some(short) { return "@include {short}" }
  "@include ../{name}"
}

fn in_any_case(text: Str, edit rng: Rng) -> Text {
  if rng.chance(0.2) { text.upper_ascii() } else { text }
}

fn written(line: Line, file: Str, edit rng: Rng) -> Text {
  gate = in_any_case(bracket(line.gate), edit rng)
  fact = in_any_case("f", edit rng)
  match line.kind {
    :say(text) => gate + if rng.chance(0.5) { text.replace(" w0", "\nw0") } else { text }
    :choice(text, none) => "* {gate}{text}"
    :choice(text, some(number)) => "* {gate}{text} -> part {number}"
    :set(term) => "{gate}{if term.is_set { "@set" } else { "@unset" }} {fact}{term.fact}"
    :jump(number) => "{gate}-> part {number}"
    :end => "{gate}@end"
    :rejoin => "@rejoin"
    :chapter(number) => in_any_case("# part {number}", edit rng)
    :include(other) => gate + include(file, other, edit rng)
    :top(_) => ""
  }
}

fn bracket(gate: Gate) -> Text {
  if gate.alternatives.is_empty() {
    return if gate.is_else { "[else] " } else { "" }
  }

  alternatives = gate.alternatives.map(terms => {
    terms.map(term => "{if term.is_set { "" } else { "not " }}f{term.fact}").join(" and ")
  })

  "[{if gate.is_else { "else " } else { "" }}if {alternatives.join(" or ")}] "
}
