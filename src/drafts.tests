// Writes the model's lines in the notation, with the small differences between writers' habits.
import random { Rng }
import ./model { Gate, Line }

// `spans` says where each of the lines was written.
pub data Draft { lines: List<Line>, spans: List<Span>, source: Text }
pub data Span { first: Int, last: Int }

pub fn Draft.place(self, at: Size) -> Text { "main.story:{@spans[at].first}" }

pub fn write(lines: [Line], edit rng: Rng) -> Draft {
  var spans = List<Span>(), rows = List<Text>()
  step = ["  ", "    ", "\t"][rng.below(3)]
  for at, line in lines {
    indent = step.repeat(line.depth)
    would_run_on = line.kind is :say(_)
      and line.gate == Gate {}
      and line.signed is none
      and lines[at - 1].kind is :say(_)
      and lines[at - 1].depth == line.depth
    if would_run_on or rng.chance(0.3) { rows.push("") }
    if rng.chance(0.05) { rows.push("// not counted") }
    if line.signed is some(name) { rows.push("{indent}@author {in_any_case(name, edit rng)}") }

    first = rows.size + 1
    for row in written(line, edit rng).lines() { rows.push(indent + row) }
    spans.push(Span { first, last: rows.size })
  }

  Draft { lines, spans, source: rows.join("\n") }
}

fn in_any_case(text: Str, edit rng: Rng) -> Text {
  if rng.chance(0.2) { text.upper_ascii() } else { text }
}

fn written(line: Line, edit rng: Rng) -> Text {
  gate = in_any_case(bracket(line.gate), edit rng)
  fact = in_any_case("f", edit rng)
  match line.kind {
    :say(text) => gate + if rng.chance(0.5) { text.replace(" w0", "\nw0") } else { text }
    :choice(text, none) => "* {gate}{text}"
    :choice(text, some(number)) => "* {gate}{text} -> part {number}"
    :set(term) => "{gate}{if term.is_set { "@set" } else { "@unset" }} {fact}{term.fact}"
    :jump(number) => "{gate}-> part {number}"
    :end => "{gate}@end"
    :rejoin => "@rejoin"
    :chapter(number) => in_any_case("# part {number}", edit rng)
    :top => ""
  }
}

fn bracket(gate: Gate) -> Text {
  if gate.alternatives.is_empty() {
    return if gate.is_else { "[else] " } else { "" }
  }

  alternatives = gate.alternatives.map(terms => {
    terms.map(term => "{if term.is_set { "" } else { "not " }}f{term.fact}").join(" and ")
  })

  "[{if gate.is_else { "else " } else { "" }}if {alternatives.join(" or ")}] "
}
