// Lays a booklet out as plain text.
import unicode
import unicode/wrapping
import ./passage { Ending, Passage, Turn, is_closed }

const columns = 72
const turn_indent = "    "
const hanging_indent = "      "

table ending_text(ending: Ending) -> Str {
  :the_end    => "THE END"
  :unfinished => "(This thread is unfinished.)"
}

pub fn booklet_text(title: Str?, passages: [Passage]) -> Text {
  proved require is_closed(passages)

  var blocks = List<Text>()
  if title is some(words) { blocks.push(rows(wrapped(words, columns).map(centered))) }
  for position, passage in passages {
    blocks.push(rows([centered("- {number(position)} -")]))
    for paragraph in passage.paragraphs { blocks.push(rows(wrapped(paragraph, columns))) }
    if not passage.turns.is_empty() { blocks.push(rows(passage.turns.flat_map(turn_lines))) }
    if passage.ending is some(ending) { blocks.push(rows([centered(ending_text(ending))])) }
  }

  blocks.join("\n")
}

fn number(position: Size) -> Int { position + 1 }

fn rows(lines: [Text]) -> Text { lines.join("\n") + "\n" }

fn wrapped(text: Str, width: Int) -> List<Text> {
  wrapping.at_spaces(text, F64(width), word => F64(unicode.display_width(word)))
}

fn centered(line: Str) -> Text { unicode.center(line, columns).trim_end() }

// "Turn to" always shares a line with its number.
fn turn_lines(turn: Turn) -> List<Text> {
  direction = "Turn to {number(turn.to)}."
  label = turn.label else return ["{turn_indent}{direction}"]
  var lines = List<Text>()
  for at, row in wrapped(as_sentence(label), columns - hanging_indent.size) {
    lines.push(if at == 0 { turn_indent + row } else { hanging_indent + row })
  }

  if edit lines.last() is some(last) and unicode.display_width("{last} {direction}") <= columns {
    last += " {direction}"
  } else {
    lines.push("{hanging_indent}{direction}")
  }

  lines
}

// Adds a full stop, unless the label has its own punctuation, perhaps inside quotes or brackets.
fn as_sentence(label: Str) -> Text {
  (words, _) =
    unicode.split_suffix_where(label, c => c is '"' | '\'' | '”' | '’' | '»' | ')' | ']' | '*')
  is_punctuated = words.char_list().last() is some(c) and unicode.is_punctuation_or_symbol(c)
  if is_punctuated { label } else { "{label}." }
}
