// Lays a booklet out as plain text.
import unicode
import unicode/wrapping
import ./passage { Ending, Passage, Turn, is_closed }

const columns = 72
const turn_indent = "    "
const hanging_indent = "      "

table ending_text(ending: Ending) -> Str {
  :the_end    => "THE END"
  :unfinished => "(This thread is unfinished.)"
}

// The text ends with a section for each passage, in order, numbered from 1.
pub spec fn prints_numbers(text: [u8], passages: [Passage]) -> Bool {
  any sections: List<Text> {
    text.ends_with(sections.join("\n"))
      and sections.size == passages.size
      and every at, passage in passages {
        is_headed(sections[at], at + 1) and ends_in_turns(sections[at], passage.turns)
      }
  }
}

pub spec fn is_headed(section: [u8], heading: Int) -> Bool {
  any margin in 0..=columns {
    (repeated_byte(' ', margin) + "- " + signed_decimal(heading) + " -\n").is_prefix_of(section)
  }
}

pub spec fn ends_in_turns(section: [u8], turns: [Turn]) -> Bool {
  any entries: List<Text> {
    section.ends_with(entries.join(""))
      and entries.size == turns.size
      and every nth, turn in turns {
        entries[nth].ends_with("Turn to " + signed_decimal(turn.to + 1) + ".\n")
      }
  }
}

pub fn booklet_text(title: Str?, passages: [Passage]) -> Text {
  proved require is_closed(passages)
  claim prints_numbers(result, passages)

  var sections = List<Text>()
  for position, passage in passages { sections.push(passage_text(position, passage)) }

  front = if title is some(words) { rows(wrapped(words, columns).map(centered)) + "\n" } else { "" }
  front + sections.join("\n")
}

// A passage has an ending or turns, and never both.
fn passage_text(position: Size, passage: Passage) -> Text {
  claim is_headed(result, position + 1) and ends_in_turns(result, passage.turns)

  var body = ""
  for paragraph in passage.paragraphs { body += "\n" + rows(wrapped(paragraph, columns)) }
  if passage.ending is some(ending) { body += "\n{centered(ending_text(ending))}\n" }
  if not passage.turns.is_empty() { body += "\n" }

  heading = centered("- {number(position)} -")
  entries = passage.turns.map(turn => rows(turn_lines(turn)))
  "{heading}\n{body}{entries.join("")}"
}

fn number(position: Size) -> Int { position + 1 }

fn rows(lines: [Text]) -> Text {
  claim if lines.last() is some(line) { result.ends_with(line + "\n") }

  lines.join("\n") + "\n"
}

fn wrapped(text: Str, width: Int) -> List<Text> {
  wrapping.at_spaces(text, F64(width), word => F64(unicode.display_width(word)))
}

fn centered(line: Str) -> Text {
  claim any margin in 0..=columns { result == repeated_byte(' ', margin) + line }

  margin = max(columns - unicode.display_width(line), 0) / 2
  prove " ".repeat(margin) == repeated_byte(' ', margin)
  " ".repeat(margin) + line
}

// "Turn to" always shares a line with its number.
fn turn_lines(turn: Turn) -> List<Text> {
  claim result.last() is some(line)
    and line.ends_with("Turn to " + signed_decimal(turn.to + 1) + ".")

  direction = "Turn to {number(turn.to)}."
  label = turn.label else return ["{turn_indent}{direction}"]
  var lines = List<Text>()
  for at, row in wrapped(as_sentence(label), columns - hanging_indent.size) {
    lines.push(if at == 0 { turn_indent + row } else { hanging_indent + row })
  }

  if edit lines.last() is some(last) and unicode.display_width("{last} {direction}") <= columns {
    last += " {direction}"
  } else {
    lines.push("{hanging_indent}{direction}")
  }

  lines
}

// Adds a full stop, unless the label has its own punctuation, perhaps inside quotes or brackets.
fn as_sentence(label: Str) -> Text {
  (words, _) =
    unicode.split_suffix_where(label, c => c is '"' | '\'' | '”' | '’' | '»' | ')' | ']' | '*')
  is_punctuated = words.char_list().last() is some(c) and unicode.is_punctuation_or_symbol(c)
  if is_punctuated { label } else { "{label}." }
}
