// Lays a booklet out as plain text.
import unicode
import unicode/wrapping
import ./passage { Ending, Heading, Passage, Turn, is_closed }

const columns = 72
const turn_indent = "    "
const hanging_indent = "      "
const arrow_gap = "   "

const how_to_follow_arrows = """
  Begin at 1. Where a heading has several numbers, keep in mind the one
  that you turned to, and follow the arrow from it.
  """

table ending_text(ending: Ending) -> Str {
  :the_end    => "THE END"
  :unfinished => "(This thread is unfinished.)"
}

// The text ends with a section for each passage, in order, numbered from 1.
pub spec fn prints_numbers(text: [u8], passages: [Passage]) -> Bool {
  any sections: List<Text> {
    text.ends_with(sections.join("\n"))
      and sections.size == passages.size
      and every at, passage in passages {
        is_headed(sections[at], at + 1) and ends_in_turns(sections[at], passage.turns)
      }
  }
}

pub spec fn is_headed(section: [u8], heading: Int) -> Bool {
  any margin in 0..=columns {
    (repeated_byte(' ', margin) + "- " + signed_decimal(heading) + " -\n").is_prefix_of(section)
  }
}

pub spec fn ends_in_turns(section: [u8], turns: [Turn]) -> Bool {
  any entries: List<Text> {
    section.ends_with(entries.join(""))
      and entries.size == turns.size
      and every nth, turn in turns {
        entries[nth].ends_with("Turn to " + signed_decimal(turn.to + 1) + ".\n")
      }
  }
}

pub fn booklet_text(title: Str?, passages: [Passage]) -> Text {
  proved require is_closed(passages)
  claim prints_numbers(result, passages)

  var sections = List<Text>()
  for position, passage in passages { sections.push(passage_text(position, passage)) }

  title_text(title) + sections.join("\n")
}

pub fn compact_text(title: Str?, passages: [Passage], headings: [Heading]) -> Text {
  sections = headings.map(heading => {
    if heading.is_shared() {
      shared_text(heading, passages)
    } else {
      passage_text(heading.first, passages[heading.first])
    }
  })

  help = if headings.any(heading => heading.is_shared()) {
    "{how_to_follow_arrows}\n\n"
  } else {
    ""
  }

  title_text(title) + help + sections.join("\n")
}

fn title_text(title: Str?) -> Text {
  if title is some(words) { rows(wrapped(words, columns).map(centered)) + "\n" } else { "" }
}

fn passage_text(position: Size, passage: Passage) -> Text {
  claim is_headed(result, position + 1) and ends_in_turns(result, passage.turns)

  heading = centered("- {number(position)} -")
  entries = passage.turns.map(turn => rows(turn_lines(turn)))
  "{heading}\n{body_text(passage)}{entries.join("")}"
}

fn shared_text(heading: Heading, passages: [Passage]) -> Text {
  passage = passages[heading.first]
  numbers = centered("- {number(heading.first)} to {number(heading.last)} -")
  entries = List.filled_by(passage.turns.size, nth => shared_turn_text(heading, nth, passages))
  "{numbers}\n{body_text(passage)}{entries.join("")}"
}

// All that comes between the heading and the turns. A passage has an ending or turns, never both.
fn body_text(passage: Passage) -> Text {
  var body = ""
  for paragraph in passage.paragraphs { body += "\n" + rows(wrapped(paragraph, columns)) }
  if passage.ending is some(ending) { body += "\n{centered(ending_text(ending))}\n" }
  if not passage.turns.is_empty() { body += "\n" }
  body
}

fn shared_turn_text(heading: Heading, nth: Size, passages: [Passage]) -> Text {
  turn = passages[heading.first].turns[nth]
  targets = passages[heading.first..heading.last + 1].map(passage => passage.turns[nth].to)
  if targets.all(to => to == turn.to) { return rows(turn_lines(turn)) }

  digits = "{passages.size}".size
  arrows = List.filled_by(targets.size, at => arrow(heading.first + at, targets[at], digits))
  rows(labeled(turn.label, "Turn from your number:")) + arrow_rows(arrows)
}

fn arrow(from: Size, to: Size, digits: Size) -> Text {
  "{number(from)}".pad_start(digits) + " -> " + "{number(to)}".pad_start(digits)
}

// The arrows are all of one width.
fn arrow_rows(arrows: [Text]) -> Text {
  per_row = (columns - hanging_indent.size + arrow_gap.size) / (arrows[0].size + arrow_gap.size)
  var text = ""
  for row in arrows.chunks(per_row) { text += "{hanging_indent}{row.join(arrow_gap)}\n" }
  text
}

fn number(position: Size) -> Int { position + 1 }

fn rows(lines: [Text]) -> Text {
  claim if lines.last() is some(line) { result.ends_with(line + "\n") }

  lines.join("\n") + "\n"
}

fn wrapped(text: Str, width: Int) -> List<Text> {
  wrapping.at_spaces(text, F64(width), word => F64(unicode.display_width(word)))
}

fn centered(line: Str) -> Text {
  claim any margin in 0..=columns { result == repeated_byte(' ', margin) + line }

  margin = max(columns - unicode.display_width(line), 0) / 2
  prove " ".repeat(margin) == repeated_byte(' ', margin)
  " ".repeat(margin) + line
}

fn turn_lines(turn: Turn) -> List<Text> {
  claim result.last() is some(line)
    and line.ends_with("Turn to " + signed_decimal(turn.to + 1) + ".")

  labeled(turn.label, "Turn to {number(turn.to)}.")
}

// The direction is never split, so "Turn to" always shares a line with its number.
fn labeled(label: Str?, direction: Str) -> List<Text> {
  words = label else return ["{turn_indent}{direction}"]
  var lines = List<Text>()
  for at, row in wrapped(as_sentence(words), columns - hanging_indent.size) {
    lines.push(if at == 0 { turn_indent + row } else { hanging_indent + row })
  }

  if edit lines.last() is some(last) and unicode.display_width("{last} {direction}") <= columns {
    last += " {direction}"
  } else {
    lines.push("{hanging_indent}{direction}")
  }

  lines
}

// Adds a full stop, unless the label has its own punctuation, perhaps inside quotes or brackets.
fn as_sentence(label: Str) -> Text {
  (words, _) =
    unicode.split_suffix_where(label, c => c is '"' | '\'' | '”' | '’' | '»' | ')' | ']' | '*')
  is_punctuated = words.char_list().last() is some(c) and unicode.is_punctuation_or_symbol(c)
  if is_punctuated { label } else { "{label}." }
}
