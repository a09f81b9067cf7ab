// Lays a booklet out as plain text.
import unicode
import unicode/wrapping
import ./passage { Ending, Heading, Passage, Turn, are_under, is_closed }

const columns = 72
const turn_indent = "    "
const hanging_indent = "      "
const arrow_gap = "   "

const how_to_follow_arrows = """
  Begin at 1. Where a heading has several numbers, keep in mind the one
  that you turned to, and follow the arrow from it.
  """

table ending_text(ending: Ending) -> Str {
  :the_end    => "THE END"
  :unfinished => "(This thread is unfinished.)"
}

// The text ends with a section for each passage, in order, numbered from 1.
pub spec fn prints_numbers(text: [u8], passages: [Passage]) -> Bool {
  any sections: List<Text> {
    text.ends_with(sections.join("\n"))
      and sections.size == passages.size
      and every at, passage in passages {
        is_headed(sections[at], at + 1) and ends_in_turns(sections[at], passage.turns)
      }
  }
}

pub spec fn is_headed(section: [u8], heading: Int) -> Bool {
  any margin in 0..=columns {
    (repeated_byte(' ', margin) + "- " + signed_decimal(heading) + " -\n").is_prefix_of(section)
  }
}

pub spec fn ends_in_turns(section: [u8], turns: [Turn]) -> Bool {
  any entries: List<Text> {
    section.ends_with(entries.join(""))
      and entries.size == turns.size
      and every nth, turn in turns {
        entries[nth].ends_with("Turn to " + signed_decimal(turn.to + 1) + ".\n")
      }
  }
}

// The text ends with a section for each heading, in order, which has its passages' numbers.
pub spec fn prints_arrows(text: [u8], passages: [Passage], headings: [Heading]) -> Bool {
  any sections: List<Text> {
    text.ends_with(sections.join("\n"))
      and sections.size == headings.size
      and every at, heading in headings { is_section_for(sections[at], heading, passages) }
  }
}

pub spec fn is_section_for(section: [u8], heading: Heading, passages: [Passage]) -> Bool {
  passage = passages.get(heading.first) else return false
  if heading.first == heading.last {
    return is_headed(section, heading.first + 1) and ends_in_turns(section, passage.turns)
  }

  numbers = signed_decimal(heading.first + 1) + " to " + signed_decimal(heading.last + 1)
  (any margin in 0..=columns {
    (repeated_byte(' ', margin) + "- " + numbers + " -\n").is_prefix_of(section)
  })
    and any entries: List<Text> {
      section.ends_with(entries.join(""))
        and entries.size == passage.turns.size
        and every nth, entry in entries { directs(entry, heading, nth, passages) }
    }
}

// The entry gives each of the heading's numbers the one that its own turn leads to.
pub spec fn directs(entry: [u8], heading: Heading, nth: Int, passages: [Passage]) -> Bool {
  (every at in heading.first..=heading.last {
    entry.ends_with("Turn to " + signed_decimal(target(passages, at, nth)) + ".\n")
  })
    or any arrows: List<Text> {
      entry.ends_with("Turn from your number:" + arrows.join("") + "\n")
        and arrows.size == heading.last - heading.first + 1
        and every at, arrow in arrows {
          is_arrow(arrow, heading.first + at + 1, target(passages, heading.first + at, nth))
        }
    }
}

// The number that a passage's turn leads to, or 0 if there's no such turn.
pub spec fn target(passages: [Passage], at: Int, nth: Int) -> Int {
  if passages.get(at) is some(passage) and passage.turns.get(nth) is some(turn) {
    turn.to + 1
  } else {
    0
  }
}

pub spec fn is_arrow(text: [u8], from: Int, to: Int) -> Bool {
  any digits: Size {
    arrow = signed_decimal(from).pad_start(digits, ' ')
      + " -> "
      + signed_decimal(to).pad_start(digits, ' ')
    text == "   " + arrow or text == "\n      " + arrow
  }
}

pub fn booklet_text(title: Str?, passages: [Passage]) -> Text {
  proved require is_closed(passages)
  claim prints_numbers(result, passages)

  var sections = List<Text>()
  for position, passage in passages { sections.push(passage_text(position, passage)) }

  title_text(title) + sections.join("\n")
}

pub fn compact_text(title: Str?, passages: [Passage], headings: [Heading]) -> Text {
  proved require is_closed(passages), are_under(passages, headings)
  claim prints_arrows(result, passages, headings)

  sections = headings.map(heading => section_text(heading, passages))
  help = if headings.any(heading => heading.is_shared()) {
    "{how_to_follow_arrows}\n\n"
  } else {
    ""
  }

  title_text(title) + help + sections.join("\n")
}

fn title_text(title: Str?) -> Text {
  if title is some(words) { rows(wrapped(words, columns).map(centered)) + "\n" } else { "" }
}

fn passage_text(position: Size, passage: Passage) -> Text {
  claim is_headed(result, position + 1) and ends_in_turns(result, passage.turns)

  heading = centered("- {number(position)} -")
  entries = passage.turns.map(turn => rows(turn_lines(turn)))
  "{heading}\n{body_text(passage)}{entries.join("")}"
}

fn section_text(heading: Heading, passages: [Passage]) -> Text {
  require heading.first <= heading.last
  claim is_section_for(result, heading, passages)

  passage = passages[heading.first]
  if not heading.is_shared() { return passage_text(heading.first, passage) }

  numbers = centered("- {number(heading.first)} to {number(heading.last)} -")
  entries = List.filled_by(passage.turns.size, nth => shared_turn_text(heading, nth, passages))
  "{numbers}\n{body_text(passage)}{entries.join("")}"
}

// All that comes between the heading and the turns. A passage has an ending or turns, never both.
fn body_text(passage: Passage) -> Text {
  var body = ""
  for paragraph in passage.paragraphs { body += "\n" + rows(wrapped(paragraph, columns)) }
  if passage.ending is some(ending) { body += "\n{centered(ending_text(ending))}\n" }
  if not passage.turns.is_empty() { body += "\n" }
  body
}

fn shared_turn_text(heading: Heading, nth: Size, passages: [Passage]) -> Text {
  claim directs(result, heading, nth, passages)

  turn = passages[heading.first].turns[nth]
  targets = passages[heading.first..heading.last + 1].map(passage => passage.turns[nth].to)
  if targets.all(to => to == turn.to) { return rows(turn_lines(turn)) }

  digits = "{passages.size}".size
  arrows =
    List.filled_by(targets.size, at => arrow_text(at, heading.first + at, targets[at], digits))
  labeled(turn.label, "Turn from your number:").join("\n") + arrows.join("") + "\n"
}

// One of a turn's arrows, after a gap or else at the start of a new row.
fn arrow_text(nth: Size, from: Size, to: Size, digits: Size) -> Text {
  claim is_arrow(result, from + 1, to + 1)

  arrow = "{number(from)}".pad_start(digits) + " -> " + "{number(to)}".pad_start(digits)
  per_row = (columns - hanging_indent.size + arrow_gap.size) / (arrow.size + arrow_gap.size)
  if nth % per_row == 0 { "\n{hanging_indent}{arrow}" } else { "{arrow_gap}{arrow}" }
}

fn number(position: Size) -> Int { position + 1 }

fn rows(lines: [Text]) -> Text {
  claim if lines.last() is some(line) { result.ends_with(line + "\n") }

  lines.join("\n") + "\n"
}

fn wrapped(text: Str, width: Int) -> List<Text> {
  wrapping.at_spaces(text, F64(width), word => F64(unicode.display_width(word)))
}

fn centered(line: Str) -> Text {
  claim any margin in 0..=columns { result == repeated_byte(' ', margin) + line }

  margin = max(columns - unicode.display_width(line), 0) / 2
  prove " ".repeat(margin) == repeated_byte(' ', margin)
  " ".repeat(margin) + line
}

fn turn_lines(turn: Turn) -> List<Text> {
  claim result.last() is some(line)
    and line.ends_with("Turn to " + signed_decimal(turn.to + 1) + ".")

  labeled(turn.label, "Turn to {number(turn.to)}.")
}

// The direction is never split, so "Turn to" always shares a line with its number.
fn labeled(label: Str?, direction: Str) -> List<Text> {
  claim result.last() is some(line) and line.ends_with(direction)

  words = label else return ["{turn_indent}{direction}"]
  var lines = List<Text>()
  for at, row in wrapped(as_sentence(words), columns - hanging_indent.size) {
    lines.push(if at == 0 { turn_indent + row } else { hanging_indent + row })
  }

  if edit lines.last() is some(last) and unicode.display_width("{last} {direction}") <= columns {
    last += " {direction}"
  } else {
    lines.push("{hanging_indent}{direction}")
  }

  lines
}

// Adds a full stop, unless the label has its own punctuation, perhaps inside quotes or brackets.
fn as_sentence(label: Str) -> Text {
  (words, _) =
    unicode.split_suffix_where(label, c => c is '"' | '\'' | '”' | '’' | '»' | ')' | ']' | '*')
  is_punctuated = words.char_list().last() is some(c) and unicode.is_punctuation_or_symbol(c)
  if is_punctuated { label } else { "{label}." }
}
