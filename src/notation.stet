// What each line of a story file says, taken by itself. The outline module puts lines together.
import unicode
import ./place { Place }

pub type Action = say(Text) | jump(chapter: Text) | end

pub type Mark =
  | action(Action)
  | choice(label: Text, chapter: Text?)
  | rejoin
  | chapter(Text)
  | title(Text)

pub data Line { place: Place, indent: Text, follows_blank: Bool, mark: Mark }

// Two names are the same if they differ only in case, spacing or how an accent was typed.
pub fn name_key(name: Str) -> Text { unicode.name_key(single_spaced(name)) }

fn single_spaced(text: Str) -> Text { text.words().list().join(" ") }

// Leaves out blank lines and comments.
pub fn read_lines(file: Str, source: Str) -> List<Line> {
  var lines = List<Line>(), follows_blank = false
  for index, line in source.trim_prefix("\u{feff}").lines() {
    place = Place { file, line: index + 1 }
    (indent, rest) = unicode.split_prefix_where(line, c => c.is_space())
    if rest.starts_with("//") { continue }
    if rest.chars.any(is_control) { fail place.mistake("this line has a control character") }
    if not rest.is_empty() {
      mark = read_mark(single_spaced(unicode.trim(rest)), place)
      lines.push(Line { place, indent, follows_blank, mark })
    }

    follows_blank = rest.is_empty()
  }

  lines
}

// These would act on the terminal that shows the booklet. A tab is only white space.
fn is_control(c: Char) -> Bool { c != '\t' and c is '\u{0}'..='\u{1f}' | '\u{7f}'..='\u{9f}' }

fn first_word(text: Str) -> (Str, Str) {
  (word, rest) = unicode.split_prefix_where(text, c => not c.is_space())
  (word, unicode.trim(rest))
}

fn read_mark(text: Str, place: Place) -> Mark {
  if text.strip_prefix("->") is some(name) { return :action(:jump(read_target(name, place))) }

  (word, rest) = first_word(text)
  match word.lower_ascii() {
    "*" => read_choice(rest, place)
    "#" => :chapter(required(rest, "a chapter's name after #", place))
    "@title" => :title(required(rest, "a title after @title", place))
    "@rejoin" | "@end" if not rest.is_empty() => fail place.mistake("expected nothing after {word}")
    "@rejoin" => :rejoin
    "@end" => :action(:end)
    else => :action(:say(read_prose(text, place)))
  }
}

fn read_choice(text: Str, place: Place) -> Mark {
  (label, target) = text.cut_text("->")
  chapter = target.map(name => read_target(name, place))
  :choice(read_prose(required(label, "the choice's words after *", place), place), chapter)
}

fn read_target(name: Str, place: Place) -> Text {
  required(name, "a chapter's name after ->", place)
}

// Prose that looks like a mark is probably a slip, and mustn't be printed unnoticed.
fn read_prose(text: Str, place: Place) -> Text {
  if text.strip_prefix("\\") is some(escaped) { return required(escaped, "text after \\", place) }

  (word, _) = first_word(text)
  if word is "*" | "#" or word.starts_with("@") {
    fail place.mistake("{word} means nothing here. To print it, write \\{word}")
  }

  text
}

fn required(text: Str, what: Str, place: Place) -> Text {
  trimmed = unicode.trim(text)
  if trimmed.is_empty() { fail place.mistake("expected {what}") }
  trimmed
}
