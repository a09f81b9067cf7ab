// What each line of a story file says, taken by itself. The outline module puts lines together.
import unicode
import ./facts { Condition, Term }
import ./place { Place }

// Words to print, with the first misplaced mark on each of their lines that has one.
pub data Prose { text: Text, misplaced_marks: List<MisplacedMark> = [] }

// A mark that's written where it does nothing, and so is printed.
pub data MisplacedMark { place: Place, mark: Text }

pub type Action = say(Prose) | set(Term) | include(file: Text) | jump(chapter: Text) | end

pub type Mark =
  | action(Action)
  | conditional(Condition, Action)
  | otherwise(Condition, Action)
  | choice(Condition, label: Prose, chapter: Text?)
  | rejoin
  | chapter(Text)
  | title(Prose)
  | author(Prose)

pub data Line { place: Place, indent: Text, follows_blank: Bool, follows_comment: Bool, mark: Mark }

// Two names are the same if they differ only in case, spacing, invisible characters or how an
// accent was typed.
pub fn name_key(name: Str) -> Text {
  unicode.name_key(unicode.words(without_invisibles(name)).join(" "))
}

// Pasted text brings such things as byte-order marks and zero-width spaces with it.
pub fn without_invisibles(text: Str) -> Text {
  unicode.split_where(text, unicode.is_default_ignorable).join("")
}

fn single_spaced(text: Str) -> Text { text.words().list().join(" ") }

// Leaves out blank lines and comments.
pub fn read_lines(file: Str, source: Str) -> List<Line> {
  var lines = List<Line>(), follows_blank = false, follows_comment = false
  for index, line in source.lines() {
    place = Place { file, line: index + 1 }
    (indent, rest) = split_indent(line)
    if rest.is_empty() {
      follows_blank = true
      continue
    }

    if line.chars.first_where(is_control) is some(c) {
      fail place.mistake("this line has a control character, U+{Int(c).hex(4).upper_ascii()}")
    }

    if rest.starts_with("//") {
      follows_comment = true
      continue
    }

    mark = read_mark(unicode.trim(rest), place)
    lines.push(Line { place, indent, follows_blank, follows_comment, mark })
    follows_blank = false
    follows_comment = false
  }

  lines
}

table is_control(c: Char) -> Bool {
  '\t'                                      => false
  '\u{0}'..='\u{1f}' or '\u{7f}'..='\u{9f}' => true  // These would act on a terminal.
  '\u{2028}' or '\u{2029}'                  => true  // An editor shows these as line ends.
  '\u{202d}' or '\u{202e}'                  => true  // These can show a number backward.
  else                                      => false
}

// The rest begins at the first character that can be seen.
fn split_indent(text: Str) -> (Text, Str) {
  (margin, rest) =
    unicode.split_prefix_where(text, c => c.is_space() or unicode.is_default_ignorable(c))
  (without_invisibles(margin), rest)
}

fn first_word(text: Str) -> (Str, Str) {
  (word, rest) = unicode.split_prefix_where(text, c => not c.is_space())
  (word, split_indent(rest).1)
}

fn read_mark(text: Str, place: Place) -> Mark {
  if has_bracket(text) { return read_conditional(text, place) }
  read_plain_mark(text, place)
}

fn read_plain_mark(text: Str, place: Place) -> Mark {
  if text.strip_prefix("->") is some(name) { return :action(:jump(read_target(name, place))) }

  (word, rest) = first_word(text)
  match word.lower_ascii() {
    "*" => read_choice(rest, place)
    "#" => :chapter(required(rest, "a chapter's name after #", place))
    "@title" => :title(read_words(required(rest, "a title after @title", place), place))
    "@author" => :author(read_words(required(rest, "a name after @author", place), place))
    "@include" => :action(:include(required(rest, "a file's name after @include", place)))
    "@set" => :action(:set(Term { fact: read_fact(rest, place), is_set: true }))
    "@unset" => :action(:set(Term { fact: read_fact(rest, place), is_set: false }))
    "@rejoin" | "@end" if not rest.is_empty() => fail place.mistake("expected nothing after {word}")
    "@rejoin" => :rejoin
    "@end" => :action(:end)
    else => :action(:say(read_prose(text, place)))
  }
}

fn read_choice(text: Str, place: Place) -> Mark {
  var condition = Condition.always(), rest = text
  if has_bracket(text) {
    bracket = read_bracket(text, place)
    if bracket.is_else {
      fail place.mistake("a choice can have [if ...], but not [else]")
    }

    condition = bracket.condition
    rest = bracket.rest
  }

  (label, target) = rest.cut_text("->")
  chapter = target.map(name => read_target(name, place))
  words = read_prose(required(label, "the choice's words after *", place), place)
  :choice(condition, words, chapter)
}

fn read_conditional(text: Str, place: Place) -> Mark {
  Bracket { is_else, condition, rest } = read_bracket(text, place)
  :action(action) = read_plain_mark(required(rest, "more on this line after ]", place), place)
    else fail place.mistake("this line can't begin with a condition. A choice's goes after its *")

  if is_else { :otherwise(condition, action) } else { :conditional(condition, action) }
}

// [if ...], [else if ...] or [else], and the rest of its line.
type Bracket { is_else: Bool, condition: Condition, rest: Str }

fn has_bracket(text: Str) -> Bool { bracket_mark(text) is not none }

fn bracket_mark(text: Str) -> Text? {
  inside = try text.strip_prefix("[")
  (word, _) = unicode.split_prefix_where(unicode.trim(inside), unicode.is_letter)
  mark = "[{word.lower_ascii()}"
  if mark is "[if" | "[else" { mark } else { none }
}

fn read_bracket(text: Str, place: Place) -> Bracket {
  (inside, some(rest)) = text.trim_prefix("[").cut(']') else fail place.mistake("expected ]")
  key = name_key(inside)
  words = unicode.words(key)
  condition = match words {
    ["else"] => Condition.always()
    ["else", "if", ..] => read_condition(words[2..], place)
    ["if", ..] => read_condition(words[1..], place)
    else => fail place.mistake("expected [if ...], [else if ...] or [else]")
  }

  Bracket { is_else: words[0] == "else", condition, rest: split_indent(rest).1 }
}

fn read_condition(words: [Str], place: Place) -> Condition {
  alternatives = words.split_where(word => word == "or").map(alternative => {
    alternative.split_where(word => word == "and").map(term => read_term(term, place))
  })

  Condition { alternatives }
}

fn read_term(words: [Str], place: Place) -> Term {
  match words {
    [name] => Term { fact: read_fact(name, place), is_set: true }
    ["not", name] => Term { fact: read_fact(name, place), is_set: false }
    else => fail place.mistake("expected a condition such as [if lamp and not wet or day]")
  }
}

fn read_fact(name: Str, place: Place) -> Text {
  fact = name_key(name)
  if fact is "" | "not" | "and" | "or" or not fact.chars.all(suits_fact) {
    fail place.mistake("expected a fact's name, which is one word, such as has-lamp")
  }

  fact
}

fn suits_fact(c: Char) -> Bool {
  c is '-' | '_' or not (c.is_space() or unicode.is_punctuation_or_symbol(c))
}

fn read_target(name: Str, place: Place) -> Text {
  required(name, "a chapter's name after ->", place)
}

// Prose that looks like a mark is probably a slip, and mustn't be printed unnoticed.
fn read_prose(text: Str, place: Place) -> Prose {
  (word, _) = first_word(text)
  if word is "*" | "#" or word.starts_with("@") or has_bracket(text) {
    fail place.mistake("{word} means nothing here. To print it, write \\{word}")
  }

  read_words(text, place)
}

fn read_words(text: Str, place: Place) -> Prose {
  if text.strip_prefix("\\") is some(escaped) {
    return Prose { text: single_spaced(required(escaped, "text after \\", place)) }
  }

  var prose = Prose { text: single_spaced(text) }
  if leftmost_mark(text) is some(mark) { prose.misplaced_marks.push(MisplacedMark { place, mark }) }
  prose
}

fn leftmost_mark(words: Str) -> Text? {
  if words.starts_with("*") and words.count("*") == 1 { return "*" }
  for at, byte in words.bytes {
    if byte is not '-' | '/' | '[' | '@' { continue }
    if mark_between(words[..at], words[at..]) is some(mark) { return mark }
  }

  none
}

// The mark that `rest` begins with.
fn mark_between(before: Str, rest: Str) -> Text? {
  if rest.starts_with("->") { return "->" }
  if rest.starts_with("//") and (before.is_empty() or ends_in(before, c => c.is_space())) {
    return "//"
  }

  if rest.starts_with("@") and not ends_in(before, is_letter_or_digit) {
    (word, _) = unicode.split_prefix_where(rest[1..], is_letter_or_digit)
    mark = "@{word.lower_ascii()}"
    if mark is "@end" | "@rejoin" | "@set" | "@unset" | "@include" | "@author" | "@title" {
      return mark
    }
  }

  bracket_mark(rest)
}

fn ends_in(text: Str, is_wanted: fn(Char) -> Bool) -> Bool {
  not unicode.split_suffix_where(text, is_wanted).1.is_empty()
}

pub fn is_letter_or_digit(c: Char) -> Bool { unicode.is_letter(c) or unicode.is_digit(c) }

fn required(text: Str, what: Str, place: Place) -> Text {
  trimmed = unicode.trim(text)
  if trimmed.is_empty() { fail place.mistake("expected {what}") }
  trimmed
}
