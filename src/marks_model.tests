// Makes up lines full of marks and near misses, and says which mark each should be reported for.
// This is written from the words of README.md, and calls none of the program's code.
import random { Rng }
import unicode

const at_marks: List<Text> = ["@end", "@rejoin", "@set", "@unset", "@include", "@author", "@title"]

const scraps: List<Text> = at_marks
  + ["->", "-", ">", "[if", "[else", "[", "if", "else", "]", "//", "/", "*", "@", "#", "\\"]
  + ["a", "é", "7", "٧", ".", "_", " ", " ", " ", "\t", "\u{a0}"]

// Words to follow `before` on a line, which make neither a real mark there nor a mistake.
pub fn random_words(before: Str, edit rng: Rng) -> Text {
  openings = ["a", "(", "*a", "\\*", "\\a", "//"]
  var words: Text = openings[rng.below(openings.size - if before.is_blank() { 1 } else { 0 })]
  for _ in 0..rng.below(7) {
    scrap = scraps[rng.below(scraps.size)]
    words += if rng.chance(0.2) { scrap.upper_ascii() } else { scrap }
  }

  if before.starts_with("*") { words.replace(">", "") } else { words }
}

pub fn expected_mark(words: Str) -> Text? {
  if words.starts_with("\\") { return none }
  if words.starts_with("*") and words.count("*") == 1 { return "*" }
  line =
    " {unicode.words(words).join(" ").lower_ascii()} ".replace("[ i", "[i").replace("[ e", "[e")
  var found = List<(Size, Text)>()
  for mark in at_marks + ["->", "[if", "[else", "//"] {
    for at in 0..line.size {
      if not line.bytes[at..].starts_with(mark) { continue }
      left = line[..at].char_list().reversed()[0]
      right = line[at + mark.size..].char_list()[0]
      counts = match mark {
        "->" => true
        "//" => left == ' '
        "[if" | "[else" => not unicode.is_letter(right)
        else => not [left, right].any(c => unicode.is_letter(c) or unicode.is_digit(c))
      }

      if counts { found.push((at, mark)) }
    }
  }

  (try found.min()).1
}
