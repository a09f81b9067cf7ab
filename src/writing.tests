import ./samples { manuscript_of, versions_of }

fn credits_of(source: Str) -> List<Credit> {
  credits(manuscript_of(source).pieces(), versions_of(source).shown)
}

fn totals(source: Str) -> List<Text> {
  words_by_author(credits_of(source)).map((author, words) => "{author else "nobody"} {words}")
}

fn lost_lines(source: Str) -> List<(Int, Int)> {
  unreachable(credits_of(source)).map(run => (run.from.line, run.last_line))
}

test "what a word is" {
  expect count_words("It's a well-lit café, No. 9") == 6
  expect count_words("Wait—no -- yes--well ... * * *") == 4
  expect count_words("Wait―no") == 2
}

test "words in several versions are counted once, and marks aren't words" {
  source = "@author Ann\n@title Not counted\n* Take it\n  @set x\n* Leave\n@rejoin\nin both\n[if x] one\n@end"
  expect totals(source) == ["Ann 6"]
}

test "two people who write the same words are each credited" {
  expect totals("* A\n  @author Ann\n  same words\n* B\n  @author Bo\n  same words")
    == ["nobody 2", "Ann 2", "Bo 2"]
}

test "an author's name holds until the next one, or the end of its choice" {
  expect totals(
    "@author Ann Lee\n* a\n  @author Bo\n  b b b\n* a\n@author Cy\n* c\n@author ANN  lee\n* a"
  ) == ["Ann Lee 3", "Bo 3", "Cy 1"]
}

test "writing after an ending, or in a chapter that nothing leads to, is unreachable" {
  expect lost_lines("a\n@end\nb\n# Attic\nc\nc") == [(3, 6)]
}

test "writing is unreachable if no reader has the facts that it needs" {
  source =
    "* A\n  @set a\n* B\n  @set b\n@rejoin\n[if a and b] x\n[if a or b] y\n* [if a and b] Z\n  z"
  expect lost_lines(source) == [(6, 6), (8, 9)]
}

test "a no-break space doesn't make two authors of one" {
  expect totals("@author Ann Lee\na\n@author Ann\u{a0}Lee\nb") == ["Ann Lee 2"]
}

test "two files that were joined with their byte-order marks keep their authors" {
  expect totals("\u{feff}@author Ann\na\n\u{feff}@author Bo\nb b") == ["Ann 1", "Bo 2"]
}

test "every dash in Unicode divides words, unless it's a hyphen" {
  hyphens = "-\u{58a}\u{5be}\u{1400}\u{1806}\u{2010}\u{2011}\u{2e17}\u{2e1a}\u{2e40}\u{2e5d}\u{30a0}\u{fe63}\u{ff0d}"
  for code in 0..0x10000 {
    if Char.of(u32(code)) is some(c) and unicode.category(c) is :dash_punctuation {
      expect (c, count_words("a{c}b")) == (c, if hyphens.chars.has(c) { 1 } else { 2 })
    }
  }
}
