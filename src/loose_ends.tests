import unicode
import ./printing
import ./samples { manuscript_of, story_of, versions_of }

fn ends(source: Str) -> List<LooseEnd> {
  find(story_of(source), versions_of(source), manuscript_of(source))
}

fn problems(source: Str) -> List<(Int, Problem)> {
  ends(source).map(end => (end.place.line, end.problem))
}

test "a finished story has no loose ends, even if it can go round" {
  expect problems("# Top\na\n* Again -> top\n* Stop\n  @end") == []
}

test "a thread that runs out is reported at its last line" {
  expect problems("* A\n  a\n* B\n* C\n  @end") == [(2, :gap(:ran_out)), (3, :gap(:ran_out))]
  expect problems("a\n# Next\n@end") == [(1, :gap(:ran_out))]
}

test "a jump needs a chapter, and a reader needs an open choice" {
  expect problems("a\n-> Attic") == [(2, :gap(:no_chapter("Attic")))]
  expect problems("@set x\n* [if not x] A") == [(2, :gap(:no_open_choice))]
}

test "a ring with no way out is reported once, and the way into it isn't" {
  expect problems("* In -> a\n# A\n* On -> b\n# B\n* Back -> a") == [(5, :trap)]
  expect problems("# A\nagain\n-> a") == [(2, :trap)]
  expect problems("# A\n-> a") == [(2, :gap(:circle))]
}

test "a trap for only some readers comes with the choices that lead there" {
  source = "* Take\n  @set key\n* Leave\n@rejoin\n-> cell\n# Cell\ncell\n* Wait -> cell\n* [if key] Out\n  @end"
  expect ends(source).map(end => (end.place.line, end.problem, end.route))
    == [(8, :trap, ["Leave", "Wait"])]
}

test "a loose end that several versions share is reported once" {
  expect problems("* A\n  @set x\n* B\n@rejoin\n[if x] a\n\nb") == [(7, :gap(:ran_out))]
}

test "a long route is cut to its last choices" {
  source = List.filled_by(10, n => "* {n}\n@rejoin\n").join("")
  expect ends(source)[0].route.join(" ") == "... 2 3 4 5 6 7 8 9"
}

test "a misspelled fact is reported on both sides" {
  expect problems("@set lamp\n* A\n* [if lmap] B\n@rejoin\n@end")
    == [(1, :never_tested("lamp")), (3, :never_set("lmap"))]
}

test "a number that isn't Binder's is reported just when the booklet says to turn to it" {
  verb = each("Turn", "then TURN", "(turn", "run—turn", "Saturn", "turn.")
  words = verb + each(" to ", "\u{a0}To\u{a0}", " it to ") + each("99", "99.)", "stone")
  source =
    each("{words}", "* {words}\n@rejoin", "{"a ".repeat(33)}{words}", "@end\n{words}") + "\n@end"
  printed = printing.booklet_text(none, versions_of(source).passages)
  read_aloud = unicode.words(printed.lower_ascii().replace("(", " ").replace("—", " ")).join(" ")
  expect ends(source).size == read_aloud.count(" turn to 99")
}

test "each open choice's typed turn is reported at its own line" {
  labels = List.filled_by(3, _ => each("Wait", "Turn to 7", "[if not x] Turn to 7"))
  source = "@set x\n" + labels.map(label => "* {label}\n").join("") + "@rejoin\n[if x] @end"
  var expected = List<(Int, Problem)>()
  for at, label in labels {
    if label == "Turn to 7" { expected.push((at + 2, :typed_turn("7"))) }
  }

  if labels.all(label => label.starts_with("[if")) { expected.push((2, :gap(:no_open_choice))) }
  expect problems(source) == expected
}

test "a @set is carried out even if it changes nothing, or its reader never gets further" {
  expect problems("@set x\n@set x\n[if x] a\n@unset x\n@unset x\n@end") == []
  expect problems("# A\n[if x] @unset x\n[else] @set x\n-> a") == [(4, :gap(:circle))]
}

test "a @set in a choice that's never open isn't carried out" {
  expect problems("* [if x] A\n  @set x\n* B\n@rejoin\n@end")
    == [(2, :not_carried_out(Term { fact: "x", is_set: true }))]
}

test "no invisible character, anywhere in a line, changes whether it has a typed turn" {
  (words, number) = each(("a Turn to 12", "12"), ("Return to 12", ""))
  for code in 0..=0x10ffff {
    unseen = Char.of(u32(code)) else continue

    // A line with a direction override is refused.
    if not unicode.is_default_ignorable(unseen) or unseen is '\u{202d}' | '\u{202e}' { continue }
    var lines = List.filled_by(words.size + 1, at => "{words[..at]}{unseen}{words[at..]}")
    lines.push(words.replace(" ", " {unseen}{unseen} "))
    var expected = List<(Int, Problem)>()
    if not number.is_empty() {
      for at in 0..lines.size { expected.push((2 * at + 1, :typed_turn(number))) }
    }

    expect (Int(unseen), problems(lines.join("\n\n") + "\n@end")) == (code, expected)
  }
}
