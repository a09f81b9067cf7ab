import ./outline { Manuscript }
import ./samples { fork, manuscript_of, sketch }
import ./story

// The versions after the first, with a | at each cut. Every @include names `song`.
fn cut_up(source: Str, song: Str = "") -> List<Text> {
  var manuscript = manuscript_of(source)
  manuscript.files.push(outline.parse("song", song))
  for (place, _) in copy manuscript.files[0].includes { manuscript.included[place] = [1] }

  found = versions.explore(story.assemble(manuscript, 1000), 1000)
  all = parts(found)
  List.filled_by(found.passages.size - 1, at => joined(all, at + 1, found.passages.size))
}

fn joined(all: [Passage], at: Size, version_count: Size) -> Text {
  [turn] = all[at].turns else return sketch(all[at])
  if turn.to < version_count { return sketch(all[at]) }
  expect turn.label is none and all[at].ending is none
  "{all[at].paragraphs.join(" ")} | {joined(all, turn.to, version_count)}"
}

test "paragraphs that always go together aren't cut" {
  expect cut_up(fork + "a\n\nb\n[if lamp] c\n\nd\n\ne\n@end")
    == ["a b | c | d e (the_end)", "a b | d e (the_end)"]
}

test "a paragraph that may begin a version is cut from the one before it" {
  expect cut_up(fork + "[if lamp] a\n\nb\n@end") == ["a | b (the_end)", "b (the_end)"]
}

test "a paragraph is cut from choices that differ in their words or their order" {
  expect cut_up(fork + "a\n* [if lamp] P -> z\n* Q -> z\n# z\n@end")[..2]
    == ["a | P>4 Q>5", "a | Q>5"]
  expect cut_up(fork + "a\n* [if lamp] P -> z\n* Q -> z\n* [if not lamp] P -> z\n# z\n@end")[..2]
    == ["a | P>4 Q>5", "a | Q>5 P>6"]
}

test "choices with the same words aren't cut off, wherever they're written or lead" {
  expect cut_up(fork + "a\n* [if lamp] P\n  b\n* [if not lamp] P\n  c")[..2] == ["a P>4", "a P>5"]
}

test "an unfinished thread is an ending of its own" {
  expect cut_up(fork + "a\n[if lamp] @end") == ["a | (the_end)", "a | (unfinished)"]
  expect cut_up(fork + "a\n[if lamp] @end\n@end") == ["a (the_end)", "a (the_end)"]
  expect cut_up(fork + "a\n[if lamp] -> nowhere") == ["a (unfinished)", "a (unfinished)"]
}

test "a plain turn isn't cut off, though it makes a cut in other versions" {
  expect cut_up(fork + "a\n[if lamp] -> z\n@end\n# z\nb")[..2] == ["a >4", "a | (the_end)"]
  expect cut_up(fork + "a\n[if lamp] -> z\nb\n# z\nc")[..2] == ["a >4", "a | b (unfinished)"]
}

test "an included paragraph is one paragraph, and its words written elsewhere are another" {
  expect cut_up("* P\n  a\n  @include song\n* Q\n  b\n  @include song", "la\n\nlo")
    == ["a | la lo (unfinished)", "b | la lo (unfinished)"]
  expect cut_up("* P\n  a\n\n  la\n* Q\n  b\n\n  la") == ["a la (unfinished)", "b la (unfinished)"]
}

test "a paragraph that follows itself is cut from itself" {
  expect cut_up("* P\n  @include song\n  @include song", "la") == ["la | la | (unfinished)"]
}
