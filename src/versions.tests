import ./booklet
import ./random_stories { random_story }
import ./reading { OverLimit }
import ./samples { bound, fork, story_of, story_of_draft, versions_of, versions_of_draft }

test "text after a rejoin mark is printed once" {
  expect bound("fork\n* A\n  a\n* B\n  b\n@rejoin\nboth\n@end")
    == ["fork A>2 B>3", "a >4", "b >4", "both (the_end)"]
}

test "a choice with no text of its own leads straight on" {
  expect bound("fork\n* A\n* B -> on\n@rejoin\n-> on\n# On\nboth\n\nmore\n@end")
    == ["fork A>2 B>2", "both more (the_end)"]
}

test "nobody turns to a passage just to find an ending or more choices" {
  expect bound("* A\n  a\n* B\n  b\n@rejoin\n@end") == ["A>2 B>3", "a (the_end)", "b (the_end)"]
  expect bound("# Top\n* A\n  a\n  -> top") == ["A>2", "a A>2"]
}

test "a thread that stops short is unfinished" {
  expect bound("a") == ["a (unfinished)"]
  expect bound("a\n-> nowhere") == ["a (unfinished)"]
  expect bound("# One\na\n# Two\nb\n@end") == ["a (unfinished)"]
  expect bound("# One\n-> two\n# Two\n-> one") == ["(unfinished)"]
}

test "a story may reach the limit, but not pass it" {
  story = story_of("fork\n* A\n  a\n* B\n  b")
  expect explore(story, 3).passages.size == 3
  expect explore(story, 2) fails OverLimit { .. }
}

test "an earlier choice makes separate versions, all the way to where it matters" {
  expect bound(
    fork + "hall\n-> cellar\n# Cellar\n[if lamp] lit\n[else] dark\n-> out\n# Out\nout\n@end"
  ) == ["Take>2 Leave>3", "hall >4", "hall >5", "lit >6", "dark >6", "out (the_end)"]
}

test "versions that come out in the same words are combined" {
  expect bound(fork + "[if lamp] same\n[else] same\n@end") == ["Take>2 Leave>2", "same (the_end)"]
}

test "facts decide which choices are open" {
  expect bound(fork + "hall\n* [if lamp] Down\n  @end")
    == ["Take>2 Leave>3", "hall Down>4", "hall (unfinished)", "(the_end)"]
}

test "an else isn't taken after its if has changed the fact" {
  expect bound(
    "# Top\n[if on] light\n[else] dark\n* Flip\n  [if on] @unset on\n  [else] @set on\n  -> top"
  ) == ["dark Flip>2", "light Flip>1"]
}

test "coming round again with different facts isn't a circle" {
  expect bound("# Top\n[if b] @end\n[if a] @set b\n@set a\n-> top") == ["(the_end)"]
}

test "facts that no longer matter don't count toward the limit" {
  scenes = List.filled_by(40, n => "* Yes\n  @set f{n}\n* No\n@rejoin\n[if f{n}] yes {n}\n")
  expect versions_of(scenes.join("")).passages.size == 81
}

test "a fact is forgotten if it will be set afresh before it's tested" {
  expect versions_of(fork + "* On\n  @unset lamp\n  [if lamp] lit").passages.size == 4
}

test "a fact is remembered if it only might be set afresh" {
  expect bound(fork + "* On\n  [if wet] @unset lamp\n  [if lamp] lit\n  @end").has("lit (the_end)")
}

test "jumps that count for ever without printing stop at the limit" {
  digits = List.filled_by(60, n => "[if f{n}] @unset f{n}\n[else] @set f{n}\n[if f{n}] -> top\n")
  expect versions_of("# Top\n" + digits.join("")) fails OverLimit { .. }
}

test "a run of silent jumps may be as long as the limit plus the story's steps" {
  digits = List.filled_by(8, n => "[if f{n}] @unset f{n}\n[else] @set f{n}\n[if f{n}] -> top\n")
  counter = story_of("# Top\n" + digits.join("") + "@end")  // It jumps 255 times.
  expect explore(counter, 255 - counter.steps.size).passages == [Passage { ending: :the_end }]
  expect explore(counter, 254 - counter.steps.size) fails OverLimit { .. }

  chain = story_of(List.filled_by(50, n => "# {n}\n-> {n + 1}\n").join("") + "# 50\n@end")
  expect explore(chain, 1).passages == [Passage { ending: :the_end }]
}

test "taking a jump again isn't a circle if there was something to read in between" {
  expect bound("# A\n[if x] again\n@set x\n-> a") == ["again >1"]
}

test "many of the random stories have versions to keep apart, and versions to combine" {
  var split = 0, combined = 0
  for seed in 0..100 {
    found = versions_of_draft(random_story(seed))
    if Set.of(found.starts.map(start => start.step)).size < found.starts.size { split += 1 }
    if booklet.bind(found.passages).passages.size < found.passages.size { combined += 1 }
  }

  expect split >= 20 and combined >= 20
}

test "a random story is bound at just its number of combinations, and refused below that" {
  whole = story_of_draft(random_story(each(0..200)))
  passages = explore(whole, 10_000).passages
  expect explore(whole, passages.size).passages == passages
  if passages.size > 1 {
    expect explore(whole, passages.size - 1) fails OverLimit { .. }
  }
}
