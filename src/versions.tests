import ./samples { bound, story_of }

test "text after a rejoin mark is printed once" {
  expect bound("fork\n* A\n  a\n* B\n  b\n@rejoin\nboth\n@end")
    == ["fork A>2 B>3", "a >4", "b >4", "both (the_end)"]
}

test "a choice with no text of its own leads straight on" {
  expect bound("fork\n* A\n* B -> on\n@rejoin\n-> on\n# On\nboth\n\nmore\n@end")
    == ["fork A>2 B>2", "both more (the_end)"]
}

test "nobody turns to a passage just to find an ending or more choices" {
  expect bound("* A\n  a\n* B\n  b\n@rejoin\n@end") == ["A>2 B>3", "a (the_end)", "b (the_end)"]
  expect bound("# Top\n* A\n  a\n  -> top") == ["A>2", "a A>2"]
}

test "a thread that stops short is unfinished" {
  expect bound("a") == ["a (unfinished)"]
  expect bound("a\n-> nowhere") == ["a (unfinished)"]
  expect bound("# One\na\n# Two\nb\n@end") == ["a (unfinished)"]
  expect bound("# One\n-> two\n# Two\n-> one") == ["(unfinished)"]
}

test "a story may reach the limit, but not pass it" {
  story = story_of("fork\n* A\n  a\n* B\n  b")
  expect explore(story, 3).passages.size == 3
  expect explore(story, 2) fails OverLimit { .. }
}
