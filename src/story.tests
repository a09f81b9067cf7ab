import ./samples { bound, complaint, story_of }

// For each thread that rejoins, its last line and the line of the mark that picks it up.
fn ties(source: Str) -> List<(Int, Int)> {
  steps = story_of(source).steps
  steps.filter_map(step => {
    :go_to(meeting) = step.kind else return none
    (step.place.line, steps[meeting].place.line)
  })
}

test "a rejoin mark picks up the choices above it, and those nested in them" {
  expect ties("* A\n  a\n* B\n@rejoin") == [(2, 4), (3, 4)]
  expect ties("* A\n  * B\n    b\n  * C\n@rejoin").has((3, 5))
}

test "an inner rejoin mark comes before an outer one" {
  expect ties("* A\n  * B\n  @rejoin\n  a\n@rejoin") == [(2, 3), (4, 5)]
}

test "a thread never skips writing, or leaves its chapter, to find a rejoin mark" {
  expect ties("* A\n  * B\n  skipped\n@rejoin") == [(3, 4)]
  expect ties("* A\n# Two\n* B\n@rejoin") == [(3, 4)]
}

test "a story that can't be put together is refused" {
  misplaced = "@rejoin has to come straight after choices, and line up with their *"
  expect complaint("* A\n  @rejoin") == "main:2: {misplaced}"
  expect complaint("* A\ntext\n@rejoin") == "main:3: {misplaced}"
  expect complaint("# Hall\n# HALL") == "main:2: there's a chapter of this name at main:1"
  expect complaint("@title Nothing") == "main:1: the story is empty"
}

test "every spelling of a chapter's name is that chapter, and no other" {
  spellings: List<Text> = ["The Café", "THE  CAFÉ", "the\tcafe\u{301}", "The\u{a0}Ca\u{200b}fé"]
  (heading, name) = (each(spellings), each(spellings))
  chapters = "# The Cafe\nwrong\n# TheCafé\nwrong\n# {heading}\ntea\n@end"
  expect bound("-> {name}\n{chapters}") == ["tea (the_end)"]
  expect bound("* In -> {name}\n{chapters}") == ["In>2", "tea (the_end)"]
  expect complaint("# {heading}\n# {name}") == "main:2: there's a chapter of this name at main:1"
}
