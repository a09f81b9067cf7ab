// Holds the booklets and reports of random stories to a reader who keeps a score sheet.
import server/scenarios { run_command }
import ../main { with_draft }
import ../playthrough
import ../printout { Pages }
import ../random_stories { random_story }

test "the booklet and the report agree with a reader who keeps a score sheet" with scenarios {
  invented = random_story(each(0..2000))
  with_draft(invented, () => {
    result = run_command("main.story")
    expect result.exit_code == 0
    scenes = playthrough.play_every_route(invented, Pages(result.stdout))
    playthrough.expect_writing(invented, scenes, result.stderr)
    playthrough.expect_loose_ends(invented, scenes, printout.loose_ends(result.stderr))
  })
}

test "--compact agrees with a reader who keeps a score sheet, and only adds a line to the report"
    with scenarios {
  invented = random_story(each(0..2000))
  with_draft(invented, () => {
    full = run_command("main.story")
    result = run_command("main.story --compact")
    expect result.exit_code == 0
    pages = Pages(result.stdout)
    _ = playthrough.play_every_route(invented, pages.unfolded())

    headings = pages.rows.map(printout.numbers_in).filter(numbers => not numbers.is_empty())
    numbers = headings.flat_map(each => each)
    expect numbers == List.filled_by(numbers.size, at => at + 1)
    expect result.stdout.starts_with("Begin at 1.") == (headings.size < numbers.size)

    var report = full.stderr.lines().map(line => "{line}\n")
    report.insert(
      1,
      "Compact: {numbers.size.with_noun("passage")} under {headings.size.with_noun("heading")}, "
        + "in {result.stdout.lines().size.with_commas()} lines "
        + "instead of {full.stdout.lines().size.with_commas()}\n",
    )
    expect result.stderr == report.join("")
  })
}

test "the compact booklet prints no paragraph twice" with scenarios {
  with_draft(random_story(each(0..2000)).tagged(), () => {
    expect tags_in(run_command("main.story --compact").stdout).sorted()
      == Set.of(tags_in(run_command("main.story").stdout)).keys().sorted()
  })
}

fn tags_in(booklet: Str) -> List<Text> {
  booklet.words().filter(word => word.has('#')).map(word => "{word}")
}

test "the random stories have loose threads, half-used facts, idle changes and long routes"
    with scenarios {
  var reports = ""
  for seed in 0..200 {
    with_draft(random_story(seed), () => { reports += run_command("main.story --check").stdout })
  }

  for words in [
    "stops here",
    "no chapter",
    "is open",
    "nothing to read",
    "no way to an ending",
    "never set",
    "never tested",
    "this @set",
    "this @unset",
    "after: ...",
  ] {
    expect reports.contains(words)
  }
}

test "readers of the random stories go into every kind of include" with scenarios {
  var conditional = 0, in_a_choice = 0, nested = 0, repeated = 0
  for seed in 0..200 {
    invented = random_story(seed)
    var printed = ""
    with_draft(invented, () => { printed = run_command("main.story").stdout })
    scenes = playthrough.play_every_route(invented, Pages(printed))
    entered = Set.of(scenes.flat_map(scene => scene.includes)).map(at => invented.lines[at])
    if entered.any(line => not line.gate.alternatives.is_empty()) { conditional += 1 }
    if entered.any(line => line.depth > 0) { in_a_choice += 1 }
    if scenes.any(scene => scene.includes.size > 1) { nested += 1 }
    if Set.of(entered.map(line => line.kind)).size < entered.size { repeated += 1 }
  }

  expect conditional >= 10 and in_a_choice >= 10 and nested >= 10 and repeated >= 10
}
