// Runs the real main on a simulated machine. The tests here are of the command line and the limit.
// Those of the other rules are in command/, a file for each subject, and use these helpers.
import file_details
import io
import sim
import system { any_path }
import server/scenarios { CommandResult, main_host, run_command, start_command, write_file }
import ./drafts { Draft }
import ./playthrough
import ./printout { Pages }
import ./random_stories { random_story }

pub fn with_files(files: [(Text, Text)], scene: fn()) {
  scenarios.run(main, autostart: false, files: files.map(x => (x.0, x.1.bytes)), scene)
}

pub fn with_story(source: Str, scene: fn()) { with_files([("main.story", source)], scene) }

pub fn with_draft(invented: Draft, scene: fn()) {
  with_files(invented.sources.map((name, source) => (name, source)), scene)
}

pub fn make_link(name: Str, target: Str) {
  main_host().run_function(() => file_details.make_symlink(any_path(target), any_path(name)))
}

pub fn refusal(exit_code: Int, message: Str) -> CommandResult {
  CommandResult { exit_code, stderr: "binder: {message}\n" }
}

// Expects the command to succeed and print just this booklet. Returns the report.
pub fn expect_booklet(command: Str, expected: Str) -> ignorable Text {
  result = run_command(command)
  expect result.exit_code == 0 and result.stdout == expected
  result.stderr
}

// Expects --check to find something in main.story, and to print just this report.
pub fn expect_failed_check(expected: Str) {
  expect run_command("main.story --check") == CommandResult { exit_code: 1, stdout: expected }
}

test "a story is bound" with scenarios {
  with_story(
    "@title Night\nA door.\n* Knock\n  Nothing.\n* Leave\n@rejoin\nYou go home.\n@end",
    () => {
      result = run_command("main.story")
      expect result.exit_code == 0
      expect result.stdout.words().list().join(" ")
        == "Night - 1 - A door. Knock. Turn to 2. Leave. Turn to 3. - 2 - Nothing. Turn to 3. "
          + "- 3 - You go home. THE END"
    },
  )
}

test "a story with a mistake gets no booklet" with scenarios {
  with_story("a\n@end it", () => {
    expect run_command("main.story") == refusal(1, "main.story:2: expected nothing after @end")
  })
}

test "a wrong command line or a missing file exits with 2" with scenarios {
  with_story("@end", () => {
    expect run_command("lost.story") == refusal(2, "lost.story: no such file or folder")
    expect run_command("main.story --limit 0").exit_code == 2
    expect run_command("--help").stdout.contains("usage")
  })
}

test "a reader that goes away ends the tool with 141" with scenarios {
  with_story("@end", () => {
    process = start_command("main.story")
    process.close_output()
    expect process.wait_for_exit(1m) == 141
  })
}

test "a story over the limit gets no booklet, and is told which facts to blame" with scenarios {
  with_story(
    "# Top\n[if not c] @set c\n[if a and b and c] Both.\n* A\n  @set a\n* B\n  @set b\n@rejoin\n-> top",
    () => {
      expect run_command("main.story --limit 5").exit_code == 0
      expect run_command("main.story --limit 4") == refusal(
        1,
        "the story has more combinations than --limit 4 allows. "
          + "The busiest place is main.story:5, where they differ in b",
      )
    },
  )
}

test "the title is the main file's, and --limit covers repeated includes" with scenarios {
  source = "@title Night\n" + "@include song\n".repeat(3)
  with_files([("main.story", source), ("song", "@title Song\nla")], () => {
    expect Pages(run_command("main.story --limit 2").stdout).rows
      == ["Night", "- 1 -", "la", "la", "la", "(This thread is unfinished.)"]
    expect run_command("main.story --limit 1")
      == refusal(1, "main.story:4: files are included again more often than --limit 1 allows")
  })
}

const lighthouse: Str = embed "../example/lighthouse.story"
const cellar: Str = embed "../example/chapters/cellar.story"
const lamp: Str = embed "../example/chapters/lamp.story"

test "the example, by three writers in three files, passes its check" with scenarios {
  sources: List<(Text, Text)> = [
    ("book/lighthouse.story", lighthouse),
    ("book/chapters/cellar.story", cellar),
    ("book/chapters/lamp.story", lamp),
  ]
  with_files(sources, () => {
    result = run_command("book/lighthouse.story --check")
    expect result.exit_code == 0 and result.stdout.starts_with("11 passages")
    expect result.stdout.words().list().join(" ").ends_with("Ann 74 74 Bo 51 51 Cy 54 54")
  })
}

test "the booklet and the report agree with a reader who keeps a score sheet" with scenarios {
  invented = random_story(each(0..2000))
  with_draft(invented, () => {
    result = run_command("main.story")
    expect result.exit_code == 0
    scenes = playthrough.play_every_route(invented, Pages(result.stdout))
    playthrough.expect_writing(invented, scenes, result.stderr)
    playthrough.expect_loose_ends(invented, scenes, printout.loose_ends(result.stderr))
  })
}

test "the random stories have loose threads, half-used facts, idle changes and long routes"
    with scenarios {
  var reports = ""
  for seed in 0..200 {
    with_draft(random_story(seed), () => { reports += run_command("main.story --check").stdout })
  }

  for words in [
    "stops here",
    "no chapter",
    "is open",
    "nothing to read",
    "no way to an ending",
    "never set",
    "never tested",
    "this @set",
    "this @unset",
    "after: ...",
  ] {
    expect reports.contains(words)
  }
}

test "readers of the random stories go into every kind of include" with scenarios {
  var conditional = 0, in_a_choice = 0, nested = 0, repeated = 0
  for seed in 0..200 {
    invented = random_story(seed)
    var printed = ""
    with_draft(invented, () => { printed = run_command("main.story").stdout })
    scenes = playthrough.play_every_route(invented, Pages(printed))
    entered = Set.of(scenes.flat_map(scene => scene.includes)).map(at => invented.lines[at])
    if entered.any(line => not line.gate.alternatives.is_empty()) { conditional += 1 }
    if entered.any(line => line.depth > 0) { in_a_choice += 1 }
    if scenes.any(scene => scene.includes.size > 1) { nested += 1 }
    if Set.of(entered.map(line => line.kind)).size < entered.size { repeated += 1 }
  }

  expect conditional >= 10 and in_a_choice >= 10 and nested >= 10 and repeated >= 10
}

test "a doubled slash doesn't move the story to the root in messages" with scenarios {
  with_story("@end it", () => {
    expect run_command(".//main.story") == refusal(1, "main.story:1: expected nothing after @end")
  })
}

test "--compact agrees with a reader who keeps a score sheet, and only adds a line to the report"
    with scenarios {
  invented = random_story(each(0..2000))
  with_draft(invented, () => {
    full = run_command("main.story")
    result = run_command("main.story --compact")
    expect result.exit_code == 0
    pages = Pages(result.stdout)
    _ = playthrough.play_every_route(invented, pages.unfolded())

    headings = pages.rows.map(printout.numbers_in).filter(numbers => not numbers.is_empty())
    numbers = headings.flat_map(each => each)
    expect numbers == List.filled_by(numbers.size, at => at + 1)
    expect result.stdout.starts_with("Begin at 1.") == (headings.size < numbers.size)

    var report = full.stderr.lines().map(line => "{line}\n")
    report.insert(
      1,
      "Compact: {numbers.size.with_noun("passage")} under {headings.size.with_noun("heading")}, "
        + "in {result.stdout.lines().size.with_commas()} lines "
        + "instead of {full.stdout.lines().size.with_commas()}\n",
    )
    expect result.stderr == report.join("")
  })
}

test "the compact booklet prints no paragraph twice" with scenarios {
  with_draft(random_story(each(0..2000)).tagged(), () => {
    expect tags_in(run_command("main.story --compact").stdout).sorted()
      == Set.of(tags_in(run_command("main.story").stdout)).keys().sorted()
  })
}

fn tags_in(booklet: Str) -> List<Text> {
  booklet.words().filter(word => word.has('#')).map(word => "{word}")
}

test "a linked main file binds the draft that it leads to" with scenarios {
  sources: List<(Text, Text)> = [
    ("v2/book.story", "@include part.story\n@end\n"),
    ("v2/part.story", "New.\n"),
    ("part.story", "Old.\n"),
  ]
  with_files(sources, () => {
    make_link("main.story", "v2/book.story")
    expect run_command("main.story").stdout.words().list().join(" ") == "- 1 - New. THE END"
  })
}

test "any link to the main file gives just what the file's own name does" with scenarios {
  // The first link is the one that's bound. The file's path goes in place of each ^.
  links: List<(Str, Str)> = each(
    [("main.story", "^")],
    [("main.story", "/here/^")],
    [("v1/main.story", "../^")],
    [("v2/main.story", "../^")],
    [("main.story", "v1/next"), ("v1/next", "../^")],
    [("door/main.story", "../../^"), ("door", "v1/deep")],
  )
  (folder, name) = each(("v2", "book.story"), ("v2", ".book.story"), (".v3", "book.story"))
  included = each("part.story", "deep/", "../part.story", ".diary", "only-old.story", "{name}")
  with_files([("v1/only-old.story", "Old."), ("only-old.story", "Old.")], () => {
    for at, top in ["", "v1/", "v2/", ".v3/"] {
      for part in ["part.story", "deep/1.story", ".diary"] {
        write_file(top + part, "@author Writer {at}\nDraft {at}.")
      }
    }

    book = "{folder}/{name}"
    write_file(book, "@include {included}\n@end")
    for (link, target) in links.reversed() { make_link(link, target.replace("^", book)) }
    by_link = run_command(links[0].0)
    by_name = run_command(book)
    expect by_name.exit_code == if included is "part.story" | "deep/" { 0 } else { 1 }
    expect by_link.exit_code == by_name.exit_code and by_link.stdout == by_name.stdout

    // A message spells the way to the file as the links do.
    expect by_link.stderr.ends_with(by_name.stderr.trim_prefix("binder: "))
  })
}

test "a main file that's a link to no file is refused by its own name" with scenarios {
  (target, reason) = each(("lost", "no such file or folder"), (".", "it's a folder"))
  with_files([], () => {
    make_link("main.story", target)
    expect run_command("main.story") == refusal(2, "main.story: {reason}")
  })
}

// Saves a file unchanged, by renaming a copy over it. Unless a file is open, the copy gets the
// inode that the last save freed, if that wasn't a link's. It keeps the file's time, as with cp -p.
fn save_unchanged(name: Str) {
  is_held = main_host().edit_disk(disk => disk.open_count() > 0)
  main_host().run_function(() => {
    path = any_path(name)
    stat = io.stat(path) else panic("only a story's files are saved")
    if is_held or io.stat_no_follow("spare")?.kind is some(:link) { io.remove("spare") }
    io.open_to_write("spare").write_at(0, io.read(path))
    file_details.set_times("spare", stat.modified, stat.modified)
    expect io.swap("spare", path)
  })
}

const much_included: List<(Text, Text)> = [
  (
    "main.story",
    "@include ch/all.story\n@include link\n@include ./link\n@include ch/bo.story\n@include ch/BO.story",
  ),
  ("ch/all.story", "@author Cy\nBegin.\n@include ./"),
  ("ch/ann.story", "@author Ann\nYou land."),
  ("ch/bo.story", "@author Bo\nThe bell rings."),
  ("song", "@author Di\nLa la."),
]

test "files that are saved at any point in a run change nothing, or else one is named"
    with scenarios {
  names = much_included.map(file => file.0) + ["link"]
  (first, second) = (each(names), each(names))
  operation = each(1..=120)

  // Their sizes don't tell them apart, and as on a Mac, each name has several spellings.
  with_files(much_included.map(((name, source)) => (name, source.pad_end(100))), () => {
    main_host().edit_disk(disk => { disk.ignores_case = true })
    make_link("link", "song")
    usual = run_command("main.story")
    expect usual.exit_code == 0

    (result, saves) = sim.pause_at_file_operation(
      operation,
      1m,
      () => run_command("main.story"),
      _ => {
        save_unchanged(first)
        if second != first { save_unchanged(second) }
      },
    )

    if operation == 120 { expect saves is none }  // So no operation was left out.
    refusals = [first, second].map(name => {
      refusal(2, "{name} changed while the story was being read. Try again")
    })

    if not refusals.has(CommandResult { ..result, stderr: result.stderr.replace("BO", "bo") }) {
      expect result == usual
    }
  })
}
