// Runs the real main on a simulated machine. The tests here are of the command line and the limit.
// Those of the other rules are in command/, a file for each subject, and use these helpers.
import file_details
import io
import random
import sim
import system { any_path }
import server/scenarios { CommandResult, main_host, run_command, start_command, write_file }
import ./drafts { Draft }
import ./playthrough
import ./printout { Pages }
import ./random_stories { random_story }

pub fn with_files(files: [(Text, Text)], scene: fn()) {
  scenarios.run(main, autostart: false, files: files.map(x => (x.0, x.1.bytes)), scene)
}

pub fn with_story(source: Str, scene: fn()) { with_files([("main.story", source)], scene) }

pub fn with_draft(invented: Draft, scene: fn()) {
  with_files(invented.sources.map((name, source) => (name, source)), scene)
}

pub fn make_link(name: Str, target: Str) {
  main_host().run_function(() => file_details.make_symlink(any_path(target), any_path(name)))
}

pub fn refusal(exit_code: Int, message: Str) -> CommandResult {
  CommandResult { exit_code, stderr: "binder: {message}\n" }
}

// Expects the command to succeed and print just this booklet. Returns the report.
pub fn expect_booklet(command: Str, expected: Str) -> ignorable Text {
  result = run_command(command)
  expect result.exit_code == 0 and result.stdout == expected
  result.stderr
}

// Expects --check to find something in main.story, and to print just this report.
pub fn expect_failed_check(expected: Str) {
  expect run_command("main.story --check") == CommandResult { exit_code: 1, stdout: expected }
}

test "a story is bound" with scenarios {
  with_story(
    "@title Night\nA door.\n* Knock\n  Nothing.\n* Leave\n@rejoin\nYou go home.\n@end",
    () => {
      result = run_command("main.story")
      expect result.exit_code == 0
      expect result.stdout.words().list().join(" ")
        == "Night - 1 - A door. Knock. Turn to 2. Leave. Turn to 3. - 2 - Nothing. Turn to 3. "
          + "- 3 - You go home. THE END"
    },
  )
}

test "a story with a mistake gets no booklet" with scenarios {
  with_story("a\n@end it", () => {
    expect run_command("main.story") == refusal(1, "main.story:2: expected nothing after @end")
  })
}

test "a wrong command line or a missing file exits with 2" with scenarios {
  with_story("@end", () => {
    expect run_command("lost.story") == refusal(2, "lost.story: no such file or folder")
    expect run_command("main.story --limit 0").exit_code == 2
    expect run_command("--help").stdout.contains("usage")
  })
}

test "a reader that goes away ends the tool with 141" with scenarios {
  with_story("@end", () => {
    process = start_command("main.story")
    process.close_output()
    expect process.wait_for_exit(1m) == 141
  })
}

test "a story over the limit gets no booklet, and is told which facts to blame" with scenarios {
  with_story(
    "# Top\n[if not c] @set c\n[if a and b and c] Both.\n* A\n  @set a\n* B\n  @set b\n@rejoin\n-> top",
    () => {
      expect run_command("main.story --limit 5").exit_code == 0
      expect run_command("main.story --limit 4") == refusal(
        1,
        "the story has more combinations than --limit 4 allows. "
          + "The busiest place is main.story:5, where they differ in b",
      )
    },
  )
}

test "the title is the main file's, and --limit covers repeated includes" with scenarios {
  source = "@title Night\n" + "@include song\n".repeat(3)
  with_files([("main.story", source), ("song", "@title Song\nla")], () => {
    expect Pages(run_command("main.story --limit 2").stdout).rows
      == ["Night", "- 1 -", "la", "la", "la", "(This thread is unfinished.)"]
    expect run_command("main.story --limit 1")
      == refusal(1, "main.story:4: files are included again more often than --limit 1 allows")
  })
}

const lighthouse: Str = embed "../example/lighthouse.story"
const cellar: Str = embed "../example/chapters/cellar.story"
const lamp: Str = embed "../example/chapters/lamp.story"

test "the example, by three writers in three files, passes its check" with scenarios {
  sources: List<(Text, Text)> = [
    ("book/lighthouse.story", lighthouse),
    ("book/chapters/cellar.story", cellar),
    ("book/chapters/lamp.story", lamp),
  ]
  with_files(sources, () => {
    result = run_command("book/lighthouse.story --check")
    expect result.exit_code == 0 and result.stdout.starts_with("11 passages")
    expect result.stdout.words().list().join(" ").ends_with("Ann 74 74 Bo 51 51 Cy 54 54")
  })
}

test "the booklet and the report agree with a reader who keeps a score sheet" with scenarios {
  invented = random_story(each(0..2000))
  with_draft(invented, () => {
    result = run_command("main.story")
    expect result.exit_code == 0
    scenes = playthrough.play_every_route(invented, Pages(result.stdout))
    playthrough.expect_writing(invented, scenes, result.stderr)
    playthrough.expect_loose_ends(invented, scenes, printout.loose_ends(result.stderr))
  })
}

test "the random stories have loose threads, half-used facts, idle changes and long routes"
    with scenarios {
  var reports = ""
  for seed in 0..200 {
    with_draft(random_story(seed), () => { reports += run_command("main.story --check").stdout })
  }

  for words in [
    "stops here",
    "no chapter",
    "is open",
    "nothing to read",
    "no way to an ending",
    "never set",
    "never tested",
    "this @set",
    "this @unset",
    "after: ...",
  ] {
    expect reports.contains(words)
  }
}

test "readers of the random stories go into every kind of include" with scenarios {
  var conditional = 0, in_a_choice = 0, nested = 0, repeated = 0
  for seed in 0..200 {
    invented = random_story(seed)
    var printed = ""
    with_draft(invented, () => { printed = run_command("main.story").stdout })
    scenes = playthrough.play_every_route(invented, Pages(printed))
    entered = Set.of(scenes.flat_map(scene => scene.includes)).map(at => invented.lines[at])
    if entered.any(line => not line.gate.alternatives.is_empty()) { conditional += 1 }
    if entered.any(line => line.depth > 0) { in_a_choice += 1 }
    if scenes.any(scene => scene.includes.size > 1) { nested += 1 }
    if Set.of(entered.map(line => line.kind)).size < entered.size { repeated += 1 }
  }

  expect conditional >= 10 and in_a_choice >= 10 and nested >= 10 and repeated >= 10
}

test "a doubled slash doesn't move the story to the root in messages" with scenarios {
  with_story("@end it", () => {
    expect run_command(".//main.story") == refusal(1, "main.story:1: expected nothing after @end")
  })
}

test "another writer's file can't print a hidden diary" with scenarios {
  sources: List<(Text, Text)> = [
    ("main.story", "A door.\n\n@include bo/part.story\n@end\n"),
    ("bo/part.story", "@include ../.private/diary.story\n"),
    (".private/diary.story", "My secret.\n"),
  ]
  with_files(sources, () => {
    expect run_command("main.story") == refusal(
      1,
      "bo/part.story:1: can't include ../.private/diary.story: it's hidden, or in a hidden folder",
    )
  })
}

test "the story's own folder may be hidden, and other dots hide nothing" with scenarios {
  sources: List<(Text, Text)> = [
    (".drafts/main.story", "@author Ann\nA door.\n@include ./bo/../bo/v1.2/song.txt\n@end\n"),
    (".drafts/bo/v1.2/song.txt", "@author Bo\nLa la la.\n"),
  ]
  with_files(sources, () => {
    expected = """
      1 passage, from 1 combination of place and facts

      Loose ends: none

      Unreachable writing: none

      Words by  Written  In the booklet
      Ann             2               2
      Bo              3               3

      """
    expect run_command(".drafts/main.story --check") == CommandResult { stdout: expected }
  })
}

test "--compact agrees with a reader who keeps a score sheet, and only adds a line to the report"
    with scenarios {
  invented = random_story(each(0..2000))
  with_draft(invented, () => {
    full = run_command("main.story")
    result = run_command("main.story --compact")
    expect result.exit_code == 0
    pages = Pages(result.stdout)
    _ = playthrough.play_every_route(invented, pages.unfolded())

    headings = pages.rows.map(printout.numbers_in).filter(numbers => not numbers.is_empty())
    numbers = headings.flat_map(each => each)
    expect numbers == List.filled_by(numbers.size, at => at + 1)
    expect result.stdout.starts_with("Begin at 1.") == (headings.size < numbers.size)

    var report = full.stderr.lines().map(line => "{line}\n")
    report.insert(
      1,
      "Compact: {numbers.size.with_noun("passage")} under {headings.size.with_noun("heading")}, "
        + "in {result.stdout.lines().size.with_commas()} lines "
        + "instead of {full.stdout.lines().size.with_commas()}\n",
    )
    expect result.stderr == report.join("")
  })
}

test "the compact booklet prints no paragraph twice" with scenarios {
  with_draft(random_story(each(0..2000)).tagged(), () => {
    expect tags_in(run_command("main.story --compact").stdout).sorted()
      == Set.of(tags_in(run_command("main.story").stdout)).keys().sorted()
  })
}

fn tags_in(booklet: Str) -> List<Text> {
  booklet.words().filter(word => word.has('#')).map(word => "{word}")
}

test "a folder's .story files are included, and its other files and subfolders aren't"
    with scenarios {
  sources: List<(Text, Text)> = [
    ("main.story", "@title The Rock\n@include chapters/\n"),
    (
      "chapters/02.story",
      """
        @author Bo
        # Cellar
        The steps are wet.

        [if lamp] You find the keeper.
        [else] You find nothing.
        @end

        """,
    ),
    (
      "chapters/01.story",
      """
        @author Ann
        # Door
        A lamp hangs by the door.
        * Take it
            @set lamp
        * Leave it
        @rejoin
        -> Cellar

        """,
    ),
    ("chapters/notes.txt", "@nonsense\n"),
    ("chapters/02.story.bak", "# Cellar\nAn old draft.\n@end\n"),
    ("chapters/03.STORY", "Not this one.\n"),
    ("chapters/old.story/01.story", "# Door\nAn older draft.\n@end\n"),
  ]
  expected = """
                                    The Rock

                                     - 1 -

    A lamp hangs by the door.

        Take it. Turn to 2.
        Leave it. Turn to 3.

                                     - 2 -

    The steps are wet.

    You find the keeper.

                                    THE END

                                     - 3 -

    The steps are wet.

    You find nothing.

                                    THE END

    """
  with_files(sources, () => expect_booklet("main.story", expected))
}

test "a folder's files go in order of their names, by Unicode number" with scenarios {
  sources: List<(Text, Text)> = [
    ("main.story", "First.\n\n@include verses/\n\nLast.\n@end\n"),
    ("verses/ann.story", "Ann.\n"),
    ("verses/2.story", "Two.\n"),
    ("verses/émile.story", "Emile.\n"),
    ("verses/Zoe.story", "Zoe.\n"),
    ("verses/10.story", "Ten.\n"),
    ("verses/ann lee.story", "Ann Lee.\n"),
  ]
  expected = """
                                     - 1 -

    First.

    Ten.

    Two.

    Zoe.

    Ann Lee.

    Ann.

    Emile.

    Last.

                                    THE END

    """
  with_files(sources, () => expect_booklet("main.story", expected))
}

test "a condition is tested once for all of a folder's files" with scenarios {
  sources: List<(Text, Text)> = [
    (
      "main.story",
      """
        Night falls.
        * Sleep
            @set asleep
        * Keep watch
        @rejoin
        The hours pass.

        [if asleep] @include dreams/
        [else] Nothing stirs.

        Dawn comes.
        @end

        """,
    ),
    ("dreams/b.story", "The bell rings on as you wake.\n"),
    ("dreams/a.story", "You dream of a bell.\n@unset asleep\n"),
  ]
  expected = """
    Begin at 1. Where a heading has several numbers, keep in mind the one
    that you turned to, and follow the arrow from it.

                                     - 1 -

    Night falls.

        Sleep. Turn to 2.
        Keep watch. Turn to 3.

                                   - 2 to 3 -

    The hours pass.

        Turn from your number:
          2 -> 4   3 -> 5

                                     - 4 -

    You dream of a bell.

    The bell rings on as you wake.

        Turn to 6.

                                     - 5 -

    Nothing stirs.

        Turn to 6.

                                     - 6 -

    Dawn comes.

                                    THE END

    """
  with_files(sources, () => expect_booklet("main.story --compact", expected))
}

test "a folder is relative to the including file, which is passed over" with scenarios {
  sources: List<(Text, Text)> = [
    ("main.story", "The door opens.\n@include ./\n-> Hall\n"),
    ("ann.story", "A draught blows.\n@include bo/part.story\n"),
    ("zed.story", "The door shuts.\n"),
    ("bo/part.story", "@include rooms/\n"),
    ("bo/rooms/hall.story", "# Hall\nThe hall is empty.\n@end\n"),
    ("rooms/hall.story", "# Hall\nThe wrong hall.\n@end\n"),
  ]
  expected = """
                                     - 1 -

    The door opens.

    A draught blows.

    The door shuts.

        Turn to 2.

                                     - 2 -

    The hall is empty.

                                    THE END

    """
  with_files(sources, () => expect_booklet("main.story", expected))
}

test "the report names a folder's file, whose words count once if it's included again"
    with scenarios {
  sources: List<(Text, Text)> = [
    (
      "main.story",
      "@author Ann\nYou row out.\n@include chapters/\n@include chapters/1.story\n-> Rock\n",
    ),
    ("chapters/1.story", "@author Bo\nThe sea is cold.\n"),
    ("chapters/2.story", "# Rock\nYou land at last, soaked.\n-> Tower\n"),
  ]
  expected = """
    2 passages, from 2 combinations of place and facts

    Loose ends:
      chapters/2.story:3: there's no chapter called "Tower"

    Unreachable writing: none

    Words by    Written  In the booklet
    Ann               3               3
    Bo                4               4
    (unsigned)        5               5

    """
  with_files(sources, () => expect_failed_check(expected))
}

test "a mistake in a folder's file is at its own line" with scenarios {
  sources: List<(Text, Text)> = [
    ("main.story", "@include chapters/\n"),
    ("chapters/1.story", "# Door\nIt opens.\n-> Hall\n"),
    ("chapters/2.story", "# Hall\nIt is empty.\n@ned\n"),
  ]
  with_files(sources, () => {
    expect run_command("main.story")
      == refusal(1, "chapters/2.story:3: @ned means nothing here. To print it, write \\@ned")
  })
}

test "a folder with nothing to include is a mistake" with scenarios {
  sources: List<(Text, Text)> = [
    ("main.story", "You row out.\n@include chapters/\n@end\n"),
    ("chapters/notes.txt", "To do.\n"),
    ("chapters/old/1.story", "An old draft.\n"),
  ]
  with_files(sources, () => {
    expect run_command("main.story")
      == refusal(1, "main.story:2: can't include chapters/: it has no .story files")
  })
}

test "a folder's hidden files are passed over" with scenarios {
  sources: List<(Text, Text)> = [
    ("main.story", "@include chapters/\n@end\n"),
    ("chapters/01.story", "You row out.\n"),
    ("chapters/02.story", "You land.\n"),
    ("chapters/._01.story", "\u{5}\u{16}\u{7}Mac OS X\n"),
    ("chapters/.draft.story", "My secret.\n"),
  ]
  with_files(sources, () => {
    result = run_command("main.story")
    expect result.exit_code == 0 and result.stderr.contains("Loose ends: none")
    expect result.stdout.words().list().join(" ") == "- 1 - You row out. You land. THE END"
  })
}

test "a folder with only hidden files has nothing to include" with scenarios {
  sources: List<(Text, Text)> = [
    ("main.story", "You row out.\n@include chapters/\n@end\n"),
    ("chapters/.draft.story", "My secret.\n"),
  ]
  with_files(sources, () => {
    expect run_command("main.story")
      == refusal(1, "main.story:2: can't include chapters/: it has no .story files")
  })
}

test "a folder that isn't there is refused as a missing file is" with scenarios {
  sources: List<(Text, Text)> = [
    ("main.story", "You row out.\n@include chapter/\n@end\n"),
    ("chapters/1.story", "The sea is cold.\n"),
  ]
  with_files(sources, () => {
    expect run_command("main.story")
      == refusal(1, "main.story:2: can't include chapter/: no such file or folder")
  })
}

// These are in order of Unicode number, and two of them are the random stories' own.
const names_in_order: List<Text> = [
  "01.story",
  "10.story",
  "2.story",
  "Zoe.story",
  "a b.story",
  "a-b.story",
  "a.story",
  "a.story.story",
  "e\u{301}.story",
  "one.story",
  "two.story",
  "é.story",
  "ａ.story",
  "𝐚.story",
]

test "a folder gives just what a list of its files does, in whatever order they came"
    with scenarios {
  batch = each(0..20)
  var accepted = 0
  for seed in batch * 50..(batch + 1) * 50 {
    var sources = random_story(seed).sources, rng = random.new(seed)
    top = copy sources["main.story"]
    if not top.contains("ann/one.story") { continue }

    var listing = ""
    for at, name in names_in_order {
      if not sources.has("ann/{name}") and rng.chance(0.2) {
        sources["ann/{name}"] = "[if not f0] verse {at}\n@set f{at % 3}\n# Extra {at}\nMore."
      }

      if sources.has("ann/{name}") { listing.add("@include {name}\n") }
    }

    sources["ann/list"] = listing
    var arrivals = sources.keys()
    rng.shuffle(edit arrivals)
    with_files(arrivals.map(name => ("book/{name}", sources[name])), () => {
      results = ["ann/", "ann/list"].map(name => {
        write_file("book/main.story", top.replace("ann/one.story", name))
        run_command("book/main.story")
      })

      expect results[0] == results[1]
      if results[0].exit_code == 0 { accepted += 1 }
    })
  }

  // A file that comes between choices and their @rejoin has some of them refused both ways.
  expect accepted >= 5
}

test "a linked main file binds the draft that it leads to" with scenarios {
  sources: List<(Text, Text)> = [
    ("v2/book.story", "@include part.story\n@end\n"),
    ("v2/part.story", "New.\n"),
    ("part.story", "Old.\n"),
  ]
  with_files(sources, () => {
    make_link("main.story", "v2/book.story")
    expect run_command("main.story").stdout.words().list().join(" ") == "- 1 - New. THE END"
  })
}

test "any link to the main file gives just what the file's own name does" with scenarios {
  // The first link is the one that's bound. The file's path goes in place of each ^.
  links: List<(Str, Str)> = each(
    [("main.story", "^")],
    [("main.story", "/here/^")],
    [("v1/main.story", "../^")],
    [("v2/main.story", "../^")],
    [("main.story", "v1/next"), ("v1/next", "../^")],
    [("door/main.story", "../../^"), ("door", "v1/deep")],
  )
  (folder, name) = each(("v2", "book.story"), ("v2", ".book.story"), (".v3", "book.story"))
  included = each("part.story", "deep/", "../part.story", ".diary", "only-old.story", "{name}")
  with_files([("v1/only-old.story", "Old."), ("only-old.story", "Old.")], () => {
    for at, top in ["", "v1/", "v2/", ".v3/"] {
      for part in ["part.story", "deep/1.story", ".diary"] {
        write_file(top + part, "@author Writer {at}\nDraft {at}.")
      }
    }

    book = "{folder}/{name}"
    write_file(book, "@include {included}\n@end")
    for (link, target) in links.reversed() { make_link(link, target.replace("^", book)) }
    by_link = run_command(links[0].0)
    by_name = run_command(book)
    expect by_name.exit_code == if included is "part.story" | "deep/" { 0 } else { 1 }
    expect by_link.exit_code == by_name.exit_code and by_link.stdout == by_name.stdout

    // A message spells the way to the file as the links do.
    expect by_link.stderr.ends_with(by_name.stderr.trim_prefix("binder: "))
  })
}

test "a main file that's a link to no file is refused by its own name" with scenarios {
  (target, reason) = each(("lost", "no such file or folder"), (".", "it's a folder"))
  with_files([], () => {
    make_link("main.story", target)
    expect run_command("main.story") == refusal(2, "main.story: {reason}")
  })
}

// Saves a file unchanged, by renaming a copy over it. Unless a file is open, the copy gets the
// inode that the last save freed, if that wasn't a link's. It keeps the file's time, as with cp -p.
fn save_unchanged(name: Str) {
  is_held = main_host().edit_disk(disk => disk.open_count() > 0)
  main_host().run_function(() => {
    path = any_path(name)
    stat = io.stat(path) else panic("only a story's files are saved")
    if is_held or io.stat_no_follow("spare")?.kind is some(:link) { io.remove("spare") }
    io.open_to_write("spare").write_at(0, io.read(path))
    file_details.set_times("spare", stat.modified, stat.modified)
    expect io.swap("spare", path)
  })
}

const much_included: List<(Text, Text)> = [
  (
    "main.story",
    "@include ch/all.story\n@include link\n@include ./link\n@include ch/bo.story\n@include ch/BO.story",
  ),
  ("ch/all.story", "@author Cy\nBegin.\n@include ./"),
  ("ch/ann.story", "@author Ann\nYou land."),
  ("ch/bo.story", "@author Bo\nThe bell rings."),
  ("song", "@author Di\nLa la."),
]

test "files that are saved at any point in a run change nothing, or else one is named"
    with scenarios {
  names = much_included.map(file => file.0) + ["link"]
  (first, second) = (each(names), each(names))
  operation = each(1..=120)

  // Their sizes don't tell them apart, and as on a Mac, each name has several spellings.
  with_files(much_included.map(((name, source)) => (name, source.pad_end(100))), () => {
    main_host().edit_disk(disk => { disk.ignores_case = true })
    make_link("link", "song")
    usual = run_command("main.story")
    expect usual.exit_code == 0

    (result, saves) = sim.pause_at_file_operation(
      operation,
      1m,
      () => run_command("main.story"),
      _ => {
        save_unchanged(first)
        if second != first { save_unchanged(second) }
      },
    )

    if operation == 120 { expect saves is none }  // So no operation was left out.
    refusals = [first, second].map(name => {
      refusal(2, "{name} changed while the story was being read. Try again")
    })

    if not refusals.has(CommandResult { ..result, stderr: result.stderr.replace("BO", "bo") }) {
      expect result == usual
    }
  })
}
