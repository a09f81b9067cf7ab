// Runs the real main on a simulated machine. The tests here are of its basic answers, its exit
// codes and its limit. The others are in command/, a file for each subject, and use these helpers.
import file_details
import system { any_path }
import server/scenarios { CommandResult, main_host, run_command, start_command }
import ./drafts { Draft }
import ./printout { Pages }

pub fn with_files(files: [(Text, Text)], scene: fn()) {
  scenarios.run(main, autostart: false, files: files.map(x => (x.0, x.1.bytes)), scene)
}

pub fn with_story(source: Str, scene: fn()) { with_files([("main.story", source)], scene) }

pub fn with_draft(invented: Draft, scene: fn()) {
  with_files(invented.sources.map((name, source) => (name, source)), scene)
}

pub fn make_link(name: Str, target: Str) {
  main_host().run_function(() => file_details.make_symlink(any_path(target), any_path(name)))
}

pub fn refusal(exit_code: Int, message: Str) -> CommandResult {
  CommandResult { exit_code, stderr: "binder: {message}\n" }
}

// Expects the command to succeed and print just this booklet. Returns the report.
pub fn expect_booklet(command: Str, expected: Str) -> ignorable Text {
  result = run_command(command)
  expect result.exit_code == 0 and result.stdout == expected
  result.stderr
}

// Expects --check to find something in main.story, and to print just this report.
pub fn expect_failed_check(expected: Str) {
  expect run_command("main.story --check") == CommandResult { exit_code: 1, stdout: expected }
}

test "a story is bound" with scenarios {
  with_story(
    "@title Night\nA door.\n* Knock\n  Nothing.\n* Leave\n@rejoin\nYou go home.\n@end",
    () => {
      result = run_command("main.story")
      expect result.exit_code == 0
      expect result.stdout.words().list().join(" ")
        == "Night - 1 - A door. Knock. Turn to 2. Leave. Turn to 3. - 2 - Nothing. Turn to 3. "
          + "- 3 - You go home. THE END"
    },
  )
}

test "a choice is wrapped, and gets a full stop only if it needs one" with scenarios {
  source = """
    The light on Gannet Rock has been out since dusk, and the mail boat is due at midnight, so you row across.
    * Shout!
        Something answers.
        * Run?
        * Stand still
        @rejoin
        It was only a gull.
    * Tie up the boat, shoulder your pack and climb the long wet stair to the door
    @rejoin
    The door is open.
    @end
    """
  expected = """
                                     - 1 -

    The light on Gannet Rock has been out since dusk, and the mail boat is
    due at midnight, so you row across.

        Shout! Turn to 2.
        Tie up the boat, shoulder your pack and climb the long wet stair
          to the door. Turn to 3.

                                     - 2 -

    Something answers.

        Run? Turn to 4.
        Stand still. Turn to 4.

                                     - 3 -

    The door is open.

                                    THE END

                                     - 4 -

    It was only a gull.

        Turn to 3.

    """
  with_story(source, () => {
    report = expect_booklet("main.story", expected)
    expect report.contains("Loose ends: none")
  })
}

test "a story with a mistake gets no booklet" with scenarios {
  with_story("a\n@end it", () => {
    expect run_command("main.story") == refusal(1, "main.story:2: expected nothing after @end")
  })
}

test "a story that would include itself gets no booklet" with scenarios {
  sources: List<(Text, Text)> = [
    ("main.story", "A door.\n@include bo/part.story\n@end\n"),
    ("bo/part.story", "It opens.\n@include ../main.story\n"),
  ]
  with_files(sources, () => {
    expect run_command("main.story")
      == refusal(1, "bo/part.story:2: ../main.story would include itself")
  })
}

test "a wrong command line or a missing file exits with 2" with scenarios {
  with_story("@end", () => {
    expect run_command("lost.story") == refusal(2, "lost.story: no such file or folder")
    expect run_command("main.story --limit 0").exit_code == 2
    expect run_command("--help").stdout.contains("usage")
  })
}

test "a reader that goes away ends the tool with 141" with scenarios {
  with_story("@end", () => {
    process = start_command("main.story")
    process.close_output()
    expect process.wait_for_exit(1m) == 141
  })
}

test "a story over the limit gets no booklet, and is told which facts to blame" with scenarios {
  with_story(
    "# Top\n[if not c] @set c\n[if a and b and c] Both.\n* A\n  @set a\n* B\n  @set b\n@rejoin\n-> top",
    () => {
      expect run_command("main.story --limit 5").exit_code == 0
      expect run_command("main.story --limit 4") == refusal(
        1,
        "the story has more combinations than --limit 4 allows. "
          + "The busiest place is main.story:5, where they differ in b",
      )
    },
  )
}

test "the title is the main file's, and --limit covers repeated includes" with scenarios {
  source = "@title Night\n" + "@include song\n".repeat(3)
  with_files([("main.story", source), ("song", "@title Song\nla")], () => {
    expect Pages(run_command("main.story --limit 2").stdout).rows
      == ["Night", "- 1 -", "la", "la", "la", "(This thread is unfinished.)"]
    expect run_command("main.story --limit 1")
      == refusal(1, "main.story:4: files are included again more often than --limit 1 allows")
  })
}

const lighthouse: Str = embed "../example/lighthouse.story"
const cellar: Str = embed "../example/chapters/cellar.story"
const lamp: Str = embed "../example/chapters/lamp.story"

test "the example, by three writers in three files, passes its check" with scenarios {
  sources: List<(Text, Text)> = [
    ("book/lighthouse.story", lighthouse),
    ("book/chapters/cellar.story", cellar),
    ("book/chapters/lamp.story", lamp),
  ]
  with_files(sources, () => {
    result = run_command("book/lighthouse.story --check")
    expect result.exit_code == 0 and result.stdout.starts_with("11 passages")
    expect result.stdout.words().list().join(" ").ends_with("Ann 74 74 Bo 51 51 Cy 54 54")
  })
}

test "a doubled slash doesn't move the story to the root in messages" with scenarios {
  with_story("@end it", () => {
    expect run_command(".//main.story") == refusal(1, "main.story:1: expected nothing after @end")
  })
}

const readme: Str = embed "../README.md"

test "the first story in README.md runs as shown" with scenarios {
  [_, source, _, commands, _, shown_booklet, _, shown_report, ..] =
    readme.split_text("```\n").list() else panic("README.md doesn't begin with four blocks")
  expect commands.ends_with("binder cellar.story > booklet.txt\n")
  with_files([("cellar.story", source)], () => {
    expect run_command("cellar.story")
      == CommandResult { stdout: shown_booklet, stderr: shown_report }
  })
}
