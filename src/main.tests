// These tests run the real main on a simulated machine.
import server/scenarios { CommandResult, run_command, start_command }

fn with_story(source: Str, scene: fn()) {
  scenarios.run(main, autostart: false, files: [("main.story", source)], scene)
}

fn refusal(exit_code: Int, message: Str) -> CommandResult {
  CommandResult { exit_code, stderr: "binder: {message}\n" }
}

test "a story is bound" with scenarios {
  with_story(
    "@title Night\nA door.\n* Knock\n  Nothing.\n* Leave\n@rejoin\nYou go home.\n@end",
    () => {
      result = run_command("main.story")
      expect result.exit_code == 0
      expect result.stdout.words().list().join(" ")
        == "Night - 1 - A door. Knock. Turn to 2. Leave. Turn to 3. - 2 - Nothing. Turn to 3. "
          + "- 3 - You go home. THE END"
    },
  )
}

test "a story with a mistake gets no booklet" with scenarios {
  with_story("a\n@end it", () => {
    expect run_command("main.story") == refusal(1, "main.story:2: expected nothing after @end")
  })
}

test "a wrong command line or a missing file exits with 2" with scenarios {
  with_story("@end", () => {
    expect run_command("lost.story") == refusal(2, "lost.story: no such file or folder")
    expect run_command("main.story --limit 0").exit_code == 2
    expect run_command("--help").stdout.contains("usage")
  })
}

test "a reader that goes away ends the tool with 141" with scenarios {
  with_story("@end", () => {
    process = start_command("main.story")
    process.close_output()
    expect process.wait_for_exit(1m) == 141
  })
}

test "a story over the limit gets no booklet, and is told which facts to blame" with scenarios {
  with_story(
    "# Top\n[if not c] @set c\n[if a and b and c] Both.\n* A\n  @set a\n* B\n  @set b\n@rejoin\n-> top",
    () => {
      expect run_command("main.story --limit 5").exit_code == 0
      expect run_command("main.story --limit 4") == refusal(
        1,
        "the story has more combinations than --limit 4 allows. "
          + "The busiest place is main.story:5, where they differ in b",
      )
    },
  )
}
