// A turn-to number that a writer typed is a loose end.
import server/scenarios { run_command }
import ../main { expect_failed_check, with_story }
import ../printout

test "a turn-to number that a writer typed fails the check" with scenarios {
  with_story("A door.\n* Knock\n  It opens. Turn to 99.\n  @end", () => {
    result = run_command("main.story --check")
    expect result.exit_code == 1
    expect printout.section(result.stdout, "Loose ends")
      == [`main.story:3: "turn to 99" is typed by hand, and could lead anywhere. Use -> instead`]
  })
}

test "a first choice's typed turn is reported, and its jump finds a chapter in capitals"
    with scenarios {
  source = """
    @author Ann
    A gate.
    * Give up and turn to 40 -> THE  CAFÉ
    * Knock -> the café
    # The Café
    Tea.
    @end
    """
  expected = """
    2 passages, from 3 combinations of place and facts

    Loose ends:
      main.story:3: "turn to 40" is typed by hand, and could lead anywhere. Use -> instead

    Unreachable writing: none

    Words by  Written  In the booklet
    Ann            10              10

    """
  with_story(source, () => expect_failed_check(expected))
}

test "a typed turn with invisible characters fails the check, and is printed with them"
    with scenarios {
  source = "@author Ann\nTurn to \u{200b}99.\n\nOr tu\u{ad}rn to\u{2060} 1\u{200e}2.\n* Turn \u{200b} to 7\n    @end\n"
  expected = """
    2 passages, from 2 combinations of place and facts

    Loose ends:
      main.story:2: "turn to 99" is typed by hand, and could lead anywhere. Use -> instead
      main.story:4: "turn to 12" is typed by hand, and could lead anywhere. Use -> instead
      main.story:5: "turn to 7" is typed by hand, and could lead anywhere. Use -> instead

    Unreachable writing: none

    Words by  Written  In the booklet
    Ann            10              10

    """
  with_story(source, () => {
    expect_failed_check(expected)
    expect run_command("main.story").stdout.contains(
      "Turn to \u{200b}99.\n\nOr tu\u{ad}rn to\u{2060} 1\u{200e}2.\n\n    Turn \u{200b} to 7."
    )
  })
}
