// Comments in and around paragraphs.
import server/scenarios { run_command }
import ../main { expect_booklet, refusal, with_files, with_story }

const lamp_or_not = "A lamp.\n* Take it\n    @set lamp\n* Leave it\n@rejoin\n"

test "a condition that would run on past a comment is a mistake, in any file" with scenarios {
  message = "a condition runs on past a comment. Add a blank line, or move the comment"
  (rest, place) = each(
    ("[if lamp] You see stairs.\n// Everyone reads this:\nThe door slams.\n@end\n", "main.story:8"),
    ("@include bo.story\n@end\n", "bo.story:6"),
  )
  included = "[if lamp] You see stairs.\n[else] It is dark,\nand cold.\n"
    + "// Ask Ann.\n    // And Cy.\nThe door slams.\n"
  with_files([("main.story", lamp_or_not + rest), ("bo.story", included)], () => {
    expect run_command("main.story") == refusal(1, "{place}: {message}")
  })
}

test "other comments may come in and around paragraphs" with scenarios {
  source = """
    The hall is long
    // Too long?
    and bare.

    [if lamp] You see stairs.
    // No lamp:
    [else] It is dark.
    // Everyone reads this:

    The door slams.

    [if lamp] The flame shakes.

    // And this:
    You wait.
    @end
    """
  expected = """
                                     - 1 -

    A lamp.

        Take it. Turn to 2.
        Leave it. Turn to 3.

                                     - 2 -

    The hall is long and bare.

    You see stairs.

    The door slams.

    The flame shakes.

    You wait.

                                    THE END

                                     - 3 -

    The hall is long and bare.

    It is dark.

    The door slams.

    You wait.

                                    THE END

    """
  with_story(lamp_or_not + source, () => {
    report = expect_booklet("main.story", expected)
    expect report.contains("Loose ends: none")
  })
}
