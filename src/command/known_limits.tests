// What Binder does at the known limits that README.md lists.
import server/scenarios { CommandResult, run_command }
import ../main { expect_booklet, with_files, with_story }

test "near misses of marks and typed turns aren't reported" with scenarios {
  source = """
    @author Ann
    You run. -\u{200b}> Cellar

    [elif lamp] Turn to **99**.
    * Down → Cellar
    * Up –> Lamp
    @rejoin
    @end
    """
  expected = """
    2 passages, from 3 combinations of place and facts

    Loose ends: none

    Unreachable writing: none

    Words by  Written  In the booklet
    Ann            12              12

    """
  with_story(source, () => {
    expect run_command("main.story --check") == CommandResult { stdout: expected }
  })
}

test "names with different apostrophes are different authors" with scenarios {
  sources: List<(Text, Text)> = [
    (
      "main.story",
      "@author O'Neil\nA well-lit hall—no -- yes ... 9\n* Go on\n    @author O’Neil\n    It is cold.\n    @include song.story\n* Go back\n@rejoin\n@author o'NEIL\nYou sleep.\n@end\n",
    ),
    ("song.story", "La la.\n"),
  ]
  expected = """
    3 passages, from 4 combinations of place and facts

    Loose ends: none

    Unreachable writing: none

    Words by    Written  In the booklet
    O'Neil           12              12
    O’Neil            3               3
    (unsigned)        2               2

    """
  with_files(sources, () => {
    expect run_command("main.story --check") == CommandResult { stdout: expected }
  })
}

test "the main file's chapter is first, a choice's -> always jumps, and an empty file is silent"
    with scenarios {
  sources: List<(Text, Text)> = [
    ("main.story", "@include ch/\n# Drowned\nYou drown.\n* \\Follow the sign -> Shore\n"),
    ("ch/01.story", "# Shore\nYou land.\n@end\n"),
    ("ch/02.story", ""),
  ]
  expected = """
                                     - 1 -

    You drown.

        Follow the sign. Turn to 2.

                                     - 2 -

    You land.

                                    THE END

    """
  with_files(sources, () => {
    report = expect_booklet("main.story", expected)
    expect report.contains("Loose ends: none")
  })
}
