// A mark that's written where it does nothing, and so is printed, is a loose end.
import random
import unicode
import server/scenarios { CommandResult, run_command }
import ../main { expect_failed_check, with_files, with_story }
import ../marks_model
import ../printout

test "a jump in the middle of a line fails the check" with scenarios {
  source = """
    @author Ann
    A door.
    * Run
      You run. -> Cellar
    * Walk -> Cellar
    @rejoin
    Home.
    @end
    # Cellar
    Dark.
    @end
    """
  expected = """
    4 passages, from 4 combinations of place and facts

    Loose ends:
      main.story:4: "->" is printed as text. If that's meant, begin the words with \\

    Unreachable writing: none

    Words by  Written  In the booklet
    Ann             9               9

    """
  with_story(source, () => expect_failed_check(expected))
}

test "each shown line's leftmost misplaced mark is listed, after its other loose ends"
    with scenarios {
  source = """
    @author Ann
    A lamp.
    *Kick it
    * Take it
      @set lamp
    * Leave it
    @rejoin
    [if lamp] // ask Bo
    The stairs
    go down.@END -> Cellar

    Be brave, or turn to 9. [Else] wait.
    * Go [if lamp] -> Cellar
    * Stay
      @end
    # Cellar
    Dark.
    @end
    # Attic
    Dust. @end
    """
  expected = """
    5 passages, from 5 combinations of place and facts

    Loose ends:
      main.story:3: "*" is printed as text. If that's meant, begin the words with \\
      main.story:8: "//" is printed as text. If that's meant, begin the words with \\
      main.story:10: "@end" is printed as text. If that's meant, begin the words with \\
      main.story:12: "turn to 9" is typed by hand, and could lead anywhere. Use -> instead
      main.story:12: "[else" is printed as text. If that's meant, begin the words with \\
      main.story:13: "[if" is printed as text. If that's meant, begin the words with \\

    Unreachable writing:
      main.story:20: 2 words by Ann

    Words by  Written  In the booklet
    Ann            30              28

    """
  with_story(source, () => expect_failed_check(expected))
}

test "fair prose passes the check, with a backslash if it needs one" with scenarios {
  source = """
    @author Ann
    @set lamp
    *Never* trust an [iffy] note from ann@end, or an @ending and//or 2 * 3.
    \\The sign says EXIT -> left.

    [if lamp] \\It adds: [if lost] shout // twice.
    * \\Write @end on the wall -> Out
    # Out
    \\* * *
    @end
    """
  expected = """
    2 passages, from 2 combinations of place and facts

    Loose ends: none

    Unreachable writing: none

    Words by  Written  In the booklet
    Ann            29              29

    """
  with_story(source, () => {
    expect run_command("main.story --check") == CommandResult { stdout: expected }
  })
}

// An included file. Random words go in place of each ^, which is a name or is shown to a reader,
// and each ~, which is neither.
const every_kind_of_line = """
  ^
  // You run. -> Cellar
  ^
  ^
  @author ^
  @title ~
  [if x] ^
  ^
  [else] ~
  [if not x] ~
  ~
  [else if x] ^
  * ^
    ^
    ^
  * [if not x] ~
    @author ^
    ~
  * [if x] ^ -> Out* @end
  * ^ -> Out* @end
  @rejoin
  # Out* @end
  @end
  ~
  @author ^
  """

test "a line is listed just when a misplaced mark on it is shown, or is in a name" with scenarios {
  var rng = random.new(each(0..500)), rows = List<Text>(), expected = List<Text>()
  for at, row in every_kind_of_line.lines() {
    words = marks_model.random_words(row.replace("~", "^").cut('^').0, edit rng)
    rows.push(row.replace("^", words).replace("~", words))
    if row.has('^') and marks_model.expected_mark(words) is some(mark) {
      expected.push(
        "part:{at + 1}: \"{mark}\" is printed as text. If that's meant, begin the words with \\"
      )
    }
  }

  source = "@set x\n[if not x] @include part\n@include part\n@include part\n@end"
  with_files([("main.story", source), ("part", rows.join("\n"))], () => {
    expect printout.section(run_command("main.story").stderr, "Loose ends") == expected
  })
}

test "a note in the title or an author's name fails the check" with scenarios {
  sources: List<(Text, Text)> = [
    (
      "main.story",
      "@title The Rock // working title\n@author Ann\nYou row out.\n@author Ann // second draft\nYou land.\n@include part.story\n@end\n",
    ),
    (
      "part.story",
      "@title My part // not printed\n@author Bo\nGulls cry.\n# Attic\n@author Cy @END // ask\nDust.\n@end\n",
    ),
  ]
  expected = """
    1 passage, from 1 combination of place and facts

    Loose ends:
      main.story:1: "//" is printed as text. If that's meant, begin the words with \\
      main.story:4: "//" is printed as text. If that's meant, begin the words with \\
      part.story:5: "@end" is printed as text. If that's meant, begin the words with \\

    Unreachable writing:
      part.story:6: 1 word by Cy @END // ask

    Words by             Written  In the booklet
    Ann                        3               3
    Ann // second draft        2               2
    Bo                         2               2
    Cy @END // ask             1               0

    """
  with_files(sources, () => {
    expect_failed_check(expected)
    expect run_command("main.story").stdout.trim().starts_with("The Rock // working title\n")
  })
}

test "a backslash before a title or a name clears its marks, and is dropped" with scenarios {
  expected = """
                                  Sink // Swim

                                     - 1 -

    You row out.

    You land.

                                    THE END

    """
  with_story(
    "@title \\Sink // Swim\n@author Ann\nYou row out.\n@author \\Ann\nYou land.\n@end\n",
    () => {
      result = run_command("main.story")
      expect result.exit_code == 0 and result.stdout == expected
      expect result.stderr.ends_with(
        "Loose ends: none\n\nUnreachable writing: none\n\n"
          + "Words by  Written  In the booklet\nAnn             5               5\n"
      )
    },
  )
}

test "any title or name is printed as written, and listed just if it has a misplaced mark"
    with scenarios {
  // Unlike a paragraph, these may begin with what would be a real mark.
  var rng = random.new(each(0..50))
  words = each("", "\\", "* ", "# ", "@ann ", "@end ", "-> ", "[if a] ")
    + marks_model.random_words("@title ", edit rng)
  printed = unicode.trim(words.trim_prefix("\\")).words().list().join(" ")
  var expected = List<Text>()
  if marks_model.expected_mark(words) is some(mark) {
    expected = [1, 2].map(line => {
      "main.story:{line}: \"{mark}\" is printed as text. If that's meant, begin the words with \\"
    })
  }

  with_story("@title {words}\n@author {words}\nHi.\n@end", () => {
    result = run_command("main.story")
    expect result.exit_code == 0 and result.stdout.lines()[0].trim() == printed
    expect result.stderr.contains("In the booklet\n{printed}  ")
    expect printout.section(result.stderr, "Loose ends") == expected
  })
}
