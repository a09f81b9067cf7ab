// What --compact prints. every_route.tests tries it on random stories too.
import server/scenarios { CommandResult, run_command }
import ../main { expect_booklet, with_files, with_story }

// Expects the compact booklet, and that --check prints just the report that came with it.
fn expect_compact(expected: Str) {
  report = expect_booklet("main.story --compact", expected)
  expect report.lines()[1].starts_with("Compact: ")
  expect run_command("main.story --compact --check").stdout == report
}

const pets = """
  @author Ann
  A cat.
  * Feed it
    @set cat
  * Pass
  @rejoin
  A dog.
  * Pat it
    @set dog
  * Pass
  @rejoin
  Years go by.

  You come home.

  [if cat] The cat is waiting.
  [if dog] The dog is waiting.

  You shut the door.
  @end
  """

test "--compact prints versions with the same words under one heading" with scenarios {
  source = """
    @title The Cellar
    A lamp hangs here.
    * Take it
      @set lamp
    * Leave it
    @rejoin
    Stairs lead down.

    They are wet.
    * Go down
      [if lamp] You find the keeper.
      [else] You find cold water.
      @end
    * Go home
      You sleep.
      @end
    """
  expected = """
                                   The Cellar

    Begin at 1. Where a heading has several numbers, keep in mind the one
    that you turned to, and follow the arrow from it.

                                     - 1 -

    A lamp hangs here.

        Take it. Turn to 2.
        Leave it. Turn to 3.

                                   - 2 to 3 -

    Stairs lead down.

    They are wet.

        Go down. Turn from your number:
          2 -> 4   3 -> 6
        Go home. Turn to 5.

                                     - 4 -

    You find the keeper.

                                    THE END

                                     - 5 -

    You sleep.

                                    THE END

                                     - 6 -

    You find cold water.

                                    THE END

    """
  with_story(source, () => expect_compact(expected))
}

test "--compact cuts around the paragraphs that recall facts" with scenarios {
  expected = """
    Begin at 1. Where a heading has several numbers, keep in mind the one
    that you turned to, and follow the arrow from it.

                                     - 1 -

    A cat.

        Feed it. Turn to 2.
        Pass. Turn to 3.

                                   - 2 to 3 -

    A dog.

        Pat it. Turn from your number:
           2 ->  4    3 ->  6
        Pass. Turn from your number:
           2 ->  5    3 ->  7

                                   - 4 to 7 -

    Years go by.

    You come home.

        Turn from your number:
           4 ->  8    5 ->  9    6 -> 10    7 -> 11

                                   - 8 to 9 -

    The cat is waiting.

        Turn from your number:
           8 -> 10    9 -> 11

                                     - 10 -

    The dog is waiting.

        Turn to 11.

                                     - 11 -

    You shut the door.

                                    THE END

    """
  with_story(pets, () => expect_compact(expected))
}

test "--compact cuts off choices that aren't always the same" with scenarios {
  source = """
    # Hall
    The keeper waits.
    * [if not boat] Ask about the boat
      @set boat
      It sank.
      -> Hall
    * [if not lamp] Ask about the lamp
      @set lamp
      It broke.
      -> Hall
    * Leave
      @end
    """
  expected = """
    Begin at 1. Where a heading has several numbers, keep in mind the one
    that you turned to, and follow the arrow from it.

                                   - 1 to 4 -

    The keeper waits.

        Turn from your number:
           1 ->  5    2 -> 11    3 -> 12    4 -> 13

                                     - 5 -

        Ask about the boat. Turn to 6.
        Ask about the lamp. Turn to 8.
        Leave. Turn to 10.

                                   - 6 to 7 -

    It sank.

        Turn from your number:
           6 ->  2    7 ->  4

                                   - 8 to 9 -

    It broke.

        Turn from your number:
           8 ->  3    9 ->  4

                                     - 10 -

                                    THE END

                                     - 11 -

        Ask about the lamp. Turn to 9.
        Leave. Turn to 10.

                                     - 12 -

        Ask about the boat. Turn to 7.
        Leave. Turn to 10.

                                     - 13 -

        Leave. Turn to 10.

    """
  with_story(source, () => expect_compact(expected))
}

test "--compact prints an included paragraph once, and the same words elsewhere again"
    with scenarios {
  source = """
    A fork.

    \\* * *

    Dawn comes.
    * Go left
      A mill.

      \\* * *

      @include bo/song.story
      @end
    * Go right
      A ford.

      @include bo/song.story
    """
  expected = """
    Begin at 1. Where a heading has several numbers, keep in mind the one
    that you turned to, and follow the arrow from it.

                                     - 1 -

    A fork.

    * * *

    Dawn comes.

        Go left. Turn to 2.
        Go right. Turn to 3.

                                     - 2 -

    A mill.

    * * *

        Turn to 4.

                                     - 3 -

    A ford.

        Turn to 5.

                                   - 4 to 5 -

    La la la.

    The song ends.

        Turn from your number:
          4 -> 6   5 -> 7

                                     - 6 -

                                    THE END

                                     - 7 -

                          (This thread is unfinished.)

    """
  song = "La la la.\n\nThe song ends.\n"
  with_files([("main.story", source), ("bo/song.story", song)], () => expect_compact(expected))
}

test "--compact wraps a long choice, and a long run of arrows" with scenarios {
  source = """
    A bell.
    * Ring
      @set bell
    * Pass
    @rejoin
    A coin.
    * Take
      @set coin
    * Pass
    @rejoin
    A well.
    * Drink
      @set well
    * Pass
    @rejoin
    A gate.
    * Walk up to the gate and tell the porter all that you did today
      [if bell and coin and well] He bows.
      [else if bell and coin] He nods.
      [else if bell and well] He winks.
      [else if bell] He sighs.
      [else if coin and well] He laughs.
      [else if coin] He begs.
      [else] He sleeps.
      @end
    """
  expected = """
    Begin at 1. Where a heading has several numbers, keep in mind the one
    that you turned to, and follow the arrow from it.

                                     - 1 -

    A bell.

        Ring. Turn to 2.
        Pass. Turn to 3.

                                   - 2 to 3 -

    A coin.

        Take. Turn from your number:
           2 ->  4    3 ->  6
        Pass. Turn from your number:
           2 ->  5    3 ->  7

                                   - 4 to 7 -

    A well.

        Drink. Turn from your number:
           4 ->  8    5 -> 10    6 -> 12    7 -> 14
        Pass. Turn from your number:
           4 ->  9    5 -> 11    6 -> 13    7 -> 14

                                  - 8 to 14 -

    A gate.

        Walk up to the gate and tell the porter all that you did today.
          Turn from your number:
           8 -> 15    9 -> 16   10 -> 17   11 -> 18   12 -> 19   13 -> 20
          14 -> 21

                                     - 15 -

    He bows.

                                    THE END

                                     - 16 -

    He nods.

                                    THE END

                                     - 17 -

    He winks.

                                    THE END

                                     - 18 -

    He sighs.

                                    THE END

                                     - 19 -

    He laughs.

                                    THE END

                                     - 20 -

    He begs.

                                    THE END

                                     - 21 -

    He sleeps.

                                    THE END

    """
  with_story(source, () => expect_compact(expected))
}

test "the report compares the two booklets, and cuts don't count toward the limit" with scenarios {
  expected = """
    7 passages, from 7 combinations of place and facts
    Compact: 11 passages under 6 headings, in 46 lines instead of 68

    Loose ends: none

    Unreachable writing: none

    Words by  Written  In the booklet
    Ann            28              28

    """
  with_story(pets, () => {
    expect run_command("main.story --compact --check --limit 7")
      == CommandResult { stdout: expected }

    refused = run_command("main.story --compact --limit 6")
    expect refused.exit_code == 1
      and refused.stdout == ""
      and refused.stderr.contains("combinations")
    expect refused == run_command("main.story --limit 6")
  })
}

test "--compact leaves the findings and the exit code as they are" with scenarios {
  expected = """
    1 passage, from 1 combination of place and facts
    Compact: 1 passage under 1 heading, in 5 lines instead of 5

    Loose ends:
      main.story:2: the thread stops here, with no ->, @end or @rejoin
      main.story:2: "->" is printed as text. If that's meant, begin the words with \\

    Unreachable writing:
      main.story:4: 1 word by Ann

    Words by  Written  In the booklet
    Ann             4               3

    """
  with_story("@author Ann\nA door. -> Attic\n# Attic\nDust.\n@end\n", () => {
    expect run_command("main.story --compact --check")
      == CommandResult { exit_code: 1, stdout: expected }
  })
}
