// What the report says about threads, facts and unreachable writing.
import server/scenarios { run_command }
import ../main { expect_failed_check, with_files, with_story }
import ../printout

const draft = """
  @author Ann
  A fork.
  * Left
    @set lamp
    It stops.
  * Right -> Attic
  * Down
    * [if lmap] Look
  * Spin -> Spin
  * Wait -> Wait
  # Spin
  -> Spin
  # Wait
  Time passes.
  -> Wait
  @author Bo
  Nobody reads
  this.
  """

const draft_report = """
  4 passages, from 7 combinations of place and facts

  Loose ends:
    main.story:4: the fact "lamp" is set, but never tested
    main.story:5: the thread stops here, with no ->, @end or @rejoin
      after: Left
    main.story:6: there's no chapter called "Attic"
      after: Right
    main.story:8: none of these choices is open
      after: Down
    main.story:8: the fact "lmap" is tested, but never set
    main.story:12: the jumps go round for ever, with nothing to read
      after: Spin
    main.story:14: the reader goes round for ever, with no way to an ending
      after: Wait

  Unreachable writing:
    main.story:8: 1 word by Ann
    main.story:17-18: 3 words by Bo

  Words by  Written  In the booklet
  Ann            12              11
  Bo              3               0

  """

test "a draft is bound, and its loose ends and unreachable writing are reported" with scenarios {
  with_story(draft, () => {
    result = run_command("main.story")
    expect result.exit_code == 0 and result.stdout.contains("(This thread is unfinished.)")
    expect result.stderr == draft_report
    expect_failed_check(draft_report)
  })
}

test "a loose end alone fails the check, and so does unreachable writing" with scenarios {
  with_story(each("a", "a\n@end\nb"), () => {
    expect run_command("main.story --check").exit_code == 1
  })
}

test "a misspelled @unset fails the check" with scenarios {
  with_story("@set lamp\n@unset lmap\n[if lamp] Still lit.\n@end", () => {
    result = run_command("main.story --check")
    expect result.exit_code == 1
    expect printout.section(result.stdout, "Loose ends")
      == [`main.story:2: the fact "lmap" is unset, but never set or tested`]
  })
}

test "a @set below a jump fails the check" with scenarios {
  source = """
    @author Ann
    A lamp.
    * Take it
      -> Cellar
      @set lamp
    * Buy it
      @set lamp
      -> Cellar
    # Cellar
    [if lamp] Light.
    [else] Dark.
    @end
    """
  expected = """
    3 passages, from 3 combinations of place and facts

    Loose ends:
      main.story:5: no reader carries out this @set

    Unreachable writing: none

    Words by  Written  In the booklet
    Ann             8               8

    """
  with_story(source, () => expect_failed_check(expected))
}

test "a @set or @unset is listed only if no copy of it is carried out" with scenarios {
  source = """
    @author Ann
    A pool.
    * Swim
      @include soak.story
    * Leave
      @end
      @include soak.story
    @rejoin
    [if wet] You drip.
    [else] @unset wet
    @set wet
    @end
    # Attic
    Dust.
    @set dusty
    @end
    """
  expected = """
    3 passages, from 3 combinations of place and facts

    Loose ends:
      main.story:10: no reader carries out this @unset
      main.story:15: the fact "dusty" is set, but never tested
      main.story:15: no reader carries out this @set

    Unreachable writing:
      main.story:14: 1 word by Ann

    Words by  Written  In the booklet
    Ann             7               6

    """
  with_files(
    [("main.story", source), ("soak.story", "@set wet\n")],
    () => expect_failed_check(expected),
  )
}

test "a closed choice and the writing under it are one unreachable run" with scenarios {
  source = """
    @author Ann
    A fork.
    @unset wet
    * Spin -> Spin
    * Wait -> Wait
    * Go down
        * [if lamp] Look about
            You see
            old nets.
    # Spin
    -> Spin
    # Wait
    Time passes.
    -> Wait
    """
  expected = """
    3 passages, from 5 combinations of place and facts

    Loose ends:
      main.story:3: the fact "wet" is unset, but never set or tested
      main.story:7: none of these choices is open
        after: Go down
      main.story:7: the fact "lamp" is tested, but never set
      main.story:11: the jumps go round for ever, with nothing to read
        after: Spin
      main.story:13: the reader goes round for ever, with no way to an ending
        after: Wait

    Unreachable writing:
      main.story:7-9: 6 words by Ann

    Words by  Written  In the booklet
    Ann            14               8

    """
  with_story(source, () => expect_failed_check(expected))
}

test "a loose thread comes with just the last eight choices" with scenarios {
  source = """
    @author Ann
    * One
    @rejoin
    * Two
    @rejoin
    * Three
    @rejoin
    * Four
    @rejoin
    * Five
    @rejoin
    * Six
    @rejoin
    * Seven
    @rejoin
    * Eight
    @rejoin
    * Nine
    @rejoin
    * Ten
    @rejoin
    The top.
    """
  expected = """
    11 passages, from 11 combinations of place and facts

    Loose ends:
      main.story:22: the thread stops here, with no ->, @end or @rejoin
        after: ... > Three > Four > Five > Six > Seven > Eight > Nine > Ten

    Unreachable writing: none

    Words by  Written  In the booklet
    Ann            12              12

    """
  with_story(source, () => expect_failed_check(expected))
}
