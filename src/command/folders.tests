// Including a folder of chapters.
import random
import server/scenarios { run_command, write_file }
import ../main { expect_booklet, expect_failed_check, refusal, with_files }
import ../random_stories { random_story }

test "a folder's .story files are included, and its other files and subfolders aren't"
    with scenarios {
  sources: List<(Text, Text)> = [
    ("main.story", "@title The Rock\n@include chapters/\n"),
    (
      "chapters/02.story",
      """
        @author Bo
        # Cellar
        The steps are wet.

        [if lamp] You find the keeper.
        [else] You find nothing.
        @end

        """,
    ),
    (
      "chapters/01.story",
      """
        @author Ann
        # Door
        A lamp hangs by the door.
        * Take it
            @set lamp
        * Leave it
        @rejoin
        -> Cellar

        """,
    ),
    ("chapters/notes.txt", "@nonsense\n"),
    ("chapters/02.story.bak", "# Cellar\nAn old draft.\n@end\n"),
    ("chapters/03.STORY", "Not this one.\n"),
    ("chapters/old.story/01.story", "# Door\nAn older draft.\n@end\n"),
  ]
  expected = """
                                    The Rock

                                     - 1 -

    A lamp hangs by the door.

        Take it. Turn to 2.
        Leave it. Turn to 3.

                                     - 2 -

    The steps are wet.

    You find the keeper.

                                    THE END

                                     - 3 -

    The steps are wet.

    You find nothing.

                                    THE END

    """
  with_files(sources, () => expect_booklet("main.story", expected))
}

test "a folder's files go in order of their names, by Unicode number" with scenarios {
  sources: List<(Text, Text)> = [
    ("main.story", "First.\n\n@include verses/\n\nLast.\n@end\n"),
    ("verses/ann.story", "Ann.\n"),
    ("verses/2.story", "Two.\n"),
    ("verses/émile.story", "Emile.\n"),
    ("verses/Zoe.story", "Zoe.\n"),
    ("verses/10.story", "Ten.\n"),
    ("verses/ann lee.story", "Ann Lee.\n"),
  ]
  expected = """
                                     - 1 -

    First.

    Ten.

    Two.

    Zoe.

    Ann Lee.

    Ann.

    Emile.

    Last.

                                    THE END

    """
  with_files(sources, () => expect_booklet("main.story", expected))
}

test "a condition is tested once for all of a folder's files" with scenarios {
  sources: List<(Text, Text)> = [
    (
      "main.story",
      """
        Night falls.
        * Sleep
            @set asleep
        * Keep watch
        @rejoin
        The hours pass.

        [if asleep] @include dreams/
        [else] Nothing stirs.

        Dawn comes.
        @end

        """,
    ),
    ("dreams/b.story", "The bell rings on as you wake.\n"),
    ("dreams/a.story", "You dream of a bell.\n@unset asleep\n"),
  ]
  expected = """
    Begin at 1. Where a heading has several numbers, keep in mind the one
    that you turned to, and follow the arrow from it.

                                     - 1 -

    Night falls.

        Sleep. Turn to 2.
        Keep watch. Turn to 3.

                                   - 2 to 3 -

    The hours pass.

        Turn from your number:
          2 -> 4   3 -> 5

                                     - 4 -

    You dream of a bell.

    The bell rings on as you wake.

        Turn to 6.

                                     - 5 -

    Nothing stirs.

        Turn to 6.

                                     - 6 -

    Dawn comes.

                                    THE END

    """
  with_files(sources, () => expect_booklet("main.story --compact", expected))
}

test "a folder is relative to the including file, which is passed over" with scenarios {
  sources: List<(Text, Text)> = [
    ("main.story", "The door opens.\n@include ./\n-> Hall\n"),
    ("ann.story", "A draught blows.\n@include bo/part.story\n"),
    ("zed.story", "The door shuts.\n"),
    ("bo/part.story", "@include rooms/\n"),
    ("bo/rooms/hall.story", "# Hall\nThe hall is empty.\n@end\n"),
    ("rooms/hall.story", "# Hall\nThe wrong hall.\n@end\n"),
  ]
  expected = """
                                     - 1 -

    The door opens.

    A draught blows.

    The door shuts.

        Turn to 2.

                                     - 2 -

    The hall is empty.

                                    THE END

    """
  with_files(sources, () => expect_booklet("main.story", expected))
}

test "the report names a folder's file, whose words count once if it's included again"
    with scenarios {
  sources: List<(Text, Text)> = [
    (
      "main.story",
      "@author Ann\nYou row out.\n@include chapters/\n@include chapters/1.story\n-> Rock\n",
    ),
    ("chapters/1.story", "@author Bo\nThe sea is cold.\n"),
    ("chapters/2.story", "# Rock\nYou land at last, soaked.\n-> Tower\n"),
  ]
  expected = """
    2 passages, from 2 combinations of place and facts

    Loose ends:
      chapters/2.story:3: there's no chapter called "Tower"

    Unreachable writing: none

    Words by    Written  In the booklet
    Ann               3               3
    Bo                4               4
    (unsigned)        5               5

    """
  with_files(sources, () => expect_failed_check(expected))
}

test "a mistake in a folder's file is at its own line" with scenarios {
  sources: List<(Text, Text)> = [
    ("main.story", "@include chapters/\n"),
    ("chapters/1.story", "# Door\nIt opens.\n-> Hall\n"),
    ("chapters/2.story", "# Hall\nIt is empty.\n@ned\n"),
  ]
  with_files(sources, () => {
    expect run_command("main.story")
      == refusal(1, "chapters/2.story:3: @ned means nothing here. To print it, write \\@ned")
  })
}

test "a folder with nothing to include is a mistake" with scenarios {
  sources: List<(Text, Text)> = [
    ("main.story", "You row out.\n@include chapters/\n@end\n"),
    ("chapters/notes.txt", "To do.\n"),
    ("chapters/old/1.story", "An old draft.\n"),
  ]
  with_files(sources, () => {
    expect run_command("main.story")
      == refusal(1, "main.story:2: can't include chapters/: it has no .story files")
  })
}

test "a folder that isn't there is refused as a missing file is" with scenarios {
  sources: List<(Text, Text)> = [
    ("main.story", "You row out.\n@include chapter/\n@end\n"),
    ("chapters/1.story", "The sea is cold.\n"),
  ]
  with_files(sources, () => {
    expect run_command("main.story")
      == refusal(1, "main.story:2: can't include chapter/: no such file or folder")
  })
}

// These are in order of Unicode number, and two of them are the random stories' own.
const names_in_order: List<Text> = [
  "01.story",
  "10.story",
  "2.story",
  "Zoe.story",
  "a b.story",
  "a-b.story",
  "a.story",
  "a.story.story",
  "e\u{301}.story",
  "one.story",
  "two.story",
  "é.story",
  "ａ.story",
  "𝐚.story",
]

test "a folder gives just what a list of its files does, in whatever order they came"
    with scenarios {
  batch = each(0..20)
  var accepted = 0
  for seed in batch * 50..(batch + 1) * 50 {
    var sources = random_story(seed).sources, rng = random.new(seed)
    top = copy sources["main.story"]
    if not top.contains("ann/one.story") { continue }

    var listing = ""
    for at, name in names_in_order {
      if not sources.has("ann/{name}") and rng.chance(0.2) {
        sources["ann/{name}"] = "[if not f0] verse {at}\n@set f{at % 3}\n# Extra {at}\nMore."
      }

      if sources.has("ann/{name}") { listing.add("@include {name}\n") }
    }

    sources["ann/list"] = listing
    var arrivals = sources.keys()
    rng.shuffle(edit arrivals)
    with_files(arrivals.map(name => ("book/{name}", sources[name])), () => {
      results = ["ann/", "ann/list"].map(name => {
        write_file("book/main.story", top.replace("ann/one.story", name))
        run_command("book/main.story")
      })

      expect results[0] == results[1]
      if results[0].exit_code == 0 { accepted += 1 }
    })
  }

  // A file that comes between choices and their @rejoin has some of them refused both ways.
  expect accepted >= 5
}

test "each of a folder's files counts toward --limit when it's included again" with scenarios {
  sources: List<(Text, Text)> = [
    ("main.story", "@include verses/\n@include verses/\n@end\n"),
    ("verses/1.story", "La.\n"),
    ("verses/2.story", "Di.\n"),
  ]
  with_files(sources, () => {
    expect run_command("main.story --limit 1")
      == refusal(1, "main.story:2: files are included again more often than --limit 1 allows")
  })
}
