test "passages are numbered from 1, and turns use those numbers" {
  passages = [
    Passage {
      paragraphs: ["A door.", "It's shut."],
      turns: [Turn { label: "Knock", to: 1 }, Turn { label: "“Hello?”", to: 3 }],
    },
    Passage { paragraphs: ["Nothing."], turns: [Turn { label: none, to: 2 }] },
    Passage { paragraphs: ["You go home."], ending: :the_end },
    Passage { ending: :unfinished },
  ]
  expect booklet_text("Night", passages) == """
                                     Night

                                     - 1 -

    A door.

    It's shut.

        Knock. Turn to 2.
        “Hello?” Turn to 4.

                                     - 2 -

    Nothing.

        Turn to 3.

                                     - 3 -

    You go home.

                                    THE END

                                     - 4 -

                          (This thread is unfinished.)

    """
}

test "a long paragraph is wrapped, and loses no word" {
  paragraph = "élan vital ".repeat(30).trim()
  lines = booklet_text(none, [Passage { paragraphs: [paragraph] }]).lines()
  expect lines.all(line => line.char_count() <= 72)
  expect lines[2..].join(" ") == paragraph
}

test "a number is never parted from its Turn to" {
  lines = turn_lines(Turn { label: "a ".repeat(each(25..40)) + "b", to: 99 })
  expect lines.all(line => line.size <= 72) and lines[lines.size - 1].ends_with("Turn to 100.")
}

test "a choice is closed off before its Turn to" {
  expect as_sentence("Go (quietly)") == "Go (quietly)."
  expect as_sentence("Say “no”") == "Say “no”."
  expect as_sentence("Run!") == "Run!"
}

fn stairs(down: Size) -> Passage {
  Passage {
    paragraphs: ["Stairs."],
    turns: [Turn { label: "Go down", to: down }, Turn { label: "Go up", to: 2 }],
  }
}

test "a shared heading has its words once, and arrows only where its numbers part ways" {
  passages = [stairs(1), stairs(2), Passage { ending: :the_end }]
  headings = [Heading { first: 0, last: 1 }, Heading { first: 2, last: 2 }]
  expect compact_text("Night", passages, headings) == """
                                     Night

    Begin at 1. Where a heading has several numbers, keep in mind the one
    that you turned to, and follow the arrow from it.

                                   - 1 to 2 -

    Stairs.

        Go down. Turn from your number:
          1 -> 2   2 -> 3
        Go up. Turn to 3.

                                     - 3 -

                                    THE END

    """
}

test "with no shared heading, a compact booklet is printed like a full one" {
  passages = [stairs(1), Passage { ending: :unfinished }, Passage { ending: :the_end }]
  headings = List.filled_by(3, at => Heading { first: at, last: at })
  expect compact_text("Night", passages, headings) == booklet_text("Night", passages)
}

test "arrows are as wide as the booklet's highest number, and fill their rows" {
  (count, first_row) = each(
    (9, "1 -> 1   2 -> 2   3 -> 3   4 -> 4   5 -> 5   6 -> 6   7 -> 7"),
    (10, " 1 ->  1    2 ->  2    3 ->  3    4 ->  4    5 ->  5    6 ->  6"),
    (99, " 1 ->  1    2 ->  2    3 ->  3    4 ->  4    5 ->  5    6 ->  6"),
    (100, "  1 ->   1     2 ->   2     3 ->   3     4 ->   4     5 ->   5"),
    (1000, "   1 ->    1      2 ->    2      3 ->    3      4 ->    4"),
    (10_000, "    1 ->     1       2 ->     2       3 ->     3       4 ->     4"),
  )
  passages = List.filled_by(count, to => Passage { turns: [Turn { label: none, to }] })
  lines = shared_turn_text(Heading { first: 0, last: 8 }, 0, passages).lines()
  expect lines[..2] == ["    Turn from your number:", "      {first_row}"]
  expect lines.sum(line => line.count("->")) == 9
}

test "a row of arrows may end in column 72, but no later" {
  arrows = List.filled_by(4, nth => arrow_text(nth, 0, 0, 8))
  expect arrows.join("").lines()[1..].map(line => line.size) == [72, 26]
}

test "Turn from your number stays on its choice's line just when it fits" {
  length = each(40..50)
  passages = List.filled_by(2, to => Passage { turns: [Turn { label: "a".repeat(length), to }] })
  gap = if length <= 44 { " " } else { "\n      " }
  expect shared_turn_text(Heading { first: 0, last: 1 }, 0, passages)
    == "    {"a".repeat(length)}.{gap}Turn from your number:\n      1 -> 1   2 -> 2\n"
}
