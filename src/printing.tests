test "passages are numbered from 1, and turns use those numbers" {
  passages = [
    Passage {
      paragraphs: ["A door.", "It's shut."],
      turns: [Turn { label: "Knock", to: 1 }, Turn { label: "“Hello?”", to: 3 }],
    },
    Passage { paragraphs: ["Nothing."], turns: [Turn { label: none, to: 2 }] },
    Passage { paragraphs: ["You go home."], ending: :the_end },
    Passage { ending: :unfinished },
  ]
  expect booklet_text("Night", passages) == """
                                     Night

                                     - 1 -

    A door.

    It's shut.

        Knock. Turn to 2.
        “Hello?” Turn to 4.

                                     - 2 -

    Nothing.

        Turn to 3.

                                     - 3 -

    You go home.

                                    THE END

                                     - 4 -

                          (This thread is unfinished.)

    """
}

test "a long paragraph is wrapped, and loses no word" {
  paragraph = "élan vital ".repeat(30).trim()
  lines = booklet_text(none, [Passage { paragraphs: [paragraph] }]).lines()
  expect lines.all(line => line.char_count() <= 72)
  expect lines[2..].join(" ") == paragraph
}

test "a number is never parted from its Turn to" {
  lines = turn_lines(Turn { label: "a ".repeat(each(25..40)) + "b", to: 99 })
  expect lines.all(line => line.size <= 72) and lines[lines.size - 1].ends_with("Turn to 100.")
}

test "a choice is closed off before its Turn to" {
  expect as_sentence("Go (quietly)") == "Go (quietly)."
  expect as_sentence("Say “no”") == "Say “no”."
  expect as_sentence("Run!") == "Run!"
}
