// The tree on one line, with each choice's body in parentheses.
fn sketch(items: [Item]) -> Text {
  items
    .map(item => match item.kind {
      :action(action) => sketch_action(action)
      :choices(choices) => choices.map(choice => "{choice.label}({sketch(choice.body)})").join("|")
      :rejoin => "rejoin"
    })
    .join(", ")
}

fn sketch_action(action: Action) -> Text {
  match action {
    :say(text) => text
    :jump(chapter) => "to {chapter}"
    :end => "end"
  }
}

fn opening(source: Str) -> Text { sketch(parse("a", source).opening) }

fn complaint(source: Str) -> Text {
  _ = parse("a", source) catch e { return "{e.place}: {e.message}" }
  "accepted"
}

test "lines make paragraphs" { expect opening("a\nb\n\nc\n@end\nd") == "a b, c, end, d" }

test "choices nest by their indents" {
  source = """
    Start
    * A
        a
        * B -> far

        * C
          c
        @rejoin
        both
    * D
    \td
    after
    """
  expect opening(source) == "Start, A(a, B(to far)|C(c), rejoin, both)|D(d), after"
}

test "headings divide a file into chapters" {
  outline = parse("a", "@title Night\nhello\n# One\n* A\n  a\n# Two\n# Three\n@end")
  expect outline.title == "Night" and sketch(outline.opening) == "hello"
  expect outline.chapters.map(chapter => "{chapter.name}: {sketch(chapter.body)}")
    == ["One: A(a)", "Two: ", "Three: end"]
}

test "a line that's out of place is refused" {
  expect complaint("a\n  b") == "a:2: {stray_indent}"
  expect complaint("* A\n    a\n  b") == "a:3: {stray_indent}"
  expect complaint("* A\n    a\n\tb") == "a:3: {stray_indent}"
  expect complaint("* A\n  # One") == "a:2: a chapter can't begin inside a choice"
  expect complaint("@title A\n@title B") == "a:2: this is a second title"
}
