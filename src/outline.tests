import ./samples { complaint }

// The tree on one line, with each choice's body in parentheses.
fn tree_text(items: [Item]) -> Text {
  items
    .map(item => match item.kind {
      :action(action) => action_text(action)
      :first_of(branches) => branches.map(branch => "{action_text(branch.action)}?").join(" else ")
      :choices(choices) =>
        choices.map(choice => "{choice.label}({tree_text(choice.body)})").join("|")
      :rejoin => "rejoin"
    })
    .join(", ")
}

fn action_text(action: Action) -> Text {
  match action {
    :say(prose) => prose.text
    :set(term) => "{term.fact}={term.is_set}"
    :include(file) => "include {file}"
    :jump(chapter) => "to {chapter}"
    :end => "end"
  }
}

fn opening(source: Str) -> Text { tree_text(parse("a", source).opening) }

test "lines make paragraphs" { expect opening("a\nb\n\nc\n@end\nd") == "a b, c, end, d" }

test "choices nest by their indents" {
  source = """
    Start
    * A
        a
        * B -> far

        * C
          c
        @rejoin
        both
    * D
    \td
    after
    """
  expect opening(source) == "Start, A(a, B(to far)|C(c), rejoin, both)|D(d), after"
}

test "headings divide a file into chapters" {
  outline = parse("a", "@title Night\nhello\n# One\n* A\n  a\n# Two\n# Three\n@end")
  expect outline.title?.text == "Night" and tree_text(outline.opening) == "hello"
  expect outline.chapters.map(chapter => "{chapter.name}: {tree_text(chapter.body)}")
    == ["One: A(a)", "Two: ", "Three: end"]
}

test "a line that's out of place is refused" {
  expect complaint("a\n  b") == "main:2: {stray_indent}"
  expect complaint("* A\n    a\n  b") == "main:3: {stray_indent}"
  expect complaint("* A\n    a\n\tb") == "main:3: {stray_indent}"
  expect complaint("* A\n  # One") == "main:2: a chapter can't begin inside a choice"
  expect complaint("* A -> far\n  @set x")
    == "main:1: this choice has lines of its own, so put its -> after them"
  expect complaint("@title A\n@title B") == "main:2: this is a second title"
}

test "an else belongs to the if above it" {
  expect opening("[if a] one\nmore\n\n[else if b] @set c\n[else] two\n[if c] @end")
    == "one more? else c=true? else two?, end?"
  for source in ["a\nb\n[else] c", "[if a] b\n[else] c\n[else] d", "* A\n  [if a] b\n[else] c"] {
    expect complaint(source).starts_with("main:3: [else] has to come")
  }
}

fn words_under_conditions(items: [Item]) -> List<Text> {
  var words = List<Text>()
  for item in items {
    if item.kind is :choices(choices) {
      for choice in choices { words.append(words_under_conditions(choice.body)) }
    }

    :first_of(branches) = item.kind else continue
    for branch in branches {
      for word in action_text(branch.action).words() { words.push(word) }
    }
  }

  words
}

test "a comment is a mistake just when ending the paragraph there would change who reads a line" {
  // A line's own number goes in place of each ^.
  indent = each("", "  ")
  kinds: List<Str> = ["^", "// note", "", "[if a] ^", "[else if b] ^", "[else] ^", "[if a] @end"]
  rows = List.filled_by(4, at => indent + each(kinds).replace("^", "{at + 2}"))
  source = "* [if a] Go\n{rows.join("\n")}\n{indent}6"
  joined = source.replace("{indent}// note\n", "")
  if complaint(joined) != "accepted" {
    expect complaint(source) != "accepted"
    return
  }

  // A new paragraph could part an [else] from its [if], so each gets a condition of its own.
  parted = source.replace("// note", "").replace("[else if", "[if").replace("[else]", "[if c]")
  if_parted = words_under_conditions(parse("a", parted).opening)
  if_joined = words_under_conditions(parse("a", joined).opening)
  if if_joined.first_where(word => not if_parted.has(word)) is some(line) {
    expect complaint(source)
      == "main:{line}: a condition runs on past a comment. Add a blank line, or move the comment"
  } else {
    expect opening(source) == opening(joined)
  }
}
