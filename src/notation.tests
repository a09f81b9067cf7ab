import ./samples { complaint }

fn mark(line: Str) -> Mark { read_lines("a", line)[0].mark }

test "each mark is read" {
  expect mark("It  was\tdark. ") == :action(:say(Prose { text: "It was dark." }))
  expect mark("* Go in") == :choice(Condition.always(), Prose { text: "Go in" }, none)
  expect mark("* Go in -> The Hall")
    == :choice(Condition.always(), Prose { text: "Go in" }, "The Hall")
  expect mark("->The Hall") == :action(:jump("The Hall"))
  expect mark("# The Hall") == :chapter("The Hall")
  expect mark("@title Night") == :title(Prose { text: "Night" })
  expect mark("@rejoin") == :rejoin
  expect mark("@End") == :action(:end)
}

test "prose may look like a mark" {
  expect mark("*Never* again.") == :action(:say(Prose { text: "*Never* again." }))
  expect mark("#9 was empty.") == :action(:say(Prose { text: "#9 was empty." }))
  expect mark("[iffy] at best") == :action(:say(Prose { text: "[iffy] at best" }))
  expect mark(`\* * *`) == :action(:say(Prose { text: "* * *" }))
  expect mark(`* \@home`) == :choice(Condition.always(), Prose { text: "@home" }, none)
}

test "a line that makes no sense is refused" {
  expect complaint("*") == "main:1: expected the choice's words after *"
  expect complaint("* -> hall") == "main:1: expected the choice's words after *"
  expect complaint("* Go ->") == "main:1: expected a chapter's name after ->"
  expect complaint("#") == "main:1: expected a chapter's name after #"
  expect complaint("@end now") == "main:1: expected nothing after @end"
  expect complaint("@ned") == `main:1: @ned means nothing here. To print it, write \@ned`
  expect complaint("* * *") == `main:1: * means nothing here. To print it, write \*`
  expect complaint("a\u{1b}[2J") == "main:1: this line has a control character, U+001B"
}

test "lines keep their numbers past comments, a byte-order mark and Windows line ends" {
  lines = read_lines("a", "\u{feff}One\r\n// note\r\nTwo\r\n \r\n\tThree")
  expect lines.map(line => (line.place.line, line.follows_blank, line.indent))
    == [(1, false, ""), (3, false, ""), (5, true, "\t")]
}

test "names ignore case and spacing" { expect name_key("The  CAFE\u{301}") == name_key("the café") }

test "not binds tighter than and, and that tighter than or" (a: Bool, b: Bool, c: Bool) {
  var sheet = facts.Facts()
  for (name, is_set) in [("a", a), ("b", b), ("c", c)] { sheet.set(name, is_set) }
  expect mark("[If not A and b or c] @end") is :conditional(condition, :end)
    and condition.holds(sheet) == ((not a and b) or c)
}

test "a condition that makes no sense is refused" {
  expect complaint("[if lamp Lit.") == "main:1: expected ]"
  expect complaint("[if lamp]") == "main:1: expected more on this line after ]"
  expect complaint("[else lamp] Lit.") == "main:1: expected [if ...], [else if ...] or [else]"
  expect complaint("* [else] Go") == "main:1: a choice can have [if ...], but not [else]"
  expect complaint("[if a] * Go").ends_with("A choice's goes after its *")
  expect complaint("[if a] [if b] Lit.").starts_with("main:1: [if means nothing here")
  for line in ["[if] a", "[if a b] c", "[if a and] b", "[if or a] b"] {
    expect complaint(line).starts_with("main:1: expected a condition")
  }

  for line in ["@set", "@set a b", "@unset not", "[if !a] b", "[if (a)] b"] {
    expect complaint(line).starts_with("main:1: expected a fact's name")
  }
}

test "a comment doesn't swallow a file that has old Mac line ends" {
  expect complaint("// Bo's part\r@author Bo\rMy chapter.\r")
    == "main:1: this line has a control character, U+000D"
}

test "whatever an editor may show as a new line is read as one, or else refused" {
  line_end = each("\r\n", "\r", "\n\r", "\u{b}", "\u{c}", "\u{85}", "\u{2028}", "\u{2029}")
  first = each("", "// note", "Words", "* Go", "# Hall", "-> Hall", "@author Bo", "[if a] Lit")
  source = "{first}{line_end}@set lamp"
  if line_end == "\r\n" {
    expect read_lines("a", source) == read_lines("a", "{first}\n@set lamp")
  } else {
    line = 1 + line_end.count("\n")
    expect complaint(source).starts_with("main:{line}: this line has a control character")
  }
}

fn chars_where(keep: fn(Char) -> Bool) -> List<Char> {
  List.filled_by(0x10000, code => Char.of(u32(code))).filter_map(c => c).filter(keep)
}

test "names that look the same are the same" {
  for space in chars_where(c => c.is_space()) {
    expect name_key("Ann{space}Lee") == "ann lee" and name_key("Ann {space}Lee") == "ann lee"
  }

  for unseen in chars_where(unicode.is_default_ignorable) {
    expect name_key("{unseen}An{unseen}n {unseen} Lee{unseen}") == "ann lee"
  }
}

test "an invisible character doesn't hide a mark, an indent or a blank line" {
  // One goes in place of each ^.
  source = "^# Hall\n^a\n^\n^b\n^// note\n^* ^[if a] Go\n^ ^ ^@set a\n  [if a] ^-> Hall\n^@end"
  expected = read_lines("a", source.replace("^", ""))
  for unseen in chars_where(unicode.is_default_ignorable) {
    pasted = source.replace("^", "{unseen}")
    if unseen is '\u{202d}' | '\u{202e}' {
      expect complaint(pasted).starts_with("main:1: this line has a control character")
    } else {
      expect read_lines("a", pasted) == expected
    }
  }
}

test "a misplaced mark is named as the report spells it, and a near miss is none" {
  expect leftmost_mark("Wait [ ELSE if a] -> b") == "[else"
  expect leftmost_mark("*Go -> Cellar") == "*"
  expect leftmost_mark("*Go* --> Cellar") == "->"
  expect leftmost_mark("(@Unset_lamp)") == "@unset"
  expect leftmost_mark("a\u{a0}//b") == "//"
  expect leftmost_mark(each("[ifé]", "é@end", "@end2", "@endé", "http://a", "2 * 3", "a # b"))
    is none
}
