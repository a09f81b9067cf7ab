// Nothing that a writer types, or calls a file, can act on the reader's screen.
import server/scenarios { run_command, write_file }
import ../main { refusal, with_files, with_story }

test "a choice can't make its turn-to number show backward" with scenarios {
  with_story("* Go \u{202e}on\n  @end", () => {
    expect run_command("main.story")
      == refusal(1, "main.story:1: this line has a control character, U+202E")
  })
}

test "no code that acts on a screen gets into the output, wherever it's written" with scenarios {
  code = each("\u{7}", "\u{1b}[31m", "\u{7f}", "\u{9b}", "\u{202d}", "\u{202e}")
  (name, source) = each(
    ("a", "@title b^c\nd"),
    ("a", "@end\n@author b^c\nd"),
    ("a", "b^c"),
    ("a", "* b^c"),
    ("a", "-> b^c"),
    ("a", "@set b^c"),
    ("a", "@include b^c"),
    ("a^", "b"),
    ("a^", "@b"),
  )
  with_files([(name.replace("^", code), source.replace("^", code))], () => {
    for options in ["", " --check"] {
      result = run_command(name.replace("^", code) + options)
      expect result.exit_code != 2 and not (result.stdout + result.stderr).contains(code)
    }
  })
}

test "a name in an included folder can't act on a screen" with scenarios {
  code = each("\u{1b}[31m", "\n!", "\u{202e}")
  (name, source) = each(
    ("a^", "damaged"),
    ("a^", "@include ../main.story"),
    ("a^", "@b"),
    ("a^", "@end\nunreachable"),
    ("a^", "@include ./"),
  )
  path = "bo/{name.replace("^", code)}.story"
  var sources: List<(Text, Text)> = [("main.story", "@include bo/"), (path, source)]
  if source == "@include ./" { sources.push(("bo/b.story", source)) }
  with_files(sources, () => {
    if source == "damaged" { write_file(path, [0xff]) }
    result = run_command("main.story")
    expect result.stderr.contains("a\u{fffd}") and not result.stderr.contains(code)
  })
}

test "the report keeps a choice's right-to-left mark, with or without --check" with scenarios {
  with_story("* שלום!\u{200f}", () => {
    expect run_command("main.story").stderr.contains("after: שלום!\u{200f}\n")
    expect run_command("main.story").stderr == run_command("main.story --check").stdout
  })
}
