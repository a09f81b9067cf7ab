// No include reads a hidden file.
import server/scenarios { CommandResult, run_command }
import ../main { refusal, with_files }

test "another writer's file can't print a hidden diary" with scenarios {
  sources: List<(Text, Text)> = [
    ("main.story", "A door.\n\n@include bo/part.story\n@end\n"),
    ("bo/part.story", "@include ../.private/diary.story\n"),
    (".private/diary.story", "My secret.\n"),
  ]
  with_files(sources, () => {
    expect run_command("main.story") == refusal(
      1,
      "bo/part.story:1: can't include ../.private/diary.story: it's hidden, or in a hidden folder",
    )
  })
}

test "the story's own folder may be hidden, and other dots hide nothing" with scenarios {
  sources: List<(Text, Text)> = [
    (".drafts/main.story", "@author Ann\nA door.\n@include ./bo/../bo/v1.2/song.txt\n@end\n"),
    (".drafts/bo/v1.2/song.txt", "@author Bo\nLa la la.\n"),
  ]
  with_files(sources, () => {
    expected = """
      1 passage, from 1 combination of place and facts

      Loose ends: none

      Unreachable writing: none

      Words by  Written  In the booklet
      Ann             2               2
      Bo              3               3

      """
    expect run_command(".drafts/main.story --check") == CommandResult { stdout: expected }
  })
}

test "a folder's hidden files are passed over" with scenarios {
  sources: List<(Text, Text)> = [
    ("main.story", "@include chapters/\n@end\n"),
    ("chapters/01.story", "You row out.\n"),
    ("chapters/02.story", "You land.\n"),
    ("chapters/._01.story", "\u{5}\u{16}\u{7}Mac OS X\n"),
    ("chapters/.draft.story", "My secret.\n"),
  ]
  with_files(sources, () => {
    result = run_command("main.story")
    expect result.exit_code == 0 and result.stderr.contains("Loose ends: none")
    expect result.stdout.words().list().join(" ") == "- 1 - You row out. You land. THE END"
  })
}

test "a folder with only hidden files has nothing to include" with scenarios {
  sources: List<(Text, Text)> = [
    ("main.story", "You row out.\n@include chapters/\n@end\n"),
    ("chapters/.draft.story", "My secret.\n"),
  ]
  with_files(sources, () => {
    expect run_command("main.story")
      == refusal(1, "main.story:2: can't include chapters/: it has no .story files")
  })
}
