// A main file that's named by a symbolic link.
import server/scenarios { run_command, write_file }
import ../main { make_link, refusal, with_files }

test "a linked main file binds the draft that it leads to" with scenarios {
  sources: List<(Text, Text)> = [
    ("v2/book.story", "@include part.story\n@end\n"),
    ("v2/part.story", "New.\n"),
    ("part.story", "Old.\n"),
  ]
  with_files(sources, () => {
    make_link("main.story", "v2/book.story")
    expect run_command("main.story").stdout.words().list().join(" ") == "- 1 - New. THE END"
  })
}

test "any link to the main file gives just what the file's own name does" with scenarios {
  // The first link is the one that's bound. The file's path goes in place of each ^.
  links: List<(Str, Str)> = each(
    [("main.story", "^")],
    [("main.story", "/here/^")],
    [("v1/main.story", "../^")],
    [("v2/main.story", "../^")],
    [("main.story", "v1/next"), ("v1/next", "../^")],
    [("door/main.story", "../../^"), ("door", "v1/deep")],
  )
  (folder, name) = each(("v2", "book.story"), ("v2", ".book.story"), (".v3", "book.story"))
  included = each("part.story", "deep/", "../part.story", ".diary", "only-old.story", "{name}")
  with_files([("v1/only-old.story", "Old."), ("only-old.story", "Old.")], () => {
    for at, top in ["", "v1/", "v2/", ".v3/"] {
      for part in ["part.story", "deep/1.story", ".diary"] {
        write_file(top + part, "@author Writer {at}\nDraft {at}.")
      }
    }

    book = "{folder}/{name}"
    write_file(book, "@include {included}\n@end")
    for (link, target) in links.reversed() { make_link(link, target.replace("^", book)) }
    by_link = run_command(links[0].0)
    by_name = run_command(book)
    expect by_name.exit_code == if included is "part.story" | "deep/" { 0 } else { 1 }
    expect by_link.exit_code == by_name.exit_code and by_link.stdout == by_name.stdout

    // A message spells the way to the file as the links do.
    expect by_link.stderr.ends_with(by_name.stderr.trim_prefix("binder: "))
  })
}

test "a main file that's a link to no file is refused by its own name" with scenarios {
  (target, reason) = each(("lost", "no such file or folder"), (".", "it's a folder"))
  with_files([], () => {
    make_link("main.story", target)
    expect run_command("main.story") == refusal(2, "main.story: {reason}")
  })
}
