import system { FakeDisk }
import ./place { Mistake }
import ./samples { complaint_from, sketches }
import ./story { Story }

with Fs, Disk, FileInfo, FileControl = FakeDisk.new()

fn write(contents: [(Str, Str)]) {
  io.make_folders("book/ann")
  for (name, text) in contents { Fs.files[name] = copy text.bytes }
}

fn book() -> Story { story.assemble(load("book/main"), 100) }

fn book_sketches() -> List<Text> { sketches(book()) }

test "an included file's opening is read in place, and its chapters join the story" {
  write([
    ("book/main", "a\n@include ann/one\nd\n-> far"),
    ("book/ann/one", "b\n@include two\n# Far\nfar\n@end"),
    ("book/ann/two", "c"),
  ])
  expect book_sketches() == ["a b c d >2", "far (the_end)"]
}

test "a file can be included twice, by any name, and each time goes on from there" {
  write([
    (
      "book/main",
      "* A\n  @include ann/song\n  a\n* B\n  @include ann/../ann/song\n  -> far\n@rejoin\n@end",
    ),
    ("book/ann/song", "la\n# Far\n@end"),
  ])
  expect book_sketches() == ["A>2 B>3", "la a (the_end)", "la (the_end)"]
  expect load("book/main").files.size == 2
}

test "included choices can be rejoined by the file that includes them" {
  write([("book/main", "[if not x] @include fork\n@rejoin\nboth\n@end"), ("book/fork", "* A\n* B")])
  expect book_sketches() == ["A>2 B>2", "both (the_end)"]
}

test "a main file that only lists others begins at the first of their chapters" {
  write([("book/main", "@include a\n@include b"), ("book/a", "# A\na\n-> b"), ("book/b", "# B\nb")])
  expect book_sketches() == ["a >2", "b (unfinished)"]
}

test "a file can't include itself, or what isn't there" {
  write([("book/main", "@include ann/one"), ("book/ann/one", "a\n@include ../main")])
  expect complaint_from(book) == "book/ann/one:2: ../main would include itself"
  write([("book/main", "@include lost")])
  expect complaint_from(book) == "book/main:1: can't include lost: no such file or folder"
  write([("book/main", "@include ann/..")])
  expect complaint_from(book) == "book/main:1: can't include ann/..: it's a folder"
  expect load("book/ann") fails io.Error { reason: :is_folder, .. }
}

test "an include can't leave the story's folder" {
  name = each("../../diary", "/diary", "link")
  write([
    ("diary", "secret"),
    ("book/main", "@include ann/one"),
    ("book/ann/one", "@include {name}"),
  ])
  file_details.make_symlink("../../diary", "book/ann/link")
  expect complaint_from(book)
    == "book/ann/one:1: can't include {name}: it's outside the story's folder, or access is denied"
}

test "includes that double at each level stop at the limit" {
  write([("book/main", "@include 0"), ("book/40", "la")])
  for level in 0..40 {
    write([("book/{level}", "@include {level + 1}\n".repeat(2))])
  }

  expect complaint_from(book)
    .ends_with("files are included again more often than --limit 100 allows")
}

test "a file that's linked into two folders can't include a different file from each" {
  write([
    ("book/main", "@include ann/both\n@include both\n@end"),
    ("book/ann/both", "@include verse"),
    ("book/ann/verse", "Ann's"),
    ("book/verse", "everyone's"),
  ])
  file_details.make_hard_link("book/ann/both", "book/both")
  expect complaint_from(book)
    == "book/ann/both:1: this file is in two folders, where verse names different files"

  io.remove("book/verse")
  file_details.make_hard_link("book/ann/verse", "book/verse")
  expect book_sketches() == ["Ann's Ann's (the_end)"]
  expect load("book/main").pieces().size == 1
}

test "files may be included again as often as the limit, but no more" {
  write([("book/main", "@include song\n".repeat(101)), ("book/song", "la")])
  expect complaint_from(book) == "accepted"
  write([("book/main", "@include song\n".repeat(102))])
  expect complaint_from(book)
    == "book/main:102: files are included again more often than --limit 100 allows"
}

test "an include is refused just when the file that it leads to is hidden below the story" {
  top: Path = each("book", ".book", ".home/book")
  main = each("main", ".main")
  folder = each("", "bo/", ".bo/", "bo./", "bo/.old/", ".bo/old/", "bo/v1.2/")
  file = each("song", ".song", "..song", "song.", "a.song")
  name = each("{folder}{file}", "./.attic/../{folder}{file}", "link", ".link", "door/{file}")
  io.make_folders("{top}/.attic")
  io.make_folders(system.any_path("{top.display()}/{folder}"))
  write([
    ("{top.display()}/{main}", "@include {name}\n@end"),
    ("{top.display()}/{folder}{file}", "la"),
  ])
  for (link, target) in [("link", folder + file), (".link", "link"), ("door", "./{folder}")] {
    file_details.make_symlink(system.any_path(target), "{top}/{link}")
  }

  outcome = load(system.any_path("{top.display()}/{main}"))
      .pieces()[0].prose.text catch Mistake(e) {
    e.message
  }

  is_hidden = folder is ".bo/" | "bo/.old/" | ".bo/old/" or file is ".song" | "..song"
  expect outcome
    == if is_hidden { "can't include {name}: it's hidden, or in a hidden folder" } else { "la" }
}

test "a folder's include passes over the including file, under any of its names" {
  write([
    ("book/main", "@include ann/list.story\n@end"),
    ("book/ann/list.story", "@include {each("./", "../ann/", ".//")}"),
    ("book/ann/song.story", "la"),
  ])
  file_details.make_symlink("list.story", "book/ann/soft.story")
  file_details.make_hard_link("book/ann/list.story", "book/ann/hard.story")
  file_details.make_hard_link("book/ann/list.story", "book/ann/.hard.story")
  expect book_sketches() == ["la (the_end)"]
}

test "the main file is passed over even if it's hidden, or is named by a link" {
  main = each("main.story", ".main.story")
  write([
    ("book/{main}", "@include ./\n@include ann/\n@end"),
    ("book/song.story", "la"),
    ("book/ann/main.story", "Ann's"),
  ])
  file_details.make_symlink(system.any_path(main), "book/near.story")
  file_details.make_symlink("book/near.story", "far.story")
  given = system.any_path(each("book/{main}", "book/near.story", "far.story"))
  expect sketches(story.assemble(load(given), 100)) == ["la Ann's (the_end)"]
}

test "no other file that's being included is passed over" {
  write([
    ("book/main", "@include ann/"),
    ("book/ann/1.story", "@include 2.story"),
    ("book/ann/2.story", "@include ./"),
  ])
  expect complaint_from(book) == "book/ann/2.story:1: ./1.story would include itself"
}

test "a folder with only the including file and subfolders has nothing to include" {
  io.make_folders("book/ann/old.story")
  io.make_folders("book/ann/.older.story")
  write([("book/main", "@include ann/"), ("book/ann/1.story", "@include ./")])
  file_details.make_symlink("..", "book/ann/top.story")
  expect complaint_from(book) == "book/ann/1.story:1: can't include ./: it has no .story files"
}

const as_hidden = "it's hidden, or in a hidden folder"
const as_outside = "it's outside the story's folder, or access is denied"

test "an included folder has to be a folder inside the story's, and not hidden" {
  (name, reason) = each(
    (".attic/", as_hidden),
    (".lost/", as_hidden),
    ("hatch/", as_hidden),
    ("../", as_outside),
    ("/", as_outside),
    ("gate/", as_outside),
    ("ann/1.story/", "it isn't a folder"),
    ("ann", "it's a folder"),
  )
  io.make_folders("book/.attic")
  write([("diary.story", "secret"), ("book/main", "@include {name}"), ("book/ann/1.story", "la")])
  file_details.make_symlink(".attic", "book/hatch")
  file_details.make_symlink("..", "book/gate")
  expect complaint_from(book) == "book/main:1: can't include {name}: {reason}"
}

test "a folder's plainly named link is refused just as it is by name" {
  (name, target, reason) = each(
    ("2.story", "../.diary", as_hidden),
    ("2.story", "../../diary", as_outside),
    ("2.story", "lost", "no such file or folder"),
  )
  write([
    ("diary", "secret"),
    ("book/.diary", "secret"),
    ("book/main", "@include ann/{each("", name)}"),
    ("book/ann/1.story", "la"),
  ])
  file_details.make_symlink(system.any_path(target), "book/ann/{name}")
  expect complaint_from(book) == "book/main:1: can't include ann/{name}: {reason}"
}

test "a folder's entry whose name begins with a dot is passed over, whatever it is" {
  name = each("._2.story", ".#2.story", "..story", ".story")
  path: Path = "book/ann/{name}"
  write([("diary", "secret"), ("book/verse", "di"), ("book/main", "@include ann/\n@end")])
  match each("file", "damaged", "pipe", "../verse", "../../diary", "lost", name) {
    "file" => io.save(path, "secret")
    "damaged" => io.save(path, [0xff])
    "pipe" => file_details.make_pipe(path, 0o600)
    target => file_details.make_symlink(system.any_path(target), path)
  }

  expect complaint_from(book) == "book/main:1: can't include ann/: it has no .story files"
  write([("book/ann/1.story", "la")])
  expect book_sketches() == ["la (the_end)"]
}

test "a hidden file that its folder passes over is still refused by name" {
  name = each(".2.story", ".story")
  write([
    ("book/main", "@include ann/\n@include ann/{name}"),
    ("book/ann/1.story", "la"),
    ("book/ann/{name}", "secret"),
  ])
  expect complaint_from(book) == "book/main:2: can't include ann/{name}: {as_hidden}"
}

test "a link in a folder goes by its own name, and other names aren't followed" {
  write([
    ("book/main", "@include ann/\n@end"),
    ("book/ann/.notes", "secret"),
    ("book/ann/2.story", "two"),
    ("book/zoe", "@include verse"),
    ("book/verse", "one"),
  ])
  file_details.make_symlink("../zoe", "book/ann/1.story")
  file_details.make_symlink("../../diary", "book/ann/diary")
  expect book_sketches() == ["one two (the_end)"]
}

test "a file that's saved while its folder is listed isn't doubled, or dropped in silence" {
  // Some disks move a renamed entry, so that a long listing meets it twice or not at all.
  write([
    ("book/main", "@include ann/\n@end"),
    ("book/ann/1.story", "la"),
    ("book/ann/2.story", "di"),
  ])
  Fs.list.answer_next(:ok(["1.story", "2.story", "2.story"]))
  expect book_sketches() == ["la di (the_end)"]
  Fs.list.answer_next(:ok(["1.story"]))
  expect book_sketches() fails Changed { file: "book/ann/2.story" }
}

test "each of a folder's files counts as one include" {
  write([("book/ann/1.story", "la"), ("book/ann/2.story", "di")])
  write([("book/main", "@include ann/\n".repeat(51))])
  expect complaint_from(book) == "accepted"
  write([("book/main", "@include ann/2.story\n" + "@include ann/\n".repeat(51))])
  expect complaint_from(book)
    == "book/main:52: files are included again more often than --limit 100 allows"
}

test "a file that's linked into two folders can't include different folders from each" {
  write([
    ("book/main", "@include ann/both\n@include both\n@end"),
    ("book/ann/both", "@include ./"),
    ("book/ann/1.story", "Ann's"),
    ("book/2.story", "everyone's"),
  ])
  file_details.make_hard_link("book/ann/both", "book/both")
  file_details.make_hard_link("book/ann/1.story", "book/1.story")
  expect complaint_from(book)
    == "book/ann/both:1: this file is in two folders, where ./ names different files"
}
