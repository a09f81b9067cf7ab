// Helpers that several modules' tests share.
import system { FakeDisk }
import ./booklet
import ./drafts { Draft }
import ./files
import ./outline { Manuscript }
import ./passage { Passage }
import ./place { Mistake }
import ./story { Story }
import ./versions { Versions }

// Two choices that rejoin, of which only the first sets `lamp`.
pub const fork = "* Take\n  @set lamp\n* Leave\n@rejoin\n"

pub fn manuscript_of(source: Str) -> Manuscript {
  Manuscript { files: [outline.parse("main", source)] }
}

pub fn story_of(source: Str) -> Story { story.assemble(manuscript_of(source), 1000) }

pub fn versions_of(source: Str) -> Versions { versions.explore(story_of(source), 1000) }

// A draft may have several files, so it's loaded from a disk of its own.
pub fn story_of_draft(draft: Draft) -> Story {
  var disk = FakeDisk.new()
  for name, source in draft.sources { disk.files[name] = copy source.bytes }
  with Fs, Disk, FileInfo, FileControl = take disk {
    story.assemble(files.load("main.story"), 10_000)
  }
}

pub fn versions_of_draft(draft: Draft) -> Versions {
  versions.explore(story_of_draft(draft), 10_000)
}

// The mistake that's found in putting a story together, or else "accepted".
pub fn complaint_from<E>(attempt: fn() -> Story fails Mistake | E) -> Text {
  _ = attempt() catch Mistake(mistake) { return "{mistake.place}: {mistake.message}" }
  "accepted"
}

pub fn complaint(source: Str) -> Text { complaint_from(() => story_of(source)) }

// The booklet, with a line for each passage.
pub fn sketches(whole: Story) -> List<Text> {
  booklet.bind(versions.explore(whole, 1000).passages).passages.map(sketch)
}

pub fn bound(source: Str) -> List<Text> { sketches(story_of(source)) }

pub fn sketch(passage: Passage) -> Text {
  var parts = passage.paragraphs + passage.turns.map(turn => "{turn.label else ""}>{turn.to + 1}")
  if passage.ending is some(ending) { parts.push("({ending.name})") }
  parts.join(" ")
}
