// Helpers that several modules' tests share.
import ./booklet
import ./outline
import ./passage { Passage }
import ./story { Story }
import ./versions { Versions }

pub fn story_of(source: Str) -> Story { story.assemble(outline.parse("main", source)) }

pub fn versions_of(source: Str) -> Versions { versions.explore(story_of(source), 1000) }

// The booklet, with a line for each passage.
pub fn bound(source: Str) -> List<Text> {
  booklet.bind(versions_of(source).passages).passages.map(sketch)
}

pub fn sketch(passage: Passage) -> Text {
  var parts = passage.paragraphs + passage.turns.map(turn => "{turn.label else ""}>{turn.to + 1}")
  if passage.ending is some(ending) { parts.push("({ending.name})") }
  parts.join(" ")
}
