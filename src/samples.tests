// Helpers that several modules' tests share.
import ./outline
import ./story { Story }

pub fn story_of(source: Str) -> Story { story.assemble(outline.parse("main", source)) }
