// What it takes for passages that were cut up to give a reader just what the versions do.
import ./passage { Passage }

// Passage 1 begins the first version, and each version can be read from its position. As its turns
// lead to the positions of their versions, that holds for a whole route, however long.
pub spec fn retell_all(passages: [Passage], versions: [Passage], positions: [Int]) -> Bool {
  positions.size == versions.size
    and (if versions.size > 0 { positions[0] == 0 })
    and every at, version in versions {
      retells(passages, positions[at], version.paragraphs, version, positions)
    }
}

// A reader who turns to `at`, and follows the plain turns at any cuts, reads just these paragraphs,
// and then comes to the version's turns or ending.
pub spec fn retells(
  passages: [Passage],
  at: Int,
  unread: [Text],
  version: Passage,
  positions: [Int],
) -> Bool {
  decreases unread.size

  here = passages.get(at) else return false
  if here.paragraphs == unread and closes_like(here, version, positions) { return true }
  here.paragraphs.size > 0
    and here.paragraphs.is_prefix_of(unread)
    and here.ending is none
    and here.turns.size == 1
    and here.turns[0].label is none
    and retells(passages, here.turns[0].to, unread[here.paragraphs.size..], version, positions)
}

pub spec fn closes_like(passage: Passage, version: Passage, positions: [Int]) -> Bool {
  passage.ending == version.ending
    and passage.turns.size == version.turns.size
    and every nth, turn in version.turns {
      passage.turns[nth].label == turn.label and positions.get(turn.to) == passage.turns[nth].to
    }
}
