// Combining and renumbering the parts changes nothing for a reader.
part of compact

proof fn still_retell_all(
  passages: [Passage],
  parts: [Passage],
  moved_to: [Size],
  versions: [Passage],
  before: [Int],
  after: [Int],
) {
  require stand_for_all(passages, parts, moved_to), retell_all(parts, versions, before)
  require if parts.size > 0 { moved_to[0] == 0 }
  require are_moved(after, before, moved_to)
  claim retell_all(passages, versions, after)

  prove every at, version in versions {
    retells(passages, after[at], version.paragraphs, version, after)
  } by {
    still_retells(passages, parts, moved_to, before[at], version.paragraphs, version, before, after)
  }
}

spec fn are_moved(after: [Int], before: [Int], moved_to: [Size]) -> Bool {
  after.size == before.size and every at, position in before { moved_to.get(position) == after[at] }
}

proof fn still_retells(
  passages: [Passage],
  parts: [Passage],
  moved_to: [Size],
  at: Int,
  unread: [Text],
  version: Passage,
  before: [Int],
  after: [Int],
) {
  require stand_for_all(passages, parts, moved_to), are_moved(after, before, moved_to)
  require 0 <= at < parts.size, retells(parts, at, unread, version, before)
  claim retells(passages, moved_to[at], unread, version, after)
  decreases unread.size

  here = parts[at]
  if not (here.paragraphs == unread and closes_like(here, version, before)) {
    rest = unread[here.paragraphs.size..]
    still_retells(passages, parts, moved_to, here.turns[0].to, rest, version, before, after)
  }
}
