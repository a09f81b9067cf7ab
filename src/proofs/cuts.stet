// A reader who came to a part reads the same words in its two halves.
part of cuts

spec fn is_cut_from(after: [Passage], before: [Passage], at: Int, kept: Int) -> Bool {
  0 <= at < before.size
    and 0 < kept <= before[at].paragraphs.size
    and (kept < before[at].paragraphs.size or not before[at].has_plain_turn())
    and after.size == before.size + 1
    and (every other, part in before { other == at or after[other] == part })
    and after[at].paragraphs == before[at].paragraphs[..kept]
    and after[at].ending is none
    and after[at].has_plain_turn()
    and after[at].turns[0].to == before.size
    and after[before.size].paragraphs == before[at].paragraphs[kept..]
    and after[before.size].turns == before[at].turns
    and after[before.size].ending == before[at].ending
}

proof fn survives_cut(
  after: [Passage],
  before: [Passage],
  at: Int,
  kept: Int,
  from: Int,
  unread: [Text],
  version: Passage,
  positions: [Int],
) {
  require is_cut_from(after, before, at, kept), retells(before, from, unread, version, positions)
  claim retells(after, from, unread, version, positions)
  decreases unread.size

  here = before[from]
  if not (here.paragraphs == unread and closes_like(here, version, positions)) {
    rest = unread[here.paragraphs.size..]
    survives_cut(after, before, at, kept, here.turns[0].to, rest, version, positions)
  }
}
