// Cuts versions into parts, so that a paragraph has the same words around it in every part that
// it's in.
part proofs/cuts

import ./passage { Ending, Passage, Turn, is_closed }
import ./retelling { closes_like, retell_all, retells }
import ./versions { Source, Versions }

// What's next to a paragraph in a version. `edge` is the top of the version, or a plain turn.
// Choices are known by their words alone, since a shared heading lets them lead to different
// places.
type Neighbor = paragraph(Source) | choices(labels: List<Text>) | ending(Ending) | edge

// All that's ever found on each side of each paragraph.
type Neighbors {
  before: Map<Source, Set<Neighbor>> = Map(),
  after: Map<Source, Set<Neighbor>> = Map(),
}

// Each version's first part keeps its position, so turns needn't change. The other parts follow.
pub fn parts(found: Versions) -> List<Passage> {
  claim is_closed(result) and result.size >= found.passages.size
  claim retell_all(result, found.passages, range_list(0, found.passages.size))

  var neighbors = Neighbors {}
  for at, version in found.passages { neighbors.note(version, found.sources[at]) }

  var all = copy found.passages
  spec positions = range_list(0, found.passages.size)
  for at, version in found.passages {
    invariant is_closed(all) and all.size >= found.passages.size

    for kept in reverse neighbors.cuts(version, found.sources[at]) {
      invariant retell_all(all, found.passages, positions)

      spec before = all
      cut(edit all, at, kept)
      prove every nth, each in found.passages {
        retells(all, positions[nth], each.paragraphs, each, positions)
      } by {
        survives_cut(all, before, at, kept, positions[nth], each.paragraphs, each, positions)
      }
    }
  }

  all
}

fn Neighbors.note(edit self, version: Passage, sources: [Source]) {
  for at, source in sources {
    before: Neighbor = if at == 0 { :edge } else { :paragraph(sources[at - 1]) }
    @before.get_or_insert(source, Set()).add(before)
    @after.get_or_insert(source, Set()).add(next_after(at, version, sources))
  }
}

fn next_after(at: Size, version: Passage, sources: [Source]) -> Neighbor {
  if sources.get(at + 1) is some(next) { return :paragraph(next) }
  if version.has_plain_turn() { return :edge }
  if version.ending is some(ending) { return :ending(ending) }
  :choices(version.turns.filter_map(turn => turn.label))
}

// For each cut, how many of the version's paragraphs come before it.
fn Neighbors.cuts(self, version: Passage, sources: [Source]) -> List<Size> {
  var cuts = List<Size>()
  for at, source in sources {
    is_cut = match next_after(at, version, sources) {
      :paragraph(next) => @after[source].size > 1 or @before[next].size > 1
      :choices(_) | :ending(_) => @after[source].size > 1
      :edge => false
    }

    if is_cut { cuts.push(at + 1) }
  }

  cuts
}

// Moves all that follows the paragraphs that are kept into a new part.
fn cut(edit all: List<Passage>, at: Size, kept: Size) {
  require at < all.size, 0 < kept <= all[at].paragraphs.size
  require kept < all[at].paragraphs.size or not all[at].has_plain_turn()
  claim is_cut_from(all, old all, at, kept)
  claim if is_closed(old all) { is_closed(all) }

  onward = Turn { label: none, to: all.size }
  edit part = all[at]
  later = Passage {
    paragraphs: part.paragraphs.split_off(kept),
    turns: replace(edit part.turns, [onward]),
    ending: part.ending.take(),
  }

  all.push(later)
}
