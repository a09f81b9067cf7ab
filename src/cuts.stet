// Cuts versions into parts, so that a paragraph has the same words around it in every part that
// it's in.
import ./passage { Passage, Turn }
import ./versions { Source, Versions }

// What's next to a paragraph in a version. `edge` is the top of the version, or a plain turn.
type Neighbor = paragraph(Source) | close(Passage) | edge

// All that's ever found on each side of each paragraph.
type Neighbors {
  before: Map<Source, Set<Neighbor>> = Map(),
  after: Map<Source, Set<Neighbor>> = Map(),
}

// Each version's first part takes its position, so turns needn't change. The other parts follow.
pub fn parts(found: Versions) -> List<Passage> {
  var neighbors = Neighbors {}
  for at, version in found.passages { neighbors.note(version, found.sources[at]) }

  var all = List.filled(found.passages.size, Passage {})
  for at, version in found.passages {
    first = cut(version, neighbors.cuts(version, found.sources[at]), edit all)
    all[at] = first
  }

  all
}

fn Neighbors.note(edit self, version: Passage, sources: [Source]) {
  for at, source in sources {
    before: Neighbor = if at == 0 { :edge } else { :paragraph(sources[at - 1]) }
    @before.get_or_insert(source, Set()).add(before)
    @after.get_or_insert(source, Set()).add(next_after(at, version, sources))
  }
}

fn next_after(at: Size, version: Passage, sources: [Source]) -> Neighbor {
  if sources.get(at + 1) is some(next) { return :paragraph(next) }
  if version.turns is [Turn { label: none, .. }] { return :edge }
  :close(Passage { turns: version.turns, ending: version.ending }.wording())
}

// The positions of the paragraphs that have a cut after them.
fn Neighbors.cuts(self, version: Passage, sources: [Source]) -> List<Size> {
  var cuts = List<Size>()
  for at, source in sources {
    is_cut = match next_after(at, version, sources) {
      :paragraph(next) => @after[source].size > 1 or @before[next].size > 1
      :close(_) => @after[source].size > 1
      :edge => false
    }

    if is_cut { cuts.push(at) }
  }

  cuts
}

// Returns the first part, and adds the others to `all`.
fn cut(take version: Passage, cuts: [Size], edit all: List<Passage>) -> Passage {
  for at in reverse cuts {
    paragraphs = version.paragraphs.split_off(at + 1)
    onward = Turn { label: none, to: all.size }
    all.push(Passage { paragraphs, turns: version.turns, ending: version.ending })
    version.turns = [onward]
    version.ending = none
  }

  version
}
