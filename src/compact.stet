// The booklet for --compact, in which passages with the same words share a heading.
part proofs/compact

import graph
import ./booklet { stand_for_all }
import ./cuts
import ./passage { Heading, Passage, are_under, is_closed }
import ./retelling { closes_like, retell_all, retells }
import ./versions { Versions }

pub type Compact {
  pub readonly passages: List<Passage>,
  pub readonly headings: List<Heading>,
  pub readonly positions: List<Int>,  // For each version, the passage that it begins with.
}
  claim is_closed(@passages) and are_under(@passages, @headings)

pub fn bind(found: Versions) -> Compact {
  claim retell_all(result.passages, found.passages, result.positions)

  parts = cuts.parts(found)
  combined = booklet.bind(parts)
  (passages, moved_to) = reordered(combined.passages, printing_order(combined.passages))
  positions = List<Int>.filled_by(found.passages.size, at => moved_to[combined.positions[at]])

  spec uncombined = range_list(0, found.passages.size)
  spec unordered = uncombined.map(at => Int(combined.positions.get(at) else 0))
  proof still_retell_all(
    combined.passages, parts, combined.positions, found.passages, uncombined, unordered,
  )
  proof still_retell_all(
    passages, combined.passages, moved_to, found.passages, unordered, positions,
  )
  Compact { headings: headings_of(passages), passages, positions }
}

// Also returns where each passage has moved to.
fn reordered(passages: [Passage], order: Set<Size>) -> (List<Passage>, List<Size>) {
  proved require is_closed(passages)
  require if passages.size > 0 { order.position(0) == 0 }
  claim is_closed(result.0) and stand_for_all(result.0, passages, result.1)
  claim if passages.size > 0 { result.1[0] == 0 }

  moved_to = List<Size>.filled_by(passages.size, at => {
    order.position(at) else panic("no turn leads to a passage")
  })

  (order.keys().map(at => booklet.renumbered(passages[at], moved_to)), moved_to)
}

// Those with the fewest turns from the beginning come first, but each moves up to follow the
// earlier ones with its words.
fn printing_order(passages: [Passage]) -> Set<Size> {
  nearest_first = graph.reachable<Size>([0], at => passages[at].turns.map(turn => turn.to)).keys()
  var order = Set<Size>()
  for _, alike in nearest_first.group_by(at => passages[at].wording()) { order.extend(alike) }
  order
}

fn headings_of(passages: [Passage]) -> List<Heading> {
  claim are_under(passages, result)

  var headings = List<Heading>()
  for at, passage in passages {
    if edit headings.last() is some(heading)
        and passages[heading.first].wording() == passage.wording() {
      heading.last = at
    } else {
      headings.push(Heading { first: at, last: at })
    }
  }

  headings
}
