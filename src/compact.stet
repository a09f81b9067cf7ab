// The booklet for --compact, in which passages with the same words share a heading.
import graph
import ./booklet
import ./cuts
import ./passage { Heading, Passage }
import ./versions { Versions }

pub type Compact { pub readonly passages: List<Passage>, pub readonly headings: List<Heading> }

pub fn bind(found: Versions) -> Compact {
  combined = booklet.bind(cuts.parts(found)).passages
  order = printing_order(combined)
  positions = List<Size>.filled_by(combined.size, at => {
    order.position(at) else panic("no turn leads to a passage")
  })

  passages = order.map(at => booklet.renumbered(combined[at], positions))
  Compact { passages, headings: headings_of(passages) }
}

// Those with the fewest turns from the beginning come first, but each moves up to follow the
// earlier ones with its words.
fn printing_order(passages: [Passage]) -> Set<Size> {
  nearest_first = graph.reachable<Size>([0], at => passages[at].turns.map(turn => turn.to)).keys()
  var order = Set<Size>()
  for _, alike in nearest_first.group_by(at => passages[at].wording()) { order.extend(alike) }
  order
}

fn headings_of(passages: [Passage]) -> List<Heading> {
  var headings = List<Heading>()
  for at, passage in passages {
    if edit headings.last() is some(heading)
        and passages[heading.first].wording() == passage.wording() {
      heading.last = at
    } else {
      headings.push(Heading { first: at, last: at })
    }
  }

  headings
}
