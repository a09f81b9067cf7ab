// Finds every version of every passage that a reader can reach.
import ./passage { Ending, Passage, Turn, is_closed, turns_stay_below }
import ./place { Place }
import ./reading { Gap, Reading, Start, over_limit, read_passage }
import ./relevance { Relevance }
import ./story { Limit, Story }

pub type Versions {
  pub readonly passages: List<Passage>,
  pub readonly starts: List<Start>,  // Where each passage begins.
  pub readonly stops: List<Stop>,    // And where it stops.
  pub readonly shown: Set<Place>,    // The paragraphs and choices that some reader sees.
}
  claim @starts.size == @passages.size and @stops.size == @passages.size
  claim is_closed(@passages)

pub data Stop { place: Place, gap: Gap? }

pub fn explore(story: Story, limit: Limit) -> Versions {
  claim if succeeds { 1 <= result.passages.size <= limit }

  relevance = Relevance(story)

  // The starts that have no passage yet are the queue of a breadth-first search.
  var starts = Map<Start, ()>(), passages = List<Passage>()
  var stops = List<Stop>(), shown = Set<Place>()
  starts[Start {}] = ()
  while passages.size < starts.size {
    if starts.size > limit { fail over_limit(story, starts.keys()) }

    reading = read_passage(story, relevance, starts.key_at(passages.size), limit)
    passages.push(linked(reading, edit starts))
    gap: Gap? = if reading.close is :gap(why) { why } else { none }
    stops.push(Stop { place: reading.closes_at, gap })
    shown.extend(reading.shown)
  }

  Versions { passages, starts: starts.keys(), stops, shown }
}

// Turns each way onward into a position among the starts, adding those that are new.
fn linked(reading: Reading, edit starts: Map<Start, ()>) -> Passage {
  var passage = Passage { paragraphs: reading.paragraphs }
  match reading.close {
    :onward(ways) => for way in ways {
      passage.turns.push(Turn { label: way.label, to: starts.position_or_insert(way.start, ()) })
    }
    :the_end => passage.ending = :the_end
    :gap(_) => passage.ending = :unfinished
  }

  passage
}
