// Finds every version of every passage that a reader can reach.
part proofs/versions

import ./fidelity { is_faithful, says_the_same, tells }
import ./passage { Passage, Turn, is_closed, turns_stay_below }
import ./place { Place }
import ./reach { are_those_carried_out, gets_to, is_carried_out, is_change }
import ./reading {
  Gap, Reading, Start, Way, carries_out_no_less, carries_out_no_more, over_limit, read_passage,
}
import ./relevance { Relevance }
import ./score_sheet { Moves, Player, player_at }
import ./story { Limit, Story }

pub type Versions {
  pub readonly passages: List<Passage>,
  pub readonly starts: List<Start>,  // Where each passage begins.
  pub readonly stops: List<Stop>,  // And where it stops.
  pub readonly shown: Set<Place>,  // The paragraphs and choices that some reader sees.
  pub readonly carried_out: Set<Size>,  // The steps at which some reader sets or unsets a fact.
  pub readonly sources: List<List<Source>>,  // For each passage, those of its paragraphs.
}
  claim @starts.size == @passages.size and @stops.size == @passages.size
  claim is_closed(@passages)
  // Each unfinished passage has a reason for the report.
  claim every at, passage in @passages {
    (passage.ending == :unfinished) == (@stops[at].gap is not none)
  }

// Where a paragraph is written, as the position of its place in `shown`. All the copies of an
// included paragraph have one source, and the same words written elsewhere have another.
pub type Source = Size

pub data Stop { place: Place, gap: Gap? }

// The passage has the reading's text, and each turn leads to the version that begins with the very
// place and facts that the reader then has.
pub spec fn records(passage: Passage, reading: Reading, starts: [Start]) -> Bool {
  passage.paragraphs == reading.paragraphs and match reading.close {
    :onward(ways) => passage.ending is none and lead_to(passage.turns, ways, starts)
    :the_end => passage.ending == :the_end and passage.turns.size == 0
    :gap(_) => passage.ending == :unfinished and passage.turns.size == 0
  }
}

pub spec fn lead_to(turns: [Turn], ways: [Way], starts: [Start]) -> Bool {
  turns.size == ways.size and every at, turn in turns {
    turn.label == ways[at].label and turn.to < starts.size and starts[turn.to] == ways[at].start
  }
}

// These combinations include the beginning, and all that any of them leads to.
pub spec fn are_enough(
  combinations: [Start],
  story: Story,
  relevance: Relevance,
  limit: Limit,
) -> Bool {
  relevance.covers(story) and combinations.has(Start {}) and every start in combinations {
    read_passage(story, relevance, start, limit) returns reading
      and (if reading.close is :onward(ways) {
        every way in ways { combinations.has(way.start) }
      })
  }
}

pub fn explore(story: Story, limit: Limit) -> Versions {
  claim if succeeds { is_faithful(result.passages, story) }
  claim if succeeds { are_those_carried_out(result.carried_out, story) }
  claim if succeeds { 1 <= result.passages.size <= limit }
  claim if succeeds { result.starts[0] == Start {} }
  claim if succeeds {
    every at, passage in result.passages {
      if read_passage(story, Relevance(story), result.starts[at], limit) returns reading {
        records(passage, reading, result.starts)
      }
    }
  }

  // A story that's within the limit is never refused, and no combination is counted in vain.
  claim every combinations: List<Start> {
    if combinations.size <= limit and are_enough(combinations, story, Relevance(story), limit) {
      succeeds and result.passages.size <= combinations.size
    }
  }

  relevance = Relevance(story)

  // The starts that have no passage yet are the queue of a breadth-first search.
  var starts = Map<Start, ()>(), passages = List<Passage>()
  var stops = List<Stop>(), shown = Set<Place>(), carried_out = Set<Size>()
  var sources = List<List<Source>>()
  spec var readings: List<Reading> = []
  spec var longest = Moves { count: 0 }
  starts[Start {}] = ()
  spec first = player_at(0, SpecSet())
  prove Start {}.suits(relevance, first) and reach.is_possible(story, first)
  while passages.size < starts.size {
    invariant passages.size <= starts.size and passages.size <= limit
    invariant starts.size >= 1 and starts.keys()[0] == Start {}
    invariant every passage in passages { turns_stay_below(passage, starts.size) }
    invariant are_right(passages, readings, starts.keys(), story, relevance)
    invariant every each in readings { each.moves.count <= longest.count }
    invariant every at, passage in passages {
      if read_passage(story, relevance, starts.keys()[at], limit) returns earlier {
        records(passage, earlier, starts.keys())
      }
    }

    invariant are_needed(starts.keys(), story, relevance, limit)
    invariant every start in starts.keys() { start.is_reached(story, relevance) }
    invariant has_their_changes(carried_out, readings, starts.keys(), story, relevance)
    invariant every step: Size {
      if carried_out.has(step) { is_carried_out(story, step) }
    }

    prove every combinations: List<Start> {
      if are_enough(combinations, story, relevance, limit) { starts.size <= combinations.size }
    } by {
      pigeonhole(starts.keys(), start => start, combinations)
    }

    if starts.size > limit { fail over_limit(story, starts.keys()) }

    reading = read_passage(story, relevance, starts.key_at(passages.size), limit)
    proof carries_out_no_more(reading, starts.keys()[passages.size], story, relevance)
    spec readings += [reading]
    spec longest = Moves { count: max(longest.count, reading.moves.count) }
    passages.push(linked(reading, edit starts))
    gap: Gap? = if reading.close is :gap(why) { why } else { none }
    stops.push(Stop { place: reading.closes_at, gap })
    shown.extend(reading.paragraph_places)
    shown.extend(reading.choice_places)
    sources.push(sources_of(reading.paragraph_places, shown))
    carried_out.add_all(reading.carried_out)
  }

  prove every combinations: List<Start> {
    if are_enough(combinations, story, relevance, limit) { starts.size <= combinations.size }
  } by {
    pigeonhole(starts.keys(), start => start, combinations)
  }

  prove every turns: Moves { tells(passages, 0, story, first, turns.count, longest.count) } by {
    tell_the_story(
      passages,
      readings,
      starts.keys(),
      story,
      relevance,
      0,
      first,
      turns.count,
      longest.count,
    )
  }

  prove every step: Size {
    every moves: Moves {
      if is_change(story, step) and gets_to(story, first, step, moves.count) {
        carried_out.has(step)
      }
    }
  } by {
    miss_no_change(
      carried_out,
      passages,
      readings,
      starts.keys(),
      story,
      relevance,
      0,
      first,
      step,
      moves.count,
    )
  }

  Versions { passages, starts: starts.keys(), stops, shown, carried_out, sources }
}

fn sources_of(places: [Place], shown: Set<Place>) -> List<Source> {
  places.map(place => shown.position(place) else panic("a paragraph wasn't noted as shown"))
}

// Turns each way onward into a position among the starts, adding those that are new.
fn linked(reading: Reading, edit starts: Map<Start, ()>) -> Passage {
  claim (old starts).keys().is_prefix_of(starts.keys())
  claim records(result, reading, starts.keys())
  claim every start in starts.keys() {
    (old starts).has(start)
      or (reading.close is :onward(ways) and any way in ways { way.start == start })
  }

  var passage = Passage { paragraphs: reading.paragraphs }
  match reading.close {
    :onward(ways) => for way in ways {
      passage.turns.push(Turn { label: way.label, to: starts.position_or_insert(way.start, ()) })
    }
    :the_end => passage.ending = :the_end
    :gap(_) => passage.ending = :unfinished
  }

  passage
}
