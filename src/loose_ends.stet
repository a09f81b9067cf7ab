// Finds the threads that don't come to an ending, the facts that are only half used, the turn-to
// numbers that writers typed themselves, and the marks that do nothing.
import graph { Graph }
import unicode
import ./facts { Term }
import ./notation { Prose, without_invisibles }
import ./outline { Manuscript, Piece }
import ./passage { Passage }
import ./place { Place }
import ./reach { are_those_carried_out, is_carried_out }
import ./reading { Gap }
import ./story { Step, Story }
import ./versions { Stop, Versions }

// `route` has the choices of one reader who meets it.
pub data LooseEnd { place: Place, problem: Problem, route: List<Text> = [] }

pub type Problem =
  | gap(Gap)
  | trap
  | never_set(fact: Text)
  | never_tested(fact: Text)
  | only_unset(fact: Text)
  | typed_turn(number: Text)
  | misplaced_mark(Text)
  | not_carried_out(Term)

// Each is listed once, however many versions have it.
pub fn find(story: Story, versions: Versions, manuscript: Manuscript) -> List<LooseEnd> {
  claim lists_each_gap(result, versions.stops)
  claim if are_those_carried_out(versions.carried_out, story) { lists_idle_changes(result, story) }

  shown = manuscript.pieces_at(versions.shown)
  ends = loose_threads(versions)
    + half_used_facts(story)
    + typed_turns(shown)
    + misplaced_marks(manuscript.printed_prose(shown))
    + idle_changes(story, versions.carried_out)
  by_file_and_line(ends)
}

// No thread that stops short is left out.
spec fn lists_each_gap(ends: [LooseEnd], stops: [Stop]) -> Bool {
  every stop in stops {
    if stop.gap is some(gap) {
      any end in ends { end.place == stop.place and end.problem == :gap(gap) }
    }
  }
}

// A @set or @unset is listed just when no reader carries out any copy of its line.
pub spec fn lists_idle_changes(ends: [LooseEnd], story: Story) -> Bool {
  lists_idle_among(ends, story, story.steps)
}

pub spec fn lists_idle_among(ends: [LooseEnd], story: Story, steps: [Step]) -> Bool {
  (every step in steps {
    if step.kind is :set(term) and is_idle(story, step.place) {
      ends.has(LooseEnd { place: step.place, problem: :not_carried_out(term) })
    }
  })
    and every end in ends {
      if end.problem is :not_carried_out(term) {
        is_idle(story, end.place)
          and any step in story.steps { step.place == end.place and step.kind == :set(term) }
      }
    }
}

pub spec fn is_idle(story: Story, place: Place) -> Bool {
  opaque
  every at, step in story.steps {
    if step.place == place { not is_carried_out(story, at) }
  }
}

// Those on one line keep their order.
fn by_file_and_line(ends: [LooseEnd]) -> List<LooseEnd> {
  claim every end in ends { result.has(end) }
  claim every end in result { ends.has(end) }

  ends.sorted_by(end => (end.place.file, end.place.line))
}

fn loose_threads(versions: Versions) -> List<LooseEnd> {
  claim lists_each_gap(result, versions.stops)
  claim every end in result { end.problem is :gap(_) | :trap }

  var first_versions = Map<(Place, Problem), Size>()
  for version, stop in versions.stops {
    invariant has_each_gap(first_versions, versions.stops[..version])

    if stop.gap is some(gap) {
      _ = first_versions.get_or_insert((stop.place, :gap(gap)), version)
    }
  }

  for version in traps(versions.passages) {
    invariant has_each_gap(first_versions, versions.stops)

    _ = first_versions.get_or_insert((versions.stops[version].place, :trap), version)
  }

  arrivals = first_arrivals(versions.passages)
  first_versions.map(((place, problem), version) => {
    LooseEnd { place, problem, route: route_to(version, arrivals) }
  })
}

spec fn has_each_gap(found: Map<(Place, Problem), Size>, stops: [Stop]) -> Bool {
  every stop in stops {
    if stop.gap is some(gap) { found.has((stop.place, :gap(gap))) }
  }
}

// A trap is a ring of passages that lead only to each other. Returns the first passage of each.
fn traps(passages: [Passage]) -> List<Size> {
  rings = Graph
    .of(passages, (edges, passage) => edges.add_all(passage.turns.map(turn => turn.to)))
    .strongly_connected_components().labels
  var firsts = Map<u32, Size>(), can_leave = Set<u32>()
  for at, passage in passages {
    _ = firsts.get_or_insert(rings[at], at)
    if passage.ending is not none or passage.turns.any(turn => rings[turn.to] != rings[at]) {
      can_leave.add(rings[at])
    }
  }

  firsts.filter((ring, _) => not can_leave.has(ring)).values()
}

type Arrival { from: Size, label: Text? }

// Versions are in the order of their discovery, so each but the first is reached from an earlier
// one.
fn first_arrivals(passages: [Passage]) -> Map<Size, Arrival> {
  var arrivals = Map<Size, Arrival>()
  for from, passage in passages {
    for turn in passage.turns {
      if turn.to > from {
        _ = arrivals.get_or_insert(turn.to, Arrival { from, label: turn.label })
      }
    }
  }

  arrivals
}

// A whole route could be thousands of choices long, so this gives just the last few.
const route_length = 8

fn route_to(version: Size, arrivals: Map<Size, Arrival>) -> List<Text> {
  var labels = List<Text>(), at = version
  while labels.size <= route_length and arrivals.get(at) is some(arrival) {
    if arrival.label is some(label) {
      labels.push(if labels.size < route_length { label } else { "..." })
    }

    at = arrival.from
  }

  labels.reversed()
}

// A misspelled fact shows up as one of these.
fn half_used_facts(story: Story) -> List<LooseEnd> {
  claim every end in result {
    end.problem is :never_set(_) | :never_tested(_) | :only_unset(_)
  }

  tests = story.tests_by_fact()
  var ends = List<LooseEnd>(), set_facts = Set<Text>()
  for step in story.steps {
    :set(term) = step.kind else continue
    if term.is_set and set_facts.add(term.fact) and not tests.has(term.fact) {
      ends.push(LooseEnd { place: step.place, problem: :never_tested(term.fact) })
    }
  }

  for fact, steps in tests {
    if set_facts.has(fact) { continue }
    ends.push(LooseEnd {
      place: story.steps[steps[0]].place_of_test(fact),
      problem: :never_set(fact),
    })
  }

  var unset_facts = Set<Text>()
  for step in story.steps {
    :set(term) = step.kind else continue
    if not set_facts.has(term.fact) and not tests.has(term.fact) and unset_facts.add(term.fact) {
      ends.push(LooseEnd { place: step.place, problem: :only_unset(term.fact) })
    }
  }

  ends
}

// A reader would follow these like any other turn, but no writer can know a passage's number.
fn typed_turns(pieces: [read Piece]) -> List<LooseEnd> {
  claim every end in result { end.problem is :typed_turn(_) }

  pieces.filter_map(piece => {
    LooseEnd { place: piece.place, problem: :typed_turn(try turn_number(piece.prose.text)) }
  })
}

// The first number that follows the words "turn to".
fn turn_number(text: Str) -> Text? {
  seen = without_invisibles(text)
  words = unicode.words(seen)
  for at in 2..words.size {
    if not words[at - 1].equals_no_case_ascii("to") { continue }
    (_, verb) = unicode.split_suffix_where(words[at - 2], unicode.is_letter)
    (number, _) = unicode.split_prefix_where(words[at], unicode.is_digit)
    if verb.equals_no_case_ascii("turn") and not number.is_empty() { return number }
  }

  none
}

fn misplaced_marks(printed: [read Prose]) -> List<LooseEnd> {
  claim every end in result { end.problem is :misplaced_mark(_) }

  printed
    .flat_map(prose => prose.misplaced_marks)
    .map(found => LooseEnd { place: found.place, problem: :misplaced_mark(found.mark) })
}

// A file that's included several times has a step for each copy of a line, and any one will do.
fn idle_changes(story: Story, carried_out: Set<Size>) -> List<LooseEnd> {
  claim if are_those_carried_out(carried_out, story) { lists_idle_changes(result, story) }

  used = Set.of(carried_out.keys().map(at => story.steps[at].place))
  prove if are_those_carried_out(carried_out, story) {
    every step in story.steps { used.has(step.place) != is_idle(story, step.place) }
  }

  var idle = Set<LooseEnd>()
  for at, step in story.steps {
    invariant if are_those_carried_out(carried_out, story) {
      lists_idle_among(idle.keys(), story, story.steps[..at])
    }

    if step.kind is :set(term) and not used.has(step.place) {
      idle.add(LooseEnd { place: step.place, problem: :not_carried_out(term) })
    }
  }

  idle.keys()
}
