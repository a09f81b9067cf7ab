// Works out where each fact can still matter. Forgetting it everywhere else stops the facts of
// chapters gone by from multiplying the combinations to follow.
part proofs/relevance

import bitset { BitSet }
import ./facts { Facts }
import ./score_sheet { Moves }
import ./story { Story }

// For each fact, the steps from which it may be tested before it's next set or unset.
pub type Relevance { steps: Map<Text, BitSet> }

pub spec fn Relevance.remembers(self, fact: Text, step: Int) -> Bool {
  0 <= step <= 1 << 56 and @steps.get(fact) is some(steps) and steps.has(step)
}

// A fact is remembered wherever it's tested, and on every way there back to where it was changed.
pub spec fn Relevance.covers(self, story: Story) -> Bool {
  every fact: Text {
    every at, step in story.steps {
      (if step.tests(fact) { @remembers(fact, at) }) and every next: Size {
        if story.leads(at, next) and @remembers(fact, next) and not step.changes(fact) {
          @remembers(fact, at)
        }
      }
    }
  }
}

// Some way on from this step tests the fact within this many moves, and doesn't change it first.
pub spec fn can_matter(story: Story, fact: Text, at: Int, moves: Int) -> Bool {
  step = story.steps.get(at) else return false
  is_changed = step.kind is :set(term) and term.fact == fact
  step.tests(fact)
    or (moves > 0 and not is_changed and any next in 0..story.steps.size {
      story.leads(at, next) and can_matter(story, fact, next, moves - 1)
    })
}

pub fn Relevance.new(story: Story) -> Relevance {
  claim result.covers(story)

  // Nothing else is remembered, so nothing else counts toward the limit.
  claim every fact: Text {
    every at: Size {
      if result.remembers(fact, at) {
        any moves: Moves { can_matter(story, fact, at, moves.count) }
      }
    }
  }

  earlier = earlier_steps(story)
  tested = story.tests_by_fact()
  var steps = Map<Text, BitSet>()
  for fact, tests in tested {
    invariant every name: Text {
      if tested.has(name) and not _rest.has(name) { steps.has(name) }
    }

    invariant every name: Text {
      if steps.get(name) is some(found) {
        tested.get(name) is some(own) and reaches_back(found, story, name, own)
      }
    }

    steps[fact] = ways_to(story, earlier, fact, tests)
  }

  Relevance { steps }
}

// For each step, those that a reader might come from.
fn earlier_steps(story: Story) -> List<List<Size>> {
  claim reverses(result, story) and has_only_sources(result, story)

  var earlier = List.filled(story.steps.size, List<Size>())
  for step in 0..story.steps.size {
    invariant has_only_sources(earlier, story)
    invariant earlier.size == story.steps.size and every at in 0..step {
      every next: Size {
        if story.leads(at, next) { next < earlier.size and earlier[next].has(at) }
      }
    }

    onward = story.next_steps(step)
    for done, next in onward {
      invariant every each in onward[..done] {
        0 <= each < earlier.size and earlier[each].has(step)
      }

      earlier[next].push(step)
    }
  }

  earlier
}

// The steps from which a reader might get to one of the tests, with the fact unchanged.
fn ways_to(story: Story, earlier: [List<Size>], fact: Text, tests: [Size]) -> BitSet {
  proved require reverses(earlier, story), has_only_sources(earlier, story)
  proved require every at in tests { can_matter(story, fact, at, 0) }
  claim matters_at_each(result, story, fact)
  claim reaches_back(result, story, fact, tests)

  var found = BitSet.of(tests), queue = copy tests, done: Size = 0
  while done < queue.size {
    invariant every at in queue { can_matter(story, fact, at, done) }
    invariant done <= queue.size and tests.is_prefix_of(queue)
    invariant every at: Size { found.has(at) == queue.has(at) }
    invariant every nth in 0..done {
      queue[nth] < earlier.size and has_each(found, earlier[queue[nth]], story, fact)
    }

    prove every at in queue { can_matter(story, fact, at, done + 1) } by {
      matters_later(story, fact, at, done)
    }

    sources = earlier[queue[done]]
    for count, at in sources {
      invariant every each in queue { can_matter(story, fact, each, done + 1) }
      invariant has_each(found, sources[..count], story, fact)

      if not story.steps[at].changes(fact) and found.add(at) { queue.push(at) }
    }

    done += 1
  }

  found
}

pub fn Relevance.facts_at(self, step: Size, facts: Facts) -> Facts {
  claim every fact: Text {
    result.has(fact) == (facts.has(fact) and @remembers(fact, step))
  }

  facts.only(name => @steps.get(name) is some(steps) and steps.has(step))
}
