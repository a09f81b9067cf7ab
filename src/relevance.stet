// Works out where each fact can still matter. Forgetting it everywhere else stops the facts of
// chapters gone by from multiplying the combinations to follow.
import bitset { BitSet }
import ./facts { Facts }
import ./story { Story }

// For each fact, the steps from which it may be tested before it's next set or unset.
pub type Relevance { steps: Map<Text, BitSet> }

pub spec fn Relevance.remembers(self, fact: Text, step: Int) -> Bool {
  0 <= step <= 1 << 56 and @steps.get(fact) is some(steps) and steps.has(step)
}

// A fact is remembered wherever it's tested, and on every way there back to where it was changed.
pub spec fn Relevance.covers(self, story: Story) -> Bool {
  every fact: Text {
    every at, step in story.steps {
      (if step.tests(fact) { @remembers(fact, at) }) and every next: Size {
        if story.leads(at, next) and @remembers(fact, next) and not step.changes(fact) {
          @remembers(fact, at)
        }
      }
    }
  }
}

pub fn Relevance.new(story: Story) -> Relevance {
  claim result.covers(story)

  earlier = earlier_steps(story)
  tested = story.tests_by_fact()
  var steps = Map<Text, BitSet>()
  for fact, tests in tested {
    invariant every name: Text {
      if tested.has(name) and not _rest.has(name) { steps.has(name) }
    }

    invariant every name: Text {
      if steps.get(name) is some(found) {
        tested.get(name) is some(own) and reaches_back(found, story, name, own)
      }
    }

    steps[fact] = ways_to(story, earlier, fact, tests)
  }

  Relevance { steps }
}

spec fn reverses(earlier: [List<Size>], story: Story) -> Bool {
  earlier.size == story.steps.size and every at in 0..story.steps.size {
    every next: Size {
      if story.leads(at, next) { next < earlier.size and earlier[next].has(at) }
    }
  }
}

// For each step, those that a reader might come from.
fn earlier_steps(story: Story) -> List<List<Size>> {
  claim reverses(result, story)

  var earlier = List.filled(story.steps.size, List<Size>())
  for step in 0..story.steps.size {
    invariant earlier.size == story.steps.size and every at in 0..step {
      every next: Size {
        if story.leads(at, next) { next < earlier.size and earlier[next].has(at) }
      }
    }

    spec before = earlier
    onward = story.next_steps(step)
    for done, next in onward {
      invariant earlier.size == before.size
      invariant every each in onward[..done] {
        0 <= each < earlier.size and earlier[each].has(step)
      }

      invariant every at, sources in before { sources.is_prefix_of(earlier[at]) }

      earlier[next].push(step)
    }
  }

  earlier
}

spec fn reaches_back(found: BitSet, story: Story, fact: Text, tests: [Size]) -> Bool {
  (every at in tests { found.has(at) }) and every at, step in story.steps {
    every next: Size {
      if story.leads(at, next) and found.has(next) and not step.changes(fact) { found.has(at) }
    }
  }
}

// The steps from which a reader might get to one of the tests, with the fact unchanged.
fn ways_to(story: Story, earlier: [List<Size>], fact: Text, tests: [Size]) -> BitSet {
  proved require reverses(earlier, story)
  claim reaches_back(result, story, fact, tests)

  var found = BitSet.of(tests), queue = copy tests, done: Size = 0
  while done < queue.size {
    invariant done <= queue.size and tests.is_prefix_of(queue)
    invariant every at: Size { found.has(at) == queue.has(at) }
    invariant every nth in 0..done {
      queue[nth] < earlier.size and has_each(found, earlier[queue[nth]], story, fact)
    }

    spec before = queue
    sources = earlier[queue[done]]
    for count, at in sources {
      invariant before.is_prefix_of(queue)
      invariant every each: Size { found.has(each) == queue.has(each) }
      invariant every nth in 0..done { has_each(found, earlier[before[nth]], story, fact) }
      invariant has_each(found, sources[..count], story, fact)

      if not story.steps[at].changes(fact) and found.add(at) { queue.push(at) }
    }

    done += 1
  }

  found
}

spec fn has_each(found: BitSet, sources: [Size], story: Story, fact: Text) -> Bool {
  every at in sources {
    at < story.steps.size and (story.steps[at].changes(fact) or found.has(at))
  }
}

pub fn Relevance.facts_at(self, step: Size, facts: Facts) -> Facts {
  claim every fact: Text {
    result.has(fact) == (facts.has(fact) and @remembers(fact, step))
  }

  facts.only(name => @steps.get(name) is some(steps) and steps.has(step))
}
