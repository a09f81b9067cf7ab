// Works out where each fact can still matter. Forgetting it everywhere else stops the facts of
// chapters gone by from multiplying the combinations to follow.
import bitset { BitSet }
import graph { Graph }
import ./facts { Facts }
import ./story { Story }

// For each fact, the steps from which it may be tested before it's next set or unset.
pub type Relevance { steps: Map<Text, BitSet> }

pub fn Relevance.new(story: Story) -> Relevance {
  earlier = Graph
    .filled_by(story.steps.size, (edges, step) => edges.add_all(story.next_steps(step)))
    .reversed()
  var steps = Map<Text, BitSet>()
  for fact, tests in story.tests_by_fact() {
    matters_at = graph.reachable(tests, step => {
      earlier.successors(step)
        .map(each => Size(each))
        .filter(each => not story.steps[each].changes(fact))
    })

    steps[fact] = BitSet.of(matters_at.keys())
  }

  Relevance { steps }
}

pub fn Relevance.facts_at(self, step: Size, facts: Facts) -> Facts {
  facts.only(name => @steps.get(name) is some(steps) and steps.has(step))
}
