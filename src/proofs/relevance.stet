// What the search back from each test keeps true.
part of relevance

spec fn reverses(earlier: [List<Size>], story: Story) -> Bool {
  earlier.size == story.steps.size and every at in 0..story.steps.size {
    every next: Size {
      if story.leads(at, next) { next < earlier.size and earlier[next].has(at) }
    }
  }
}

spec fn has_only_sources(earlier: [List<Size>], story: Story) -> Bool {
  every next, sources in earlier {
    every at in sources { story.leads(at, next) }
  }
}

spec fn matters_at_each(found: BitSet, story: Story, fact: Text) -> Bool {
  every at: Size {
    if found.has(at) {
      any moves: Moves { can_matter(story, fact, at, moves.count) }
    }
  }
}

proof fn matters_later(story: Story, fact: Text, at: Int, moves: Int) {
  require can_matter(story, fact, at, moves)
  claim can_matter(story, fact, at, moves + 1)
  decreases max(moves, 0)

  if moves <= 0 { return }
  prove every next in 0..story.steps.size {
    if can_matter(story, fact, next, moves - 1) { can_matter(story, fact, next, moves) }
  } by {
    matters_later(story, fact, next, moves - 1)
  }
}

spec fn reaches_back(found: BitSet, story: Story, fact: Text, tests: [Size]) -> Bool {
  (every at in tests { found.has(at) }) and every at, step in story.steps {
    every next: Size {
      if story.leads(at, next) and found.has(next) and not step.changes(fact) { found.has(at) }
    }
  }
}

spec fn has_each(found: BitSet, sources: [Size], story: Story, fact: Text) -> Bool {
  every at in sources {
    at < story.steps.size and (story.steps[at].changes(fact) or found.has(at))
  }
}
