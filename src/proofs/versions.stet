// From single passages to every route through them.
part of versions

// Each passage is right for every player whom its start suits.
spec fn are_right(
  passages: [Passage],
  readings: [Reading],
  starts: [Start],
  story: Story,
  relevance: Relevance,
) -> Bool {
  readings.size == passages.size
    and passages.size <= starts.size
    and every at, passage in passages {
      records(passage, readings[at], starts)
        and readings[at].is_right_from(starts[at], story, relevance)
    }
}

proof fn tell_the_story(
  passages: [Passage],
  readings: [Reading],
  starts: [Start],
  story: Story,
  relevance: Relevance,
  at: Int,
  player: Player,
  turns: Int,
  longest: Int,
) {
  require are_right(passages, readings, starts, story, relevance), passages.size == starts.size
  require 0 <= at < starts.size, starts[at].suits(relevance, player)
  require every reading in readings { reading.moves.count <= longest }
  claim tells(passages, at, story, player, turns, longest)
  decreases max(turns, 0)

  if turns <= 0 { return }
  passage = passages[at]
  prove every moves in 0..=longest {
    if readings[at].matches(story, relevance, player.after(story, moves)) {
      tells(passages, at, story, player, turns, longest)
    }
  } by {
    then = player.after(story, moves)
    prove every nth, turn in passage.turns {
      tells(passages, turn.to, story, then.turned(story, nth), turns - 1, longest)
    } by {
      tell_the_story(
        passages,
        readings,
        starts,
        story,
        relevance,
        turn.to,
        then.turned(story, nth),
        turns - 1,
        longest,
      )
    }
  }
}

spec fn are_needed(starts: [Start], story: Story, relevance: Relevance, limit: Limit) -> Bool {
  every combinations: List<Start> {
    if are_enough(combinations, story, relevance, limit) {
      every start in starts { combinations.has(start) }
    }
  }
}

spec fn has_their_changes(
  changes: Set<Size>,
  readings: [Reading],
  starts: [Start],
  story: Story,
  relevance: Relevance,
) -> Bool {
  readings.size <= starts.size and every at, reading in readings {
    reading.has_changes_from(starts[at], story, relevance) and every step: Size {
      if reading.carried_out.has(step) { changes.has(step) }
    }
  }
}

proof fn miss_no_change(
  changes: Set<Size>,
  passages: [Passage],
  readings: [Reading],
  starts: [Start],
  story: Story,
  relevance: Relevance,
  at: Int,
  player: Player,
  step: Size,
  moves: Int,
) {
  require are_right(passages, readings, starts, story, relevance), passages.size == starts.size
  require has_their_changes(changes, readings, starts, story, relevance), relevance.covers(story)
  require 0 <= at < starts.size, starts[at].suits(relevance, player)
  require is_change(story, step), gets_to(story, player, step, moves)
  claim changes.has(step)
  decreases max(moves, 0)

  carries_out_no_less(readings[at], story, relevance, player, 0, step, moves)
  last = player.after(story, readings[at].moves.count)
  prove every nth in 0..passages[at].turns.size {
    every fewer in 0..moves {
      if gets_to(story, last.turned(story, nth), step, fewer) { changes.has(step) }
    }
  } by {
    miss_no_change(
      changes,
      passages,
      readings,
      starts,
      story,
      relevance,
      passages[at].turns[nth].to,
      last.turned(story, nth),
      step,
      fewer,
    )
  }
}
