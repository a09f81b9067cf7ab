// A reading has the changes that a player carries out in its passage, and leaves the rest to the
// passages that it leads to.
part of reading

pub proof fn carries_out_no_more(
  reading: Reading,
  start: Start,
  story: Story,
  relevance: Relevance,
) {
  require relevance.covers(story), start.is_reached(story, relevance)
  require reading.is_right_from(start, story, relevance),
    reading.has_changes_from(start, story, relevance)
  claim every step: Size {
    if reading.carried_out.has(step) { is_carried_out(story, step) }
  }

  claim if reading.close is :onward(ways) {
    every way in ways { way.start.is_reached(story, relevance) }
  }

  prove every player: Player {
    if start.suits(relevance, player) and is_possible(story, player) {
      every step: Size {
        if reading.carried_out.has(step) { is_carried_out(story, step) }
      }
    }
  } by {
    prove every count in 0..reading.moves.count {
      then = player.after(story, count)
      if is_change(story, then.step) { is_carried_out(story, then.step) }
    } by {
      reach.reading_on_is_possible(story, player, count)
      reach.is_a_way(story, player.after(story, count), player.after(story, count).step, Moves {
        count: 1,
      })
    }
  }

  :onward(ways) = reading.close else return
  prove every player: Player {
    if start.suits(relevance, player) and is_possible(story, player) {
      every way in ways { way.start.is_reached(story, relevance) }
    }
  } by {
    last = player.after(story, reading.moves.count)
    prove every nth, way in ways { way.start.is_reached(story, relevance) } by {
      reach.turning_is_possible(story, relevance, last, nth)
    }
  }
}

// A change that's ahead of a player `count` moves into the passage is in it, or else is nearer from
// one of its turns.
pub proof fn carries_out_no_less(
  reading: Reading,
  story: Story,
  relevance: Relevance,
  player: Player,
  count: Int,
  step: Size,
  moves: Int,
) {
  require relevance.covers(story), reading.has_changes_of(player, story, relevance)
  require reading.close.matches(story, relevance, player.after(story, reading.moves.count))
  require 0 <= count <= reading.moves.count, is_change(story, step), player.paragraphs.size == 0
  require gets_to(story, player.after(story, count), step, moves)
  claim reading.carried_out.has(step)
    or (reading.close is :onward(ways) and any nth in 0..ways.size {
      any fewer in 0..moves + min(count, 1) {
        gets_to(story, player.after(story, reading.moves.count).turned(story, nth), step, fewer)
      }
    })

  decreases (max(moves, 0), count)

  here = player.after(story, count)
  if reading.carried_out.has(step) { return }
  if count < reading.moves.count {
    carries_out_no_less(reading, story, relevance, player, count + 1, step, moves - 1)
  } else if reading.close == :gap(:circle) {
    prove every earlier in 0..count {
      not are_alike(relevance, here, player.after(story, earlier))
    } by {
      if are_alike(relevance, here, player.after(story, earlier)) {
        reach.get_there_alike(story, relevance, here, player.after(story, earlier), step, moves)
        carries_out_no_less(reading, story, relevance, player, earlier, step, moves)
      }
    }
  } else if story.steps[here.step].kind is :say(_) {
    reach.get_there_alike(story, relevance, here, here.turned(story, 0), step, moves)
  } else if gets_to(story, here, step, moves - 1) {
    carries_out_no_less(reading, story, relevance, player, count, step, moves - 1)
  } else {
    prove any nth in 0..here.exits(story).size {
      gets_to(story, here.turned(story, nth), step, moves - 1)
    }
  }
}
