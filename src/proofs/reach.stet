// Where a player can get to doesn't depend on forgotten facts, and a possible player stays possible
// after reading on or taking a turn.
part of reach

// A forgotten fact never changes where a player can get to.
pub proof fn get_there_alike(
  story: Story,
  relevance: Relevance,
  a: Player,
  b: Player,
  step: Int,
  moves: Int,
) {
  require relevance.covers(story), are_alike(relevance, a, b)
  claim if gets_to(story, a, step, moves) { gets_to(story, b, step, moves) }
  decreases max(moves, 0)

  if moves <= 0 { return }
  get_there_alike(story, relevance, a.moved(story), b.moved(story), step, moves - 1)
  choose_alike(story, relevance, a, b)
  prove every offer in a.open_choices(story) {
    if gets_to(story, player_at(offer.first_step, a.sheet), step, moves - 1) {
      gets_to(story, b, step, moves)
    }
  } by {
    get_there_alike(
      story,
      relevance,
      player_at(offer.first_step, a.sheet),
      player_at(offer.first_step, b.sheet),
      step,
      moves - 1,
    )
  }
}

proof fn choose_alike(story: Story, relevance: Relevance, a: Player, b: Player) {
  require relevance.covers(story), are_alike(relevance, a, b)
  claim every offer in a.open_choices(story) {
    b.open_choices(story).has(offer)
      and are_alike(
        relevance,
        player_at(offer.first_step, a.sheet),
        player_at(offer.first_step, b.sheet),
      )
  }

  if story.steps.get(a.step) is some(here) and here.kind is :offer(offers) {
    prove every offer in offers {
      allows(a.sheet, offer.condition) == allows(b.sheet, offer.condition)
    }
  }
}

pub proof fn reading_on_is_possible(story: Story, player: Player, count: Int) {
  require is_possible(story, player)
  claim is_possible(story, player.after(story, count))

  if count <= 0 { return }
  reading_on_is_possible(story, player, count - 1)
  prove every step: Size {
    every moves: Moves {
      if gets_to(story, player.after(story, count), step, moves.count) {
        can_reach(story, player.after(story, count - 1), step)
      }
    }
  } by {
    is_a_way(story, player.after(story, count - 1), step, Moves { count: moves.count + 1 })
  }
}

pub proof fn turning_is_possible(story: Story, relevance: Relevance, player: Player, nth: Int) {
  require relevance.covers(story), is_possible(story, player), 0 <= nth < player.exits(story).size
  claim is_possible(story, player.turned(story, nth))

  next = player.turned(story, nth)
  prove every step: Size {
    if can_reach(story, next, step) { can_reach(story, player, step) }
  } by {
    prove every moves: Moves {
      if gets_to(story, next, step, moves.count) { can_reach(story, player, step) }
    } by {
      if player.open_choices(story).size > 0 {
        is_a_way(story, player, step, Moves { count: moves.count + 1 })
      } else {
        get_there_alike(story, relevance, next, player, step, moves.count)
      }
    }
  }
}

pub proof fn is_a_way(story: Story, player: Player, step: Int, moves: Moves) {
  require gets_to(story, player, step, moves.count)
  claim can_reach(story, player, step)
}
