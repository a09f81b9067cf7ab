// What it means that some reader carries out a @set or @unset. This is only for claims, which hold
// the report to it.
import ./forgetting { are_alike }
import ./relevance { Relevance }
import ./score_sheet { Moves, Player, allows, player_at }
import ./story { Story }

// A player who begins with an empty score sheet can get to this step, which sets or unsets a fact.
pub spec fn is_carried_out(story: Story, step: Int) -> Bool {
  is_change(story, step) and can_reach(story, player_at(0, SpecSet()), step)
}

pub spec fn are_those_carried_out(steps: Set<Size>, story: Story) -> Bool {
  every step: Size { steps.has(step) == is_carried_out(story, step) }
}

pub spec fn is_change(story: Story, step: Int) -> Bool {
  story.steps.get(step) is some(here) and here.kind is :set(_)
}

pub spec fn can_reach(story: Story, player: Player, step: Int) -> Bool {
  any moves: Moves { gets_to(story, player, step, moves.count) }
}

// The player can be there in fewer moves than this, by reading on and taking any open choices.
pub spec fn gets_to(story: Story, player: Player, step: Int, moves: Int) -> Bool {
  decreases max(moves, 0)

  if moves <= 0 { return false }
  player.step == step
    or gets_to(story, player.moved(story), step, moves - 1)
    or any offer in player.open_choices(story) {
      gets_to(story, player_at(offer.first_step, player.sheet), step, moves - 1)
    }
}

// Wherever this player can get to, so can one who starts at the beginning.
pub spec fn is_possible(story: Story, player: Player) -> Bool {
  every step: Size {
    if can_reach(story, player, step) { can_reach(story, player_at(0, SpecSet()), step) }
  }
}

// A forgotten fact never changes where a player can get to.
pub proof fn get_there_alike(
  story: Story,
  relevance: Relevance,
  a: Player,
  b: Player,
  step: Int,
  moves: Int,
) {
  require relevance.covers(story), are_alike(relevance, a, b)
  claim if gets_to(story, a, step, moves) { gets_to(story, b, step, moves) }
  decreases max(moves, 0)

  if moves <= 0 { return }
  get_there_alike(story, relevance, a.moved(story), b.moved(story), step, moves - 1)
  choose_alike(story, relevance, a, b)
  prove every offer in a.open_choices(story) {
    if gets_to(story, player_at(offer.first_step, a.sheet), step, moves - 1) {
      gets_to(story, b, step, moves)
    }
  } by {
    get_there_alike(
      story,
      relevance,
      player_at(offer.first_step, a.sheet),
      player_at(offer.first_step, b.sheet),
      step,
      moves - 1,
    )
  }
}

proof fn choose_alike(story: Story, relevance: Relevance, a: Player, b: Player) {
  require relevance.covers(story), are_alike(relevance, a, b)
  claim every offer in a.open_choices(story) {
    b.open_choices(story).has(offer)
      and are_alike(
        relevance,
        player_at(offer.first_step, a.sheet),
        player_at(offer.first_step, b.sheet),
      )
  }

  if story.steps.get(a.step) is some(here) and here.kind is :offer(offers) {
    prove every offer in offers {
      allows(a.sheet, offer.condition) == allows(b.sheet, offer.condition)
    }
  }
}

pub proof fn reading_on_is_possible(story: Story, player: Player, count: Int) {
  require is_possible(story, player)
  claim is_possible(story, player.after(story, count))

  if count <= 0 { return }
  reading_on_is_possible(story, player, count - 1)
  prove every step: Size {
    every moves: Moves {
      if gets_to(story, player.after(story, count), step, moves.count) {
        can_reach(story, player.after(story, count - 1), step)
      }
    }
  } by {
    is_a_way(story, player.after(story, count - 1), step, Moves { count: moves.count + 1 })
  }
}

pub proof fn turning_is_possible(story: Story, relevance: Relevance, player: Player, nth: Int) {
  require relevance.covers(story), is_possible(story, player), 0 <= nth < player.exits(story).size
  claim is_possible(story, player.turned(story, nth))

  next = player.turned(story, nth)
  prove every step: Size {
    if can_reach(story, next, step) { can_reach(story, player, step) }
  } by {
    prove every moves: Moves {
      if gets_to(story, next, step, moves.count) { can_reach(story, player, step) }
    } by {
      if player.open_choices(story).size > 0 {
        is_a_way(story, player, step, Moves { count: moves.count + 1 })
      } else {
        get_there_alike(story, relevance, next, player, step, moves.count)
      }
    }
  }
}

pub proof fn is_a_way(story: Story, player: Player, step: Int, moves: Moves) {
  require gets_to(story, player, step, moves.count)
  claim can_reach(story, player, step)
}
