// What it means that some reader carries out a @set or @unset. This is only for claims, which hold
// the report to it.
part proofs/reach

import ./forgetting { are_alike }
import ./relevance { Relevance }
import ./score_sheet { Moves, Player, allows, player_at }
import ./story { Story }

// A player who begins with an empty score sheet can get to this step, which sets or unsets a fact.
pub spec fn is_carried_out(story: Story, step: Int) -> Bool {
  is_change(story, step) and can_reach(story, player_at(0, SpecSet()), step)
}

pub spec fn are_those_carried_out(steps: Set<Size>, story: Story) -> Bool {
  every step: Size { steps.has(step) == is_carried_out(story, step) }
}

pub spec fn is_change(story: Story, step: Int) -> Bool {
  story.steps.get(step) is some(here) and here.kind is :set(_)
}

pub spec fn can_reach(story: Story, player: Player, step: Int) -> Bool {
  any moves: Moves { gets_to(story, player, step, moves.count) }
}

// The player can be there in fewer moves than this, by reading on and taking any open choices.
pub spec fn gets_to(story: Story, player: Player, step: Int, moves: Int) -> Bool {
  decreases max(moves, 0)

  if moves <= 0 { return false }
  player.step == step
    or gets_to(story, player.moved(story), step, moves - 1)
    or any offer in player.open_choices(story) {
      gets_to(story, player_at(offer.first_step, player.sheet), step, moves - 1)
    }
}

// Wherever this player can get to, so can one who starts at the beginning.
pub spec fn is_possible(story: Story, player: Player) -> Bool {
  every step: Size {
    if can_reach(story, player, step) { can_reach(story, player_at(0, SpecSet()), step) }
  }
}
