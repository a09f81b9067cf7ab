// What it means that two players differ only in forgotten facts, and that one wanders through
// silent jumps. This is only for claims.
part proofs/forgetting

import ./relevance { Relevance }
import ./score_sheet { Moves, Player, allows, is_silent }
import ./story { Story }

// They're at the same step, and their sheets differ only in facts that are forgotten there.
pub spec fn are_alike(relevance: Relevance, a: Player, b: Player) -> Bool {
  a.step == b.step and every fact: Text {
    if relevance.remembers(fact, a.step) { a.sheet.has(fact) == b.sheet.has(fact) }
  }
}

pub spec fn is_silent_between(story: Story, player: Player, from: Int, to: Int) -> Bool {
  every moves in from..to { is_silent(story, player.after(story, moves).step) }
}

// Some points in a player's walk, each as the number of moves before it.
pub spec data Points { counts: List<Int>, before: Int }

// With nothing to read in between, the player takes more than this many jumps, and no two of them
// are the same jump with the same remembered facts.
pub spec fn wanders(story: Story, relevance: Relevance, player: Player, most: Int) -> Bool {
  any points: Points {
    points.counts.size > most and are_different_jumps(story, relevance, player, points)
  }
}

pub spec fn are_different_jumps(
  story: Story,
  relevance: Relevance,
  player: Player,
  points: Points,
) -> Bool {
  every nth, count in points.counts {
    then = player.after(story, count)
    is_jump(story, then.step)
      and count < points.before
      and is_silent_between(story, player, count, points.before)
      and every other in 0..nth {
        not are_alike(relevance, then, player.after(story, points.counts[other]))
      }
  }
}

pub spec fn is_jump(story: Story, step: Int) -> Bool {
  story.steps.get(step) is some(here) and here.kind is :jump(_)
}
