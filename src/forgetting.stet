// Proves that a forgotten fact never changes where a player goes. The reading module's claims carry
// that on to what the player sees.
import ./relevance { Relevance }
import ./score_sheet { Moves, Player, allows, is_silent }
import ./story { Story }

// They're at the same step, and their sheets differ only in facts that are forgotten there.
pub spec fn are_alike(relevance: Relevance, a: Player, b: Player) -> Bool {
  a.step == b.step and every fact: Text {
    if relevance.remembers(fact, a.step) { a.sheet.has(fact) == b.sheet.has(fact) }
  }
}

// Players who are alike take the same steps.
pub proof fn stay_alike(story: Story, relevance: Relevance, a: Player, b: Player, moves: Int) {
  require relevance.covers(story), are_alike(relevance, a, b)
  claim are_alike(relevance, a.after(story, moves), b.after(story, moves))

  if moves > 0 {
    stay_alike(story, relevance, a, b, moves - 1)
    move_alike(story, relevance, a.after(story, moves - 1), b.after(story, moves - 1))
  }
}

proof fn move_alike(story: Story, relevance: Relevance, a: Player, b: Player) {
  require relevance.covers(story), are_alike(relevance, a, b)
  claim are_alike(relevance, a.moved(story), b.moved(story))
}

proof fn moves_add_up(story: Story, player: Player, first: Int, more: Int) {
  require first >= 0, more >= 0
  claim identical(player.after(story, first).after(story, more), player.after(story, first + more))

  if more > 0 { moves_add_up(story, player, first, more - 1) }
}

pub spec fn is_silent_between(story: Story, player: Player, from: Int, to: Int) -> Bool {
  every moves in from..to { is_silent(story, player.after(story, moves).step) }
}

// Some points in a player's walk, each as the number of moves before it.
pub spec data Points { counts: List<Int>, before: Int }

// With nothing to read in between, the player takes more than this many jumps, and no two of them
// are the same jump with the same remembered facts.
pub spec fn wanders(story: Story, relevance: Relevance, player: Player, most: Int) -> Bool {
  any points: Points {
    points.counts.size > most and are_different_jumps(story, relevance, player, points)
  }
}

pub spec fn are_different_jumps(
  story: Story,
  relevance: Relevance,
  player: Player,
  points: Points,
) -> Bool {
  every nth, count in points.counts {
    then = player.after(story, count)
    is_jump(story, then.step)
      and count < points.before
      and is_silent_between(story, player, count, points.before)
      and every other in 0..nth {
        not are_alike(relevance, then, player.after(story, points.counts[other]))
      }
  }
}

pub spec fn is_jump(story: Story, step: Int) -> Bool {
  story.steps.get(step) is some(here) and here.kind is :jump(_)
}

// A player who comes back in silence, with nothing changed that's remembered, never gets out.
pub proof fn is_a_circle(story: Story, relevance: Relevance, player: Player, from: Int, to: Int) {
  require relevance.covers(story), 0 <= from < to, is_silent_between(story, player, from, to)
  require are_alike(relevance, player.after(story, from), player.after(story, to))
  claim player.after(story, to).goes_round_for_ever(story)

  prove every more: Moves {
    is_silent(story, player.after(story, to).after(story, more.count).step)
  } by {
    moves_add_up(story, player, to, max(more.count, 0))
    stays_silent(story, relevance, player, from, to, to + max(more.count, 0))
  }
}

proof fn stays_silent(
  story: Story,
  relevance: Relevance,
  player: Player,
  from: Int,
  to: Int,
  moves: Int,
) {
  require relevance.covers(story), 0 <= from < to, is_silent_between(story, player, from, to)
  require are_alike(relevance, player.after(story, from), player.after(story, to)), from <= moves
  claim is_silent(story, player.after(story, moves).step)
  decreases moves

  if moves >= to {
    more = moves - to
    stays_silent(story, relevance, player, from, to, from + more)
    stay_alike(story, relevance, player.after(story, from), player.after(story, to), more)
    moves_add_up(story, player, from, more)
  }
}
