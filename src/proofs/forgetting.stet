// A forgotten fact never changes where a player goes. The reading module's claims carry that on to
// what the player sees.
part of forgetting

// Players who are alike take the same steps.
pub proof fn stay_alike(story: Story, relevance: Relevance, a: Player, b: Player, moves: Int) {
  require relevance.covers(story), are_alike(relevance, a, b)
  claim are_alike(relevance, a.after(story, moves), b.after(story, moves))

  if moves > 0 {
    stay_alike(story, relevance, a, b, moves - 1)
    move_alike(story, relevance, a.after(story, moves - 1), b.after(story, moves - 1))
  }
}

proof fn move_alike(story: Story, relevance: Relevance, a: Player, b: Player) {
  require relevance.covers(story), are_alike(relevance, a, b)
  claim are_alike(relevance, a.moved(story), b.moved(story))
}

proof fn moves_add_up(story: Story, player: Player, first: Int, more: Int) {
  require first >= 0, more >= 0
  claim identical(player.after(story, first).after(story, more), player.after(story, first + more))

  if more > 0 { moves_add_up(story, player, first, more - 1) }
}

// A player who comes back in silence, with nothing changed that's remembered, never gets out.
pub proof fn is_a_circle(story: Story, relevance: Relevance, player: Player, from: Int, to: Int) {
  require relevance.covers(story), 0 <= from < to, is_silent_between(story, player, from, to)
  require are_alike(relevance, player.after(story, from), player.after(story, to))
  claim player.after(story, to).goes_round_for_ever(story)

  prove every more: Moves {
    is_silent(story, player.after(story, to).after(story, more.count).step)
  } by {
    moves_add_up(story, player, to, max(more.count, 0))
    stays_silent(story, relevance, player, from, to, to + max(more.count, 0))
  }
}

proof fn stays_silent(
  story: Story,
  relevance: Relevance,
  player: Player,
  from: Int,
  to: Int,
  moves: Int,
) {
  require relevance.covers(story), 0 <= from < to, is_silent_between(story, player, from, to)
  require are_alike(relevance, player.after(story, from), player.after(story, to)), from <= moves
  claim is_silent(story, player.after(story, moves).step)
  decreases moves

  if moves >= to {
    more = moves - to
    stays_silent(story, relevance, player, from, to, from + more)
    stay_alike(story, relevance, player.after(story, from), player.after(story, to), more)
    moves_add_up(story, player, from, more)
  }
}
