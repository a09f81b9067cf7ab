// A passage tells the story just as each version that it stands for does.
part of booklet

proof fn stay_faithful(passages: [Passage], versions: [Passage], positions: [Size], story: Story) {
  require stand_for_all(passages, versions, positions), is_faithful(versions, story)
  require if versions.size > 0 { positions[0] == 0 }
  claim is_faithful(passages, story)

  first = player_at(0, SpecSet())
  prove every longest: Moves {
    if every turns: Moves { tells(versions, 0, story, first, turns.count, longest.count) } {
      every turns: Moves { tells(passages, 0, story, first, turns.count, longest.count) }
    }
  } by {
    prove every turns: Moves { tells(passages, 0, story, first, turns.count, longest.count) } by {
      if turns.count > 0 {
        tell_alike(passages, versions, positions, story, 0, first, turns.count, longest.count)
      }
    }
  }
}

proof fn tell_alike(
  passages: [Passage],
  versions: [Passage],
  positions: [Size],
  story: Story,
  at: Int,
  player: Player,
  turns: Int,
  longest: Int,
) {
  require stand_for_all(passages, versions, positions), 0 <= at < versions.size
  require tells(versions, at, story, player, turns, longest)
  claim tells(passages, positions[at], story, player, turns, longest)
  decreases max(turns, 0)

  if turns <= 0 { return }
  version = versions[at]
  printed = passages[positions[at]]
  prove every moves in 0..=longest {
    if says_the_same(version, story, player.after(story, moves))
        and (every nth, turn in version.turns {
          tells(
            versions,
            turn.to,
            story,
            player.after(story, moves).turned(story, nth),
            turns - 1,
            longest,
          )
        }) {
      tells(passages, positions[at], story, player, turns, longest)
    }
  } by {
    then = player.after(story, moves)
    prove every nth, turn in printed.turns {
      tells(passages, turn.to, story, then.turned(story, nth), turns - 1, longest)
    } by {
      tell_alike(
        passages,
        versions,
        positions,
        story,
        version.turns[nth].to,
        then.turned(story, nth),
        turns - 1,
        longest,
      )
    }
  }
}
