// What it takes for passages to tell a story: the rule that the booklet needs no score sheet.
import ./passage { Passage }
import ./score_sheet { Moves, Player, player_at }
import ./story { Story }

// Whatever the reader chooses, and for however long, the passages from the first one on say what
// the story would to a player who began with an empty score sheet.
pub spec fn is_faithful(passages: [Passage], story: Story) -> Bool {
  any longest: Moves {
    every turns: Moves {
      tells(passages, 0, story, player_at(0, SpecSet()), turns.count, longest.count)
    }
  }
}

// The same from one passage, for this many turns. A passage covers no more moves than `longest`.
pub spec fn tells(
  passages: [Passage],
  at: Int,
  story: Story,
  player: Player,
  turns: Int,
  longest: Int,
) -> Bool {
  decreases max(turns, 0)

  if turns <= 0 { return true }
  passage = passages.get(at) else return false
  any moves in 0..=longest {
    then = player.after(story, moves)
    says_the_same(passage, story, then) and every nth, turn in passage.turns {
      tells(passages, turn.to, story, then.turned(story, nth), turns - 1, longest)
    }
  }
}

// The passage has the text that the player has just read, and closes as the story does there.
pub spec fn says_the_same(passage: Passage, story: Story, player: Player) -> Bool {
  exits = player.exits(story)
  passage.paragraphs == player.paragraphs and match passage.ending {
    none => exits.size > 0
      and passage.turns.size == exits.size
      and every nth, turn in passage.turns { turn.label == exits[nth].label }
    some(:the_end) => passage.turns.size == 0 and player.has_finished(story)
    some(:unfinished) => passage.turns.size == 0 and player.is_left_hanging(story)
  }
}
