// Combines the versions that no reader could tell apart, and numbers the passages that are left.
part proofs/booklet

import ./fidelity { is_faithful, says_the_same, tells }
import ./partition
import ./passage { Passage, Turn, is_closed, turns_stay_below }
import ./score_sheet { Moves, Player, player_at }
import ./story { Story }

pub type Booklet {
  pub readonly passages: List<Passage>,
  pub readonly positions: List<Size>,  // For each version, the passage that stands for it.
}
  claim is_closed(@passages)

// The passage has the version's text and choices, and each choice leads to the passage that stands
// for the version that it led to.
pub spec fn stands_for(printed: Passage, version: Passage, positions: [Size]) -> Bool {
  printed.paragraphs == version.paragraphs
    and printed.ending == version.ending
    and printed.turns.size == version.turns.size
    and every at, turn in version.turns {
      printed.turns[at].label == turn.label and positions.get(turn.to) == printed.turns[at].to
    }
}

pub spec fn stand_for_all(passages: [Passage], versions: [Passage], positions: [Size]) -> Bool {
  positions.size == versions.size and every at, version in versions {
    positions[at] < passages.size and stands_for(passages[positions[at]], version, positions)
  }
}

pub fn bind(versions: [Passage]) -> Booklet {
  proved require is_closed(versions)
  claim stand_for_all(result.passages, versions, result.positions)
  claim if versions.size > 0 { result.positions[0] == 0 }

  // Combining them changes nothing for any reader.
  claim every story: Story {
    if is_faithful(versions, story) { is_faithful(result.passages, story) }
  } by {
    stay_faithful(result.passages, versions, result.positions, story)
  }

  // Starting with everything combined, and splitting, also combines versions that lead in circles.
  var positions = List<Size>.filled(versions.size, 0)
  loop {
    (passages, found) = distinct_passages(versions, positions)
    if found == positions { return Booklet { passages, positions } }

    // This loop alone would get there, but needs a round for each turn on the way to a difference.
    positions = partition.refine(versions, found)
  }
}

// Renumbers each version's turns, and returns the different passages that this makes, along with
// the position of each version's among them.
fn distinct_passages(versions: [Passage], positions: [Size]) -> (List<Passage>, List<Size>) {
  proved require is_closed(versions), positions.size == versions.size
  claim result.1.size == versions.size
  claim every at, version in versions {
    result.1[at] < result.0.size and stands_for(result.0[result.1[at]], version, positions)
  }

  claim every printed in result.0 {
    every turn in printed.turns { positions.has(turn.to) }
  }

  claim if versions.size > 0 { result.1[0] == 0 }

  var distinct = Map<Passage, ()>(), found = List<Size>()
  for version in versions {
    found.push(distinct.position_or_insert(renumbered(version, positions), ()))
  }

  (distinct.keys(), found)
}

pub fn renumbered(version: Passage, positions: [Size]) -> Passage {
  proved require turns_stay_below(version, positions.size)
  claim stands_for(result, version, positions)
  claim every turn in result.turns { positions.has(turn.to) }

  Passage { ..version, turns: version.turns.map(turn => Turn { ..turn, to: positions[turn.to] }) }
}
