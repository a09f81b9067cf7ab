fn scene(text: Str, targets: [Size]) -> Passage {
  Passage { paragraphs: [text], turns: targets.map(to => Turn { label: "Go", to }) }
}

test "versions that agree are combined" {
  booklet = bind([scene("fork", [1, 2]), scene("end", []), scene("end", [])])
  expect booklet.passages == [scene("fork", [1, 1]), scene("end", [])]
}

test "the same text stays apart if it leads to different text later" {
  versions = [
    scene("fork", [1, 2]),
    scene("hall", [3]),
    scene("hall", [4]),
    scene("lit", []),
    scene("dark", []),
  ]
  expect bind(versions).passages == versions
}

test "the same text stays apart if its choices are worded differently, or it ends differently" {
  expect bind([
    Passage { turns: [Turn { label: "Go", to: 2 }] },
    Passage { turns: [Turn { label: "Run", to: 2 }] },
    Passage { ending: :the_end },
    Passage { ending: :unfinished },
  ]).positions == [0, 1, 2, 3]
}

test "circles that read alike are combined" {
  booklet = bind([scene("a", [1]), scene("b", [2]), scene("a", [3]), scene("b", [0])])
  expect booklet.passages == [scene("a", [1]), scene("b", [0])]
}

// Marks the pairs that differ, and then those that lead to a marked pair, until there are no more.
fn pairs_that_differ(versions: [Passage]) -> Set<(Int, Int)> {
  var differ = Set<(Int, Int)>()
  loop {
    known = differ.size
    for i, a in versions {
      for j, b in versions {
        if a.paragraphs != b.paragraphs or a.turns.size != b.turns.size {
          differ.add((i, j))
          continue
        }

        for at, turn in a.turns {
          if differ.has((turn.to, b.turns[at].to)) { differ.add((i, j)) }
        }
      }
    }

    if differ.size == known { return differ }
  }
}

// For each version, whether it says "day", and where its one or two turns lead.
type Plans = List<(Bool, u8, u8?)> where it.size <= 40

test "versions are combined exactly when no reader can tell them apart" (plans: Plans) {
  versions = plans.map(((is_day, first, second)) => {
    var targets: List<Size> = [Int(first) % plans.size]
    if second is some(other) { targets.push(Int(other) % plans.size) }
    scene(if is_day { "day" } else { "night" }, targets)
  })

  positions = bind(versions).positions
  differ = pairs_that_differ(versions)
  for i in 0..versions.size {
    for j in 0..versions.size { expect (positions[i] != positions[j]) == differ.has((i, j)) }
  }
}
