// The compact booklet, worked out slowly from the words of NOTES.md. It calls none of the program's
// code. Each paragraph that it's given ends in a tag, such as "#12", for where it's written.
import ./passage { Passage, Turn }

// Returns the passages under each heading, without their tags.
pub fn compact_booklet(versions: [Passage]) -> List<List<Passage>> {
  parts = cut_all(versions)
  kinds = kinds_of(parts)

  // One part stands for each kind, in order of the fewest turns.
  var queue: List<Size> = [0], done = 0
  while done < queue.size {
    for turn in parts[queue[done]].turns {
      if not queue.any(at => kinds[at] == kinds[turn.to]) { queue.push(turn.to) }
    }

    done += 1
  }

  var headings = List<List<Size>>()
  for at in queue {
    match headings.find_where(alike => words(parts[alike[0]]) == words(parts[at])) {
      some(earlier) => headings[earlier].push(at)
      none => headings.push([at])
    }
  }

  numbered = headings.flat_map(alike => alike.map(at => kinds[at]))
  headings.map(alike => alike.map(at => Passage {
    ..parts[at],
    turns: parts[at].turns.map(turn => {
      Turn { ..turn, to: numbered.find(kinds[turn.to]) else panic("a kind has no number") }
    }),
  }))
}

fn close(passage: Passage) -> (List<Text?>, Text?) {
  (passage.turns.map(turn => turn.label), passage.ending.map(ending => "{ending.name}"))
}

fn words(passage: Passage) -> (List<Text>, (List<Text?>, Text?)) {
  (passage.paragraphs, close(passage))
}

fn always_go_together(first: Text, second: Text, versions: [Passage]) -> Bool {
  for version in versions {
    for at, paragraph in version.paragraphs {
      if paragraph == first and version.paragraphs.get(at + 1) != second { return false }
      if paragraph == second and version.paragraphs.get(at - 1) != first { return false }
    }
  }

  true
}

fn always_closes_like(model: Passage, last: Text, versions: [Passage]) -> Bool {
  for version in versions {
    for at, paragraph in version.paragraphs {
      if paragraph != last { continue }
      if at + 1 < version.paragraphs.size or close(version) != close(model) { return false }
    }
  }

  true
}

fn pieces(version: Passage, versions: [Passage]) -> List<List<Text>> {
  has_choices = version.turns.any(turn => turn.label is not none)
  var all: List<List<Text>> = [[]]
  for at, paragraph in version.paragraphs {
    all[all.size - 1].push(paragraph.cut('#').0)
    if version.paragraphs.get(at + 1) is some(next) {
      if not always_go_together(paragraph, next, versions) { all.push([]) }
    } else if has_choices or version.ending is not none {
      if not always_closes_like(version, paragraph, versions) { all.push([]) }
    }
  }

  all
}

fn cut_all(versions: [Passage]) -> List<Passage> {
  cut_up = versions.map(version => pieces(version, versions))
  var parts = List<Passage>()
  for at, version in versions {
    for nth, paragraphs in cut_up[at] {
      if nth + 1 < cut_up[at].size {
        parts.push(Passage { paragraphs, turns: [Turn { label: none, to: parts.size + 1 }] })
        continue
      }

      turns = version.turns.map(turn => Turn { ..turn, to: cut_up[..turn.to].sum(all => all.size) })
      parts.push(Passage { paragraphs, turns, ending: version.ending })
    }
  }

  parts
}

// Parts are of one kind if they have the same words, and lead to the same kinds.
fn kinds_of(parts: [Passage]) -> List<Int> {
  var kinds = List.filled(parts.size, 0)
  loop {
    looks = parts.map(part => (words(part), part.turns.map(turn => kinds[turn.to])))
    finer = looks.map(look => looks.find(look) else panic("a part is missing"))
    if finer == kinds { return kinds }
    kinds = finer
  }
}
