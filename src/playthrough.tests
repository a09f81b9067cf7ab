// Plays every route through the printed booklet of a random story, beside the model's reader.
import ./booklet
import ./loose_ends
import ./model { Line, Reader, first_reader }
import ./passage { Passage }
import ./printing
import ./random_stories { line_number, random_story }
import ./samples { manuscript_of, story_of, versions_of }
import ./writing

// The booklet's lines, without the blank ones.
type Pages { rows: List<Text> }

fn Pages.top_of(self, number: Str) -> Size {
  (@rows.find("- {number} -") else panic("there's no passage {number}")) + 1
}

// A turn's label, and the row that it leads to.
fn Pages.turn(self, row: Size) -> (Text, Size)? {
  (label, number) = (try @rows.get(row)).cut_text("Turn to ")
  (label.trim_suffix(". "), @top_of((try number).trim_suffix(".")))
}

// The numbers of the lines that some reader saw, and of those where one was left hanging.
type Played { shown: Set<Int> = Set(), loose: Set<Int> = Set(), has_circle: Bool = false }

fn play_every_route(lines: [Line], pages: Pages) -> Played {
  var played = Played {}, seen = Set<(Reader, Size)>()
  var waiting: List<(Reader, Size)> = [(first_reader(lines), pages.top_of("1"))]
  while waiting.pop() is some((before, row)) {
    if not seen.add((before, row)) { continue }
    if pages.turn(row) is some(("", next)) {
      expect pages.turn(next) is none  // A plain turn leads to text, so the reader gets on.
      waiting.push((before, next))
      continue
    }

    var reader = before
    match reader.read_on(lines) {
      :paragraph(at) => {
        expect lines[at].kind == :say(pages.rows[row])
        played.shown.add(line_number(at))
        waiting.push((reader, row + 1))
      }
      :choices(open) => {
        expect pages.turn(row + open.size) is none
        for offset, at in open {
          (label, next) = pages.turn(row + offset) else panic("a choice is missing")
          expect lines[at].kind is :choice(words, _) and words == label
          played.shown.add(line_number(at))
          waiting.push((Reader { ..reader, last: at }, next))
        }
      }
      :the_end => expect pages.rows[row] == "THE END"
      :loose_end(at) => {
        expect pages.rows[row] == "(This thread is unfinished.)"
        played.loose.add(line_number(at))
      }
      :circle => {
        expect pages.rows[row] == "(This thread is unfinished.)"
        played.has_circle = true
      }
    }
  }

  played
}

fn can_always_finish(passages: [Passage]) -> Bool {
  var can_finish = passages.map(passage => passage.ending is not none)
  for _ in passages {
    for at, passage in passages {
      if passage.turns.any(turn => can_finish[turn.to]) { can_finish[at] = true }
    }
  }

  not can_finish.has(false)
}

test "the booklet and the report agree with a reader who keeps a score sheet" {
  lines = random_story(each(0..600))
  source = random_stories.source(lines)
  versions = versions_of(source)
  passages = booklet.bind(versions.passages).passages
  text = printing.booklet_text(none, passages)
  rows: List<Text> = text.lines().filter(row => row != "").map(row => "{row.trim()}")
  played = play_every_route(lines, Pages { rows })

  credits = writing.credits(manuscript_of(source).pieces(), versions.shown)
  expect credits.all(credit => credit.is_reachable == played.shown.has(credit.place.line))
  expect writing.words_by_author(credits).values().sum()
    == lines.count(line => line.kind is :say(_) | :choice(_, _))

  ends = loose_ends.find(story_of(source), versions)
  hanging = ends.filter(end => end.problem is :gap(gap) and gap != :circle)
  expect Set.of(hanging.map(end => end.place.line)) == played.loose
  expect ends.any(end => end.problem == :gap(:circle)) == played.has_circle
  expect ends.any(end => end.problem == :trap) == not can_always_finish(passages)
}

test "many of the random stories have versions to keep apart, and versions to combine" {
  var split = 0, combined = 0
  for seed in 0..100 {
    versions = versions_of(random_stories.source(random_story(seed)))
    if Set.of(versions.starts.map(start => start.step)).size < versions.starts.size { split += 1 }
    if booklet.bind(versions.passages).passages.size < versions.passages.size { combined += 1 }
  }

  expect split >= 20 and combined >= 20
}
