// Plays every route through a printed booklet beside the model's reader, and holds the report to
// what that reader met.
import graph
import ./drafts { Draft }
import ./model { Event, Reader, Term, author_of, fact_count, first_reader }
import ./printout { Finding, Pages }

// One thing that a reader meets, inside these includes. `onward` has the scenes that can come next,
// each with the words of the choice that leads there, if it takes one. `changes` has the lines of
// the @set and @unset marks that were carried out just before it.
pub data Scene {
  event: Event,
  includes: List<Size>,
  changes: List<Size>,
  onward: List<(Text?, Size)>,
}

// Expects the booklet to say just what the story does. Returns every scene, the first one first.
pub fn play_every_route(draft: Draft, pages: Pages) -> List<Scene> {
  lines = draft.lines
  var scenes = List<Scene>(), met = Map<(Reader, Size), ()>()
  met[(first_reader(lines), pages.top_of("1"))] = ()
  while scenes.size < met.size {
    var reader = met.key_at(scenes.size).0, row = met.key_at(scenes.size).1
    if pages.turn(row) is some(("", next)) {
      // A plain turn leads to text, or after a cut to choices, so the reader gets on.
      if pages.turn(next) is some((label, _)) { expect pages.is_compact and label != "" }
      row = next
    }

    var changes = List<Size>()
    event = reader.read_on(lines, edit changes)
    var onward = List<(Text?, Size)>()
    match event {
      :paragraph(at) => {
        expect lines[at].kind == :say(pages.rows[row])
        onward.push((none, met.position_or_insert((reader, row + 1), ())))
      }
      :choices(_, open) => {
        expect pages.turn(row + open.size) is none
        for offset, at in open {
          (label, next) = pages.turn(row + offset) else panic("a choice is missing")
          expect lines[at].kind is :choice(words, _) and words == label
          onward.push((label, met.position_or_insert((Reader { ..reader, last: at }, next), ())))
        }
      }
      :the_end => expect pages.rows[row] == "THE END"
      :loose_end(_, _) | :circle(_) => expect pages.rows[row] == "(This thread is unfinished.)"
    }

    scenes.push(Scene { event, includes: reader.includes, changes, onward })
  }

  scenes
}

// The positions of the lines that some reader is shown.
fn shown_lines(scenes: [Scene]) -> Set<Size> {
  var shown = Set<Size>()
  for scene in scenes {
    if scene.event is :paragraph(at) { shown.add(at) }
    if scene.event is :choices(_, open) { shown.extend(open) }
  }

  shown
}

// A line that's a paragraph or a choice.
type Writing { at: Size, author: Text, words: Int, is_shown: Bool }

pub fn expect_writing(draft: Draft, scenes: [Scene], report: Str) {
  shown = shown_lines(scenes)
  var all = List<Writing>()
  for at, line in draft.lines {
    words = line.word_count() else continue
    all.push(Writing { at, author: author_of(draft.lines, at), words, is_shown: shown.has(at) })
  }

  totals = all.group_by(each => each.author).map((author, own) => {
    in_booklet = own.filter(each => each.is_shown)
    "{author} {words_in(own).with_commas()} {words_in(in_booklet).with_commas()}"
  })

  expect printout.section(report, "Words by").map(row => row.lower_ascii()) == totals

  var lost = List<Text>()
  for run in all.chunks_by(each => (draft.spans[each.at].file, each.author, each.is_shown)) {
    if run[0].is_shown { continue }
    last = draft.spans[run[run.size - 1].at].last
    range = if last == draft.spans[run[0].at].first { "" } else { "-{last}" }
    words = words_in(run).with_noun("word", "words")
    lost.push("{draft.place(run[0].at)}{range}: {words} by {run[0].author}")
  }

  expect printout.section(report, "Unreachable writing").map(row => row.lower_ascii()) == lost
}

fn words_in(writing: [Writing]) -> Int { writing.sum(each => each.words) }

const circle = "the jumps go round for ever, with nothing to read"
const trap = "the reader goes round for ever, with no way to an ending"

pub fn expect_loose_ends(draft: Draft, scenes: [Scene], findings: [Finding]) {
  expect Set.of(findings.map(finding => (finding.place, finding.message))).size == findings.size
  for fact in 0..fact_count { expect_fact(draft, fact, findings) }
  expect findings.filter(is_about_a_change) == idle_changes(draft, scenes)

  // Each thread that's listed is met by a reader who makes the choices after it.
  threads =
    findings.filter(finding => not is_about_a_fact(finding) and not is_about_a_change(finding))
  for finding in threads {
    expect scenes_after(finding.after, scenes).any(at => meets(draft, scenes, at, finding))
  }

  // And none is left out, since every reader can get to an ending or to one that's listed.
  var settled = Set<Size>()
  for at, scene in scenes {
    if scene.event is :the_end or threads.any(finding => meets(draft, scenes, at, finding)) {
      settled.add(at)
    }
  }

  for at in reverse 0..scenes.size {
    if scenes[at].onward.any(((_, next)) => settled.has(next)) { settled.add(at) }
    expect settled.has(at) or ahead([at], scenes, :choosing).any(next => settled.has(next))
  }
}

fn is_about_a_fact(finding: Finding) -> Bool { finding.message.starts_with("the fact") }

fn is_about_a_change(finding: Finding) -> Bool { finding.message.starts_with("no reader carries") }

// Each @set and @unset that no reader carried out, by file and line.
fn idle_changes(draft: Draft, scenes: [Scene]) -> List<Finding> {
  carried_out = Set.of(scenes.flat_map(scene => scene.changes))
  var idle = List<Finding>()
  for at, line in draft.lines {
    if line.kind is :set(term) and not carried_out.has(at) {
      message = "no reader carries out this {if term.is_set { "@set" } else { "@unset" }}"
      idle.push(Finding { place: draft.place(at), message })
    }
  }

  idle.sorted_by(finding => finding.place.cut(':').0)
}

fn meets(draft: Draft, scenes: [Scene], scene: Size, finding: Finding) -> Bool {
  match scenes[scene].event {
    :loose_end(at, message) => finding.message == message and finding.place == draft.place(at)
    :circle(round) =>
      finding.message == circle and round.any(at => finding.place == draft.place(at))
    :paragraph(at) | :choices(at, _) => {
      finding.message == trap and finding.place == draft.place(at) and is_trapped(scene, scenes)
    }
    :the_end => false
  }
}

// Wherever the reader goes from this scene, the story never stops.
fn is_trapped(scene: Size, scenes: [Scene]) -> Bool {
  ahead([scene], scenes, :choosing).all(at => not scenes[at].onward.is_empty())
}

// The scenes between the last of these choices and the next. Several choices may have the same
// words, and "..." stands for at least one choice.
fn scenes_after(labels: [Text], scenes: [Scene]) -> List<Size> {
  var here = ahead([0], scenes, :only_reading)
  for label in labels {
    if label == "..." { here = ahead(here, scenes, :choosing) }
    ways = here.flat_map(at => scenes[at].onward)
    taken = ways.filter(((words, _)) => words == label or (label == "..." and words is not none))
    here = ahead(taken.map(((_, next)) => next), scenes, :only_reading)
  }

  here
}

type Going = only_reading | choosing

// These scenes, and all that a reader can go on to.
fn ahead(from: [Size], scenes: [Scene], going: Going) -> List<Size> {
  graph
    .reachable(from, at => {
      scenes[at].onward
        .filter(((label, _)) => going is :choosing or label is none)
        .map(way => way.1)
    })
    .keys()
}

// Any fact that the story names is listed, unless it's both set and tested.
fn expect_fact(draft: Draft, fact: Size, findings: [Finding]) {
  var sets = List<Text>(), unsets = List<Text>(), tests = List<Text>()
  for at, line in draft.lines {
    if line.kind == :set(Term { fact, is_set: true }) { sets.push(draft.place(at)) }
    if line.kind == :set(Term { fact, is_set: false }) { unsets.push(draft.place(at)) }
    if line.gate.alternatives.any(terms => terms.any(term => term.fact == fact)) {
      tests.push(draft.place(at))
    }
  }

  subject = "the fact \"f{fact}\""
  listed = findings.filter(finding => finding.message.starts_with(subject))
  if (sets + unsets + tests).is_empty() or (not sets.is_empty() and not tests.is_empty()) {
    expect listed == []
    return
  }

  (problem, places) = if not sets.is_empty() {
    ("set, but never tested", sets)
  } else if not tests.is_empty() {
    ("tested, but never set", tests)
  } else {
    ("unset, but never set or tested", unsets)
  }

  expect listed.map(finding => finding.message) == ["{subject} is {problem}"]
  expect places.has(listed[0].place)
}
