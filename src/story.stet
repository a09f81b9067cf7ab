// The whole story as one list of steps. A reader begins at the first, and goes on to the next
// unless a step says otherwise. This is where threads are tied to their rejoin marks.
import ./facts { Condition, Term }
import ./notation { Action, name_key }
import ./outline { Branch, Chapter, Choice, Item, Manuscript, Outline }
import ./place { Place }

pub type Story {
  pub readonly steps: List<Step> = [],
  chapters: Map<Text, Size> = Map(),  // Each chapter's first step, by the key of its name.
}

pub data Step { place: Place, kind: Kind }

pub type Kind =
  | say(Text)
  | set(Term)
  | only_if(Condition, otherwise: Size)
  | offer(List<Offer>)
  | meeting  // Threads may come together here, at a rejoin mark or the top of a chapter.
  | go_to(Size)
  | jump(chapter: Text)
  | end
  | run_out  // The thread has no more lines, and nothing picks it up.

pub data Offer { place: Place, condition: Condition, label: Text, first_step: Size }

pub fn Story.chapter_start(self, name: Str) -> Size? { try @chapters.get(name_key(name)) }

pub spec fn Story.leads(self, from: Int, to: Int) -> Bool {
  step = @steps.get(from) else return false
  match step.kind {
    :say(_) | :set(_) | :meeting => to == from + 1
    :only_if(_, otherwise) => to == from + 1 or to == otherwise
    :offer(offers) => any offer in offers { to == offer.first_step }
    :go_to(target) => to == target
    :jump(name) => @chapter_start(name) is some(start) and to == start
    :end | :run_out => false
  }
}

// Everywhere that a reader might go from this step, whatever the facts.
pub fn Story.next_steps(self, step: Size) -> List<Int> {
  claim every next: Size { result.has(next) == @leads(step, next) }

  match @steps[step].kind {
    :say(_) | :set(_) | :meeting => [step + 1]
    :only_if(_, otherwise) => [step + 1, otherwise]
    :offer(offers) => offers.map(offer => offer.first_step)
    :go_to(target) => [target]
    :jump(name) => if @chapter_start(name) is some(start) { [start] } else { [] }
    :end | :run_out => []
  }
}

// For each fact, the steps whose conditions name it.
pub fn Story.tests_by_fact(self) -> Map<Text, List<Size>> {
  claim every at, step in @steps {
    every fact: Text {
      if step.tests(fact) { is_listed(result, fact, at) }
    }
  }

  claim @has_each_test(result)

  var tests = Map<Text, List<Size>>()
  for at, step in @steps {
    invariant @has_each_test(tests)
    invariant every earlier in 0..at {
      every fact: Text {
        if @steps[earlier].tests(fact) { is_listed(tests, fact, earlier) }
      }
    }

    spec before = tests
    facts = step.tested_facts()
    for done, fact in facts {
      invariant @has_each_test(tests)
      invariant every name in facts[..done] { is_listed(tests, name, at) }
      invariant every earlier in 0..at {
        every name: Text {
          if is_listed(before, name, earlier) { is_listed(tests, name, earlier) }
        }
      }

      tests.get_or_insert(fact, []).push(at)
    }
  }

  tests
}

pub spec fn is_listed(tests: Map<Text, List<Size>>, fact: Text, step: Int) -> Bool {
  tests.get(fact) is some(steps) and steps.has(step)
}

pub spec fn Story.has_each_test(self, tests: Map<Text, List<Size>>) -> Bool {
  every fact, steps in tests {
    every at in steps { at < @steps.size and @steps[at].tests(fact) }
  }
}

pub spec fn Step.tests(self, fact: Text) -> Bool {
  match @kind {
    :only_if(condition, _) => condition.names(fact)
    :offer(offers) => any offer in offers { offer.condition.names(fact) }
    else => false
  }
}

fn Step.tested_facts(self) -> List<Text> {
  claim every fact: Text { result.has(fact) == @tests(fact) }

  match @kind {
    :only_if(condition, _) => condition.facts()
    :offer(offers) => offers.flat_map(offer => offer.condition.facts())
    :say(_) | :set(_) | :meeting | :go_to(_) | :jump(_) | :end | :run_out => []
  }
}

// A group of choices is one step, but each has its own line.
pub fn Step.place_of_test(self, fact: Text) -> Place {
  :offer(offers) = @kind else return @place
  offers.first_where(offer => offer.condition.facts().has(fact))?.place else @place
}

pub fn Step.changes(self, fact: Str) -> Bool { @kind is :set(term) and term.fact == fact }

// How many combinations may be followed.
pub type Limit = Int where it >= 1, "has to be at least 1"

type Builder {
  manuscript: read Manuscript,
  limit: Limit,
  story: Story = Story {},
  included: Set<Size> = Set(),
  repeated_includes: Int = 0,
}

pub fn assemble(manuscript: Manuscript, limit: Limit) -> Story {
  main = manuscript.files[0]
  var builder = Builder { manuscript, limit }
  builder.add_opening(main)
  for file in manuscript.files {
    for chapter in file.chapters { builder.add_chapter(chapter) }
  }

  if builder.story.steps.is_empty() {
    fail Place { file: main.file, line: 1 }.mistake("the story is empty")
  }

  builder.story
}

fn Builder.add(edit self, place: Place, take kind: Kind) -> ignorable Size {
  @story.steps.push(Step { place, kind })
  @story.steps.size - 1
}

// Makes room for a step that's filled in once its targets are known.
fn Builder.reserve(edit self, place: Place) -> Size { @add(place, :run_out) }

// An opening with no steps leaves the first chapter to begin the story.
fn Builder.add_opening(edit self, main: Outline) {
  var waiting = List<Size>()
  if @add_items(main.opening, edit waiting) is some(last) { @add(last, :run_out) }
}

fn Builder.add_chapter(edit self, chapter: Chapter) {
  if @story.chapter_start(chapter.name) is some(first) {
    fail chapter.place.mistake("there's a chapter of this name at {@story.steps[first].place}")
  }

  start = @add(chapter.place, :meeting)
  @story.chapters[name_key(chapter.name)] = start
  _ = @add_thread(chapter.place, chapter.body)
}

// Adds the body of a chapter or a choice, and returns the steps at which its threads run out.
fn Builder.add_thread(edit self, top: Place, body: [Item]) -> List<Size> {
  var waiting = List<Size>()
  last = @add_items(body, edit waiting) else top
  waiting.push(@add(last, :run_out))
  waiting
}

// `waiting` has the steps at which the latest choices run out. A rejoin mark picks them up if it
// comes next, and anything else leaves them loose. Returns the place of the last item that added
// a step, which an include of nothing but chapters doesn't.
fn Builder.add_items(edit self, items: [Item], edit waiting: List<Size>) -> ignorable Place? {
  var last: Place? = none
  for item in items {
    first_step = @story.steps.size
    match item.kind {
      :action(action) => @add_action(item.place, action, edit waiting)
      :first_of(branches) => waiting = @add_branches(branches)
      :choices(choices) => waiting = @add_choices(item.place, choices)
      :rejoin => @add_rejoin(item.place, replace(edit waiting, []))
    }

    if @story.steps.size > first_step { last = item.place }
  }

  last
}

fn Builder.add_action(edit self, place: Place, action: Action, edit waiting: List<Size>) {
  kind: Kind = match action {
    :say(prose) => :say(prose.text)
    :set(term) => :set(term)
    :include(_) => return @add_included(place, edit waiting)
    :jump(chapter) => :jump(chapter)
    :end => :end
  }

  @add(place, kind)
  waiting.clear()
}

fn Builder.add_included(edit self, place: Place, edit waiting: List<Size>) {
  for file in @manuscript.included[place] {
    // Files that each include the next one twice would double the story at every level.
    if not @included.add(file) { @repeated_includes += 1 }
    if @repeated_includes > @limit {
      fail place.mistake("files are included again more often than --limit {@limit} allows")
    }

    @add_items(@manuscript.files[file].opening, edit waiting)
  }
}

fn Builder.add_branches(edit self, branches: [Branch]) -> List<Size> {
  var exits = List<Size>(), waiting = List<Size>()
  for branch in branches {
    var own = List<Size>()
    gate = @reserve(branch.place)
    @add_action(branch.place, branch.action, edit own)
    waiting.append(own)
    exits.push(@reserve(branch.place))
    @story.steps[gate].kind = :only_if(branch.condition, @story.steps.size)
  }

  for exit in exits { @story.steps[exit].kind = :go_to(@story.steps.size) }
  waiting
}

fn Builder.add_choices(edit self, place: Place, choices: [Choice]) -> List<Size> {
  menu = @reserve(place)
  var offers = List<Offer>(), waiting = List<Size>()
  for choice in choices {
    Choice { condition, label, .. } = choice
    offers.push(Offer { place: choice.place, condition, label, first_step: @story.steps.size })
    waiting.append(@add_thread(choice.place, choice.body))
  }

  @story.steps[menu].kind = :offer(offers)
  waiting
}

fn Builder.add_rejoin(edit self, place: Place, waiting: [Size]) {
  if waiting.is_empty() {
    fail place.mistake("@rejoin has to come straight after choices, and line up with their *")
  }

  meeting = @add(place, :meeting)
  for step in waiting { @story.steps[step].kind = :go_to(meeting) }
}
