// What a story means: the steps of a player who keeps a full score sheet, and forgets nothing.
// This is only for claims, which hold the booklet to it.
import ./facts { Condition }
import ./place { Place }
import ./story { Offer, Story }

// `paragraphs` and their `places` are those that were read since the last turn.
pub spec data Player {
  step: Int,
  sheet: SpecSet<Text>,
  paragraphs: List<Text>,
  places: List<Place>,
}

// A number of moves, of any size.
pub spec data Moves { count: Int }

pub spec fn player_at(step: Int, sheet: SpecSet<Text>) -> Player {
  Player { step, sheet, paragraphs: [], places: [] }
}

pub spec fn allows(sheet: SpecSet<Text>, condition: Condition) -> Bool {
  any terms in condition.alternatives {
    every term in terms { sheet.has(term.fact) == term.is_set }
  }
}

// The player stays put at choices, an ending or a loose end.
pub spec fn Player.moved(self, story: Story) -> Player {
  here = story.steps.get(@step) else return self
  next = Player { ..self, step: @step + 1 }
  match here.kind {
    :say(text) => Player {
      ..next,
      paragraphs: @paragraphs + [text],
      places: @places + [here.place],
    }
    :set(term) if term.is_set => Player { ..next, sheet: @sheet.with_key(term.fact) }
    :set(term) => Player { ..next, sheet: @sheet.without(term.fact) }
    :only_if(condition, _) if allows(@sheet, condition) => next
    :only_if(_, step) | :go_to(step) => Player { ..self, step }
    :meeting => next
    :jump(name) => if story.chapter_start(name) is some(step) {
      Player { ..self, step }
    } else {
      self
    }
    :offer(_) | :end | :run_out => self
  }
}

pub spec fn Player.after(self, story: Story, moves: Int) -> Player {
  if moves <= 0 { self } else { @after(story, moves - 1).moved(story) }
}

pub spec fn Player.open_choices(self, story: Story) -> [Offer] {
  if story.steps.get(@step) is some(here) and here.kind is :offer(offers) {
    offers.filter(offer => allows(@sheet, offer.condition))
  } else {
    []
  }
}

pub spec data Exit { label: Text?, step: Int }

// The turns that a passage has to have if it closes here. It may break off before a paragraph, but
// only if it has one of its own, so that the player gets on.
pub spec fn Player.exits(self, story: Story) -> [Exit] {
  if story.steps.get(@step) is some(here) and here.kind is :say(_) and @paragraphs.size > 0 {
    [Exit { label: none, step: @step }]
  } else {
    @open_choices(story).map(offer => Exit { label: offer.label, step: offer.first_step })
  }
}

pub spec fn Player.turned(self, story: Story, nth: Int) -> Player {
  if @exits(story).get(nth) is some(exit) { player_at(exit.step, @sheet) } else { self }
}

pub spec fn Player.has_finished(self, story: Story) -> Bool {
  story.steps.get(@step) is some(here) and here.kind is :end
}

pub spec fn Player.is_left_hanging(self, story: Story) -> Bool {
  here = story.steps.get(@step) else return false
  @goes_round_for_ever(story) or match here.kind {
    :run_out => true
    :jump(name) => story.chapter_start(name) is none
    :offer(_) => @open_choices(story).size == 0
    else => false
  }
}

// The player goes on from this step, with nothing to read.
pub spec fn is_silent(story: Story, step: Int) -> Bool {
  opaque
  here = story.steps.get(step) else return false
  match here.kind {
    :set(_) | :only_if(_, _) | :meeting | :go_to(_) => true
    :jump(name) => story.chapter_start(name) is not none
    :say(_) | :offer(_) | :end | :run_out => false
  }
}

pub spec fn Player.goes_round_for_ever(self, story: Story) -> Bool {
  every moves: Moves { is_silent(story, @after(story, moves.count).step) }
}
