// Follows the story from one starting point, as far as the end of a passage.
part proofs/carrying_out, proofs/reading

import ./facts { Facts, same_facts_are_equal }
import ./forgetting {
  Points, are_alike, are_different_jumps, is_a_circle, is_jump, is_silent_between, wanders,
}
import ./place { Place }
import ./reach { gets_to, is_carried_out, is_change, is_possible }
import ./relevance { Relevance }
import ./score_sheet { Moves, Player, allows, is_silent }
import ./story { Limit, Offer, Story }

// All that decides what a reader sees from here on.
pub data Start { step: Size = 0, facts: Facts = Facts() }

pub data Reading {
  paragraphs: List<Text>,
  paragraph_places: List<Place>,
  choice_places: List<Place>,  // Those of the choices that are open at its close.
  carried_out: Set<Size>,      // The steps that set or unset a fact on the way.
  close: Close,
  closes_at: Place,
  moves: ProofOnly<Moves>,
}

pub type Close = onward(List<Way>) | the_end | gap(Gap)
pub data Way { label: Text?, start: Start }

// Why a thread stops short of an ending.
pub type Gap = ran_out | no_chapter(Text) | no_open_choice | circle

// The facts are those on the sheet, as far as they're remembered at this step.
pub spec fn agree(relevance: Relevance, step: Int, facts: Facts, sheet: SpecSet<Text>) -> Bool {
  every fact: Text {
    if relevance.remembers(fact, step) { facts.has(fact) == sheet.has(fact) }
  }
}

// This version is the one for a player who has just turned here.
pub spec fn Start.suits(self, relevance: Relevance, player: Player) -> Bool {
  @step == player.step
    and agree(relevance, @step, @facts, player.sheet)
    and player.paragraphs.size == 0
    and player.places.size == 0
}

pub spec fn Start.has_no_spare_fact(self, relevance: Relevance) -> Bool {
  every fact: Text {
    if @facts.has(fact) { relevance.remembers(fact, @step) }
  }
}

pub spec fn Reading.is_right_from(self, start: Start, story: Story, relevance: Relevance) -> Bool {
  @moves.count >= 0 and every player: Player {
    if start.suits(relevance, player) {
      @matches(story, relevance, player.after(story, @moves.count))
    }
  }
}

// The player has read just this text, and has come to just this close.
pub spec fn Reading.matches(self, story: Story, relevance: Relevance, player: Player) -> Bool {
  @paragraphs == player.paragraphs
    and @paragraph_places == player.places
    and @choice_places == player.open_choices(story).map(offer => offer.place)
    and @close.matches(story, relevance, player)
}

pub spec fn Close.matches(self, story: Story, relevance: Relevance, player: Player) -> Bool {
  here = story.steps.get(player.step) else return false
  exits = player.exits(story)
  match self {
    :onward(ways) => 0 < ways.size and ways.size == exits.size and every at, way in ways {
      way.label == exits[at].label
        and way.start.step == exits[at].step
        and agree(relevance, way.start.step, way.start.facts, player.sheet)
    }
    :the_end => here.kind is :end
    :gap(:ran_out) => here.kind is :run_out
    :gap(:no_chapter(name)) => here.kind == :jump(name) and story.chapter_start(name) is none
    :gap(:no_open_choice) => here.kind is :offer(_) and exits.size == 0
    :gap(:circle) => player.goes_round_for_ever(story)
  }
}

pub spec fn Start.is_reached(self, story: Story, relevance: Relevance) -> Bool {
  any player: Player { @suits(relevance, player) and is_possible(story, player) }
}

pub spec fn Reading.has_changes_from(
  self,
  start: Start,
  story: Story,
  relevance: Relevance,
) -> Bool {
  every player: Player {
    if start.suits(relevance, player) { @has_changes_of(player, story, relevance) }
  }
}

// It has just the changes that the player passes, and goes all the way round any circle.
pub spec fn Reading.has_changes_of(
  self,
  player: Player,
  story: Story,
  relevance: Relevance,
) -> Bool {
  passes(player, story, @moves.count, @carried_out)
    and if @close == :gap(:circle) {
      any earlier in 0..@moves.count {
        are_alike(relevance, player.after(story, @moves.count), player.after(story, earlier))
      }
    }
}

// In this many moves, the player meets no choices, and carries out just these changes.
pub spec fn passes(player: Player, story: Story, moves: Int, changes: Set<Size>) -> Bool {
  (every count in 0..moves { player.after(story, count).open_choices(story).size == 0 })
    and every step: Size {
      changes.has(step)
        == (is_change(story, step)
          and any count in 0..moves { player.after(story, count).step == step })
    }
}

// The place that had the most combinations, and the facts in which they differed.
pub data OverLimit { place: Place, facts: List<Text> }

pub fn over_limit(story: Story, starts: [Start]) -> OverLimit {
  groups = starts.group_by(start => start.step).values()
  busiest = groups.max_by(group => group.size) else panic("a limit is at least 1")
  var times_set = Map<Text, Int>()
  for start in busiest {
    for name in start.facts.names { times_set.increment(name) }
  }

  times_set.retain((_, times) => times < busiest.size)
  OverLimit { place: story.steps[busiest[0].step].place, facts: times_set.keys().sorted() }
}

type Reader {
  relevance: read Relevance,
  step: Size,
  facts: Facts,
  paragraphs: List<Text> = [],
  paragraph_places: List<Place> = [],
  choice_places: List<Place> = [],
  carried_out: Set<Size> = Set(),
  is_past_meeting: Bool = false,
  jumps: Set<Start> = Set(),  // Those taken since the last paragraph.
}

pub fn read_passage(story: Story, relevance: Relevance, start: Start, limit: Limit) -> Reading {
  proved require relevance.covers(story)

  // Whatever was forgotten on the way here, the passage is what a full score sheet would give.
  claim if succeeds { result.is_right_from(start, story, relevance) }
  claim if succeeds and result.close is :onward(ways) {
    every way in ways { way.start.has_no_spare_fact(relevance) }
  }

  claim if succeeds { result.has_changes_from(start, story, relevance) }

  // It gives up only on a run of silent jumps that's longer than the limit.
  claim every player: Player {
    if fails and start.suits(relevance, player) {
      wanders(story, relevance, player, limit + story.steps.size)
    }
  }

  var reader = Reader { relevance, step: start.step, facts: start.facts }
  spec var count = 0
  spec var times: List<Int> = []  // The count at each of the reader's jumps.
  loop {
    invariant identical(reader.relevance, relevance)
      and count >= 0
      and times.size == reader.jumps.size
    invariant every player: Player {
      if start.suits(relevance, player) { reader.follows(player.after(story, count)) }
    }

    invariant every player: Player {
      if start.suits(relevance, player) {
        every nth, jump in reader.jumps.keys() {
          jump.was_met(story, relevance, player, times[nth], count)
        }
      }
    }

    invariant every player: Player {
      if start.suits(relevance, player) { passes(player, story, count, reader.carried_out) }
    }

    invariant every jump in reader.jumps.keys() {
      is_jump(story, jump.step) and jump.has_no_spare_fact(relevance)
    }

    spec before = reader
    if reader.advance(story) is some(close) {
      prove every player: Player {
        if start.suits(relevance, player) and close == :gap(:circle) {
          player.after(story, count).goes_round_for_ever(story) and any earlier in 0..count {
            are_alike(relevance, player.after(story, count), player.after(story, earlier))
          }
        }
      } by {
        if before.jumps.keys().find(before.start_at(before.step)) is some(nth) {
          is_a_circle(story, relevance, player, times[nth], count)
        }
      }

      closes_at = story.steps[reader.step].place
      return Reading {
        paragraphs: reader.paragraphs,
        paragraph_places: reader.paragraph_places,
        choice_places: reader.choice_places,
        carried_out: reader.carried_out,
        close,
        closes_at,
        moves: proof_only(Moves { count }),
      }
    }

    spec times = (times + [count])[..reader.jumps.size]
    spec count += 1

    // Jumps can go round through ever more combinations without printing a word.
    if reader.jumps.size - story.steps.size > limit {
      prove every player: Player {
        if start.suits(relevance, player) {
          wanders(story, relevance, player, limit + story.steps.size)
        }
      } by {
        jumps_differ(story, relevance, player, reader.jumps.keys(), Points {
          counts: times,
          before: count,
        })
      }

      fail over_limit(story, reader.jumps.keys())
    }
  }
}

fn Reader.start_at(self, step: Size) -> Start {
  Start { step, facts: @relevance.facts_at(step, @facts) }
}

// Takes one step, or else says how the passage closes there.
fn Reader.advance(edit self, story: Story) -> Close? {
  proved require @relevance.covers(story)
  claim identical(@relevance, old @relevance)
  claim every player: Player {
    if (old self).follows(player) and result is none { @follows(player.moved(story)) }
  }

  claim every player: Player {
    if (old self).follows(player) and result is some(close) {
      @paragraphs == player.paragraphs
        and @paragraph_places == player.places
        and @choice_places == player.open_choices(story).map(offer => offer.place)
        and (close == :gap(:circle) or close.matches(story, @relevance, player))
    }
  }

  claim if result is none {
    story.steps[old @step].kind is not :offer(_)
  } else {
    not is_change(story, old @step)
  }

  claim every step: Size {
    @carried_out.has(step)
      == ((old @carried_out).has(step) or (step == old @step and is_change(story, step)))
  }

  spec here = (old self).start_at(old @step)
  claim if result == :gap(:circle) { is_silent(story, old @step) and (old @jumps).has(here) }
  claim if result is none {
    if is_silent(story, old @step) {
      @jumps.keys() == (old @jumps).keys()
        or (is_jump(story, old @step) and @jumps.keys() == (old @jumps).keys() + [here])
    } else {
      @jumps.size == 0
    }
  }

  var next = @step + 1
  match story.steps[@step].kind {
    // Text that threads share gets its own passage, so that it isn't printed again for each one.
    :say(_) if @is_past_meeting => return :onward([Way { label: none, start: @start_at(@step) }])
    :say(text) => {
      @paragraphs.push(text)
      @paragraph_places.push(story.steps[@step].place)
      @jumps.clear()
    }
    :meeting => @is_past_meeting = not @paragraphs.is_empty()
    :set(term) => {
      @facts.set(term.fact, term.is_set)
      @carried_out.add(@step)
    }
    :only_if(condition, otherwise) => if not condition.holds(@facts) { next = otherwise }
    :offer(offers) => {
      open = offers.filter(offer => offer.condition.holds(@facts))
      prove every player: Player {
        if @follows(player) { @offers(open, story, player) }
      } by {
        opens_alike(story, self, player, offers)
      }

      return @close_with(open)
    }
    :go_to(step) => next = step
    :jump(name) => {
      next = story.chapter_start(name) else return :gap(:no_chapter(name))
      if not @jumps.add(@start_at(@step)) { return :gap(:circle) }
    }
    :end => return :the_end
    :run_out => return :gap(:ran_out)
  }

  @step = next
  none
}

fn Reader.close_with(edit self, open: [Offer]) -> Close {
  claim identical(self, Reader { ..old self, choice_places: @choice_places })
  claim @choice_places == open.map(offer => offer.place)
  claim if open.is_empty() {
    result == :gap(:no_open_choice)
  } else {
    result is :onward(ways) and ways.size == open.size and every at, way in ways {
      way.label == open[at].label and way.start == @start_at(open[at].first_step)
    }
  }

  @choice_places = open.map(offer => offer.place)
  if open.is_empty() { return :gap(:no_open_choice) }
  :onward(open.map(offer => Way { label: offer.label, start: @start_at(offer.first_step) }))
}
