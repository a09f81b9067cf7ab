// Follows the story from one starting point, as far as the end of a passage.
import ./facts { Facts }
import ./place { Place }
import ./relevance { Relevance }
import ./story { Limit, Offer, Story }

// All that decides what a reader sees from here on.
pub data Start { step: Size = 0, facts: Facts = Facts() }

// `shown` has the places of the paragraphs and choices.
pub data Reading { paragraphs: List<Text>, shown: List<Place>, close: Close, closes_at: Place }
pub type Close = onward(List<Way>) | the_end | gap(Gap)
pub data Way { label: Text?, start: Start }

// Why a thread stops short of an ending.
pub type Gap = ran_out | no_chapter(Text) | no_open_choice | circle

// The place that had the most combinations, and the facts in which they differed.
pub data OverLimit { place: Place, facts: List<Text> }

pub fn over_limit(story: Story, starts: [Start]) -> OverLimit {
  groups = starts.group_by(start => start.step).values()
  busiest = groups.max_by(group => group.size) else panic("a limit is at least 1")
  var times_set = Map<Text, Int>()
  for start in busiest {
    for name in start.facts.names { times_set.increment(name) }
  }

  times_set.retain((_, times) => times < busiest.size)
  OverLimit { place: story.steps[busiest[0].step].place, facts: times_set.keys().sorted() }
}

type Reader {
  relevance: read Relevance,
  step: Size,
  facts: Facts,
  paragraphs: List<Text> = [],
  shown: List<Place> = [],
  is_past_meeting: Bool = false,
  jumps: Set<Start> = Set(),  // Those taken since the last paragraph.
}

pub fn read_passage(story: Story, relevance: Relevance, start: Start, limit: Limit) -> Reading {
  var reader = Reader { relevance, step: start.step, facts: start.facts }
  loop {
    if reader.advance(story) is some(close) {
      closes_at = story.steps[reader.step].place
      return Reading { paragraphs: reader.paragraphs, shown: reader.shown, close, closes_at }
    }

    // Jumps can go round through ever more combinations without printing a word.
    if reader.jumps.size - story.steps.size > limit { fail over_limit(story, reader.jumps.keys()) }
  }
}

fn Reader.start_at(self, step: Size) -> Start {
  Start { step, facts: @relevance.facts_at(step, @facts) }
}

// Takes one step, or else says how the passage closes there.
fn Reader.advance(edit self, story: Story) -> Close? {
  var next = @step + 1
  match story.steps[@step].kind {
    // Text that threads share gets its own passage, so that it isn't printed again for each one.
    :say(_) if @is_past_meeting => return :onward([Way { label: none, start: @start_at(@step) }])
    :say(text) => {
      @paragraphs.push(text)
      @shown.push(story.steps[@step].place)
      @jumps.clear()
    }
    :meeting => @is_past_meeting = not @paragraphs.is_empty()
    :set(term) => @facts.set(term.fact, term.is_set)
    :only_if(condition, otherwise) => if not condition.holds(@facts) { next = otherwise }
    :offer(offers) => return @close_with(offers.filter(offer => offer.condition.holds(@facts)))
    :go_to(step) => next = step
    :jump(name) => {
      next = story.chapter_start(name) else return :gap(:no_chapter(name))
      if not @jumps.add(@start_at(@step)) { return :gap(:circle) }
    }
    :end => return :the_end
    :run_out => return :gap(:ran_out)
  }

  @step = next
  none
}

fn Reader.close_with(edit self, open: [Offer]) -> Close {
  if open.is_empty() { return :gap(:no_open_choice) }
  for offer in open { @shown.push(offer.place) }
  :onward(open.map(offer => Way { label: offer.label, start: @start_at(offer.first_step) }))
}
