// Ties the reader, which forgets facts, to a player who doesn't.
part of reading

// The player was here after `then` moves, and has read nothing since.
spec fn Start.was_met(
  self,
  story: Story,
  relevance: Relevance,
  player: Player,
  then: Int,
  now: Int,
) -> Bool {
  earlier = player.after(story, then)
  0 <= then < now
    and is_silent_between(story, player, then, now)
    and @step == earlier.step
    and agree(relevance, @step, @facts, earlier.sheet)
}

spec fn Reader.follows(self, player: Player) -> Bool {
  @step == player.step
    and agree(@relevance, @step, @facts, player.sheet)
    and @paragraphs == player.paragraphs
    and @paragraph_places == player.places
    and @choice_places.size == 0
    and (not @is_past_meeting or @paragraphs.size > 0)
}

spec fn Reader.offers(self, open: [Offer], story: Story, player: Player) -> Bool {
  open == player.open_choices(story)
    and every offer in open { agree(@relevance, offer.first_step, @facts, player.sheet) }
}

proof fn opens_alike(story: Story, reader: Reader, player: Player, offers: [Offer]) {
  require reader.relevance.covers(story), reader.follows(player)
  require story.steps.get(reader.step) is some(here) and here.kind is :offer(all) and all == offers
  claim reader.offers(offers.filter(offer => offer.condition.holds(reader.facts)), story, player)

  prove every offer in offers {
    offer.condition.holds(reader.facts) == allows(player.sheet, offer.condition)
  } by {
    prove every fact: Text {
      if offer.condition.names(fact) {
        story.steps[reader.step].tests(fact) and reader.relevance.remembers(fact, reader.step)
      }
    }
  }

  filter_same(
    offers,
    offer => offer.condition.holds(reader.facts),
    offer => allows(player.sheet, offer.condition),
  )
  prove every offer in offers { story.leads(reader.step, offer.first_step) }
}

proof fn jumps_differ(
  story: Story,
  relevance: Relevance,
  player: Player,
  jumps: [Start],
  points: Points,
) {
  require jumps.size == points.counts.size, jumps.all_distinct(jump => jump)
  require every nth, jump in jumps {
    is_jump(story, jump.step)
      and jump.has_no_spare_fact(relevance)
      and jump.was_met(story, relevance, player, points.counts[nth], points.before)
  }

  claim are_different_jumps(story, relevance, player, points)

  prove every nth, count in points.counts {
    every other in 0..nth {
      not are_alike(
        relevance,
        player.after(story, count),
        player.after(story, points.counts[other]),
      )
    }
  } by {
    if are_alike(relevance, player.after(story, count), player.after(story, points.counts[other])) {
      same_facts_are_equal(jumps[nth].facts, jumps[other].facts)
    }
  }
}
