// What a reader sees between turning to one number and turning to the next.

pub data Passage { paragraphs: List<Text> = [], turns: List<Turn> = [], ending: Ending? = none }

// `to` is a position in the list that holds this passage. A turn with no label isn't a choice.
pub data Turn { label: Text?, to: Size }

pub type Ending = the_end | unfinished

pub fn Passage.has_plain_turn(self) -> Bool { @turns.size == 1 and @turns[0].label is none }

// The positions of passages that are printed as one.
pub data Heading { first: Size, last: Size }

pub fn Heading.is_shared(self) -> Bool { @first < @last }

// The same for all the passages that differ only in their turn-to numbers.
pub fn Passage.wording(self) -> Passage {
  claim have_same_words(result, self)

  Passage { ..self, turns: @turns.map(turn => Turn { ..turn, to: 0 }) }
}

pub spec fn turns_stay_below(passage: Passage, count: Int) -> Bool {
  every turn in passage.turns { turn.to < count }
}

// Every turn leads to a passage that exists.
pub spec fn is_closed(passages: [Passage]) -> Bool {
  every passage in passages { turns_stay_below(passage, passages.size) }
}

pub spec fn have_same_words(a: Passage, b: Passage) -> Bool {
  a.paragraphs == b.paragraphs
    and a.ending == b.ending
    and a.turns.size == b.turns.size
    and every nth, turn in a.turns { turn.label == b.turns[nth].label }
}

// Each passage is under just one heading, in order, and has the words of the first one there.
pub spec fn are_under(passages: [Passage], headings: [Heading]) -> Bool {
  passages.size == end_of(headings, headings.size) and every nth, heading in headings {
    heading.first == end_of(headings, nth)
      and heading.first <= heading.last < passages.size
      and every at in heading.first..=heading.last {
        have_same_words(passages[at], passages[heading.first])
      }
  }
}

// The position that comes after this many headings.
pub spec fn end_of(headings: [Heading], count: Int) -> Int {
  if headings.get(count - 1) is some(heading) { heading.last + 1 } else { 0 }
}
