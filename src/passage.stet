// What a reader sees between turning to one number and turning to the next.

pub data Passage { paragraphs: List<Text> = [], turns: List<Turn> = [], ending: Ending? = none }

// `to` is a position in the list that holds this passage. A turn with no label isn't a choice.
pub data Turn { label: Text?, to: Size }

pub type Ending = the_end | unfinished

// The positions of passages that are printed as one.
pub data Heading { first: Size, last: Size }

pub fn Heading.is_shared(self) -> Bool { @first < @last }

// The same for all the passages that differ only in their turn-to numbers.
pub fn Passage.wording(self) -> Passage {
  Passage { ..self, turns: @turns.map(turn => Turn { ..turn, to: 0 }) }
}

pub spec fn turns_stay_below(passage: Passage, count: Int) -> Bool {
  every turn in passage.turns { turn.to < count }
}

// Every turn leads to a passage that exists.
pub spec fn is_closed(passages: [Passage]) -> Bool {
  every passage in passages { turns_stay_below(passage, passages.size) }
}
