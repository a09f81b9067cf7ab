// Makes up stories for the model's reader.
import random { Rng }
import ./drafts { Draft }
import ./model { Gate, Kind, Line, Term, fact_count }

const authors: List<Text> = ["ann", "bo", "cy lee"]

type Inventor { rng: Rng, chapters: Int, vocabulary: Int, lines: List<Line> = [] }

// Most have only a few words, so that versions often agree. The rest have so many that a wrong
// paragraph or choice can't pass for the right one.
pub fn random_story(seed: Int) -> Draft {
  var rng = random.new(seed)
  chapters = 1 + rng.below(4)
  var inventor = Inventor { rng, chapters, vocabulary: if seed % 3 == 0 { 1000 } else { 2 } }
  inventor.lines.push(Line { kind: :top })
  if inventor.rng.chance(0.5) { inventor.add_thread() }
  for number in 0..chapters {
    inventor.add(0, Gate {}, :chapter(number))
    inventor.add_thread()
  }

  drafts.write(inventor.lines, edit inventor.rng)
}

fn Inventor.add_thread(edit self) {
  @add_block(0)
  if @rng.chance(0.9) { @add(0, Gate {}, @way_out()) }
}

fn Inventor.add(edit self, depth: Int, gate: Gate, kind: Kind) {
  signed: Text? = if @rng.chance(0.15) { authors[@rng.below(authors.size)] } else { none }
  @lines.push(Line { depth, signed, gate, kind })
}

// Some are long enough to be wrapped in the booklet.
fn Inventor.words(edit self, letter: Str) -> Text {
  count = if @rng.chance(0.7) { 1 } else { 2 + @rng.below(30) }
  List.filled_by(count, _ => "{letter}{@rng.below(@vocabulary)}").join(" ")
}

fn Inventor.add_block(edit self, depth: Int) {
  for _ in 0..@rng.below(if depth == 0 { 8 } else { 4 }) {
    if depth < 3 and @rng.chance(if depth == 0 { 0.4 } else { 0.2 }) {
      @add_choices(depth)
    } else if @rng.chance(0.5) {
      @add_branches(depth)
    } else {
      @add_action(depth, Gate {})
    }
  }
}

fn Inventor.add_choices(edit self, depth: Int) {
  for _ in 0..1 + @rng.below(3) {
    gate = if @rng.chance(0.2) { Gate { alternatives: @condition() } } else { Gate {} }
    chapter: Int? = if @rng.chance(0.15) { @target() } else { none }
    @add(depth, gate, :choice(@words("c"), chapter))
    if chapter is not none { continue }
    if @rng.chance(0.3) { @add(depth + 1, Gate {}, :set(@term(0.9))) }
    @add_block(depth + 1)
  }

  if @rng.chance(0.8) { @add(depth, Gate {}, :rejoin) }
}

fn Inventor.add_branches(edit self, depth: Int) {
  @add_action(depth, Gate { alternatives: @condition() })
  while @rng.chance(0.25) {
    @add_action(depth, Gate { is_else: true, alternatives: @condition() })
  }

  if @rng.chance(0.3) { @add_action(depth, Gate { is_else: true }) }
}

fn Inventor.add_action(edit self, depth: Int, gate: Gate) {
  kind: Kind = match @rng.below(12) {
    0 => @way_out()
    1..=5 if depth > 0 or @rng.chance(0.1) => :set(@term(0.7))
    else => :say(@words("w"))
  }

  @add(depth, gate, kind)
}

fn Inventor.way_out(edit self) -> Kind {
  if @rng.chance(0.2) { :end } else { :jump(@target()) }
}

// Nobody has written the chapter after the last.
fn Inventor.target(edit self) -> Int {
  if @rng.chance(0.1) { @chapters } else { @rng.below(@chapters) }
}

fn Inventor.condition(edit self) -> List<List<Term>> {
  var alternatives: List<List<Term>> = [[@term(0.5)]]
  while @rng.chance(0.35) {
    if @rng.chance(0.5) { alternatives.push([]) }
    alternatives[alternatives.size - 1].push(@term(0.5))
  }

  alternatives
}

fn Inventor.term(edit self, chance_set: F64) -> Term {
  Term { fact: @rng.below(fact_count), is_set: @rng.chance(chance_set) }
}
