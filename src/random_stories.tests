// Makes up stories for the model's reader.
import random { Rng }
import ./drafts { Draft }
import ./model { Gate, Kind, Line, Term, fact_count }

const authors: List<Text> = ["ann", "bo", "cy lee"]

// `ends_in_choices` means that a rejoin mark may follow an include of it.
type File { lines: List<Line>, has_opening: Bool, ends_in_choices: Bool }

type Inventor {
  rng: Rng,
  chapters: Int,
  vocabulary: Int,
  files: Map<Size, File> = Map(),  // Those that are finished, and so can be included.
  lines: List<Line> = [],
}

// Most have only a few words, so that versions often agree. The rest have so many that a wrong
// paragraph or choice can't pass for the right one.
pub fn random_story(seed: Int) -> Draft {
  var rng = random.new(seed), owners = List<Int>()
  file_count = if rng.chance(0.25) { 1 } else { drafts.file_names.size }
  for _ in 0..1 + rng.below(4) { owners.push(rng.below(file_count)) }

  vocabulary = if seed % 3 == 0 { 1000 } else { 2 }
  var inventor = Inventor { rng, chapters: owners.size, vocabulary }
  for file in reverse 0..file_count { inventor.add_file(file, owners) }

  var lines = List<Line>()
  gather(inventor.files, 0, edit lines)
  drafts.write(lines, edit inventor.rng)
}

// Leaves out the files that nobody includes.
fn gather(files: Map<Size, File>, file: Size, edit lines: List<Line>) {
  if lines.any(line => line.kind == :top(file)) { return }
  lines.extend(files[file].lines)
  for line in files[file].lines {
    if line.chapters_of is some(other) { gather(files, other, edit lines) }
    if line.kind is :include(other) { gather(files, other, edit lines) }
  }
}

// `owners` says which file has each chapter.
fn Inventor.add_file(edit self, file: Size, owners: [Int]) {
  @lines = [Line { kind: :top(file) }]
  var ends_in_choices = false
  if file == 0 {
    if @rng.chance(0.5) { @add_thread() }
    while @lines.size == 1 and not owners.has(0) { @add_thread() }
  } else if @rng.chance(0.8) {
    ends_in_choices = @add_block(0, 3)
    if @rng.chance(0.3) { ends_in_choices = @add_choices(0) }
  }

  has_opening = @lines.size > 1
  for number, owner in owners {
    if owner != file { continue }
    @add(0, Gate {}, :chapter(number))
    @add_thread()
  }

  @files[file] = File { lines: @lines, has_opening, ends_in_choices }
}

fn Inventor.add_thread(edit self) {
  _ = @add_block(0, 8)
  if @rng.chance(0.9) { @add(0, Gate {}, @way_out()) }
}

fn Inventor.add(edit self, depth: Int, gate: Gate, kind: Kind) {
  var line = Line { depth, gate, kind }
  if @rng.chance(0.15) { line.signed = authors[@rng.below(authors.size)] }

  // An include would part a choice from the one before it, or an [else] from its [if].
  if kind is not :choice(_, _) and not gate.is_else and @rng.chance(0.1) {
    if @other_file() is some(file) and not @files[file].has_opening { line.chapters_of = file }
  }

  @lines.push(line)
}

fn Inventor.other_file(edit self) -> Size? {
  if @files.is_empty() { none } else { @files.key_at(@rng.below(@files.size)) }
}

// Some are long enough to be wrapped in the booklet.
fn Inventor.words(edit self, letter: Str) -> Text {
  count = if @rng.chance(0.7) { 1 } else { 2 + @rng.below(30) }
  List.filled_by(count, _ => "{letter}{@rng.below(@vocabulary)}").join(" ")
}

// This and the next three return whether a rejoin mark may come next.
fn Inventor.add_block(edit self, depth: Int, below: Int) -> Bool {
  var ends_in_choices = false
  for _ in 0..@rng.below(below) {
    ends_in_choices = if depth < 3 and @rng.chance(if depth == 0 { 0.4 } else { 0.2 }) {
      @add_choices(depth)
    } else if @rng.chance(0.5) {
      @add_branches(depth)
    } else {
      @add_action(depth, Gate {})
    }

    if ends_in_choices and @rng.chance(0.8) {
      @add(depth, Gate {}, :rejoin)
      ends_in_choices = false
    }
  }

  ends_in_choices
}

fn Inventor.add_choices(edit self, depth: Int) -> Bool {
  for _ in 0..1 + @rng.below(3) {
    gate = if @rng.chance(0.2) { Gate { alternatives: @condition() } } else { Gate {} }
    chapter: Int? = if @rng.chance(0.15) { @target() } else { none }
    @add(depth, gate, :choice(@words("c"), chapter))
    if chapter is not none { continue }
    if @rng.chance(0.3) { @add(depth + 1, Gate {}, :set(@term(0.9))) }
    _ = @add_block(depth + 1, 4)
  }

  true
}

fn Inventor.add_branches(edit self, depth: Int) -> Bool {
  var gates: List<Gate> = [Gate { alternatives: @condition() }]
  while @rng.chance(0.25) {
    gates.push(Gate { is_else: true, alternatives: @condition() })
  }

  if @rng.chance(0.3) { gates.push(Gate { is_else: true }) }
  gates.map(gate => @add_action(depth, gate)).has(true)
}

fn Inventor.add_action(edit self, depth: Int, gate: Gate) -> Bool {
  if @rng.chance(0.3) and @other_file() is some(file) {
    if @files[file].has_opening or gate != Gate {} {
      @add(depth, gate, :include(file))
      return @files[file].ends_in_choices
    }
  }

  kind: Kind = match @rng.below(12) {
    0 => @way_out()
    1..=5 if depth > 0 or @rng.chance(0.1) => :set(@term(0.7))
    else => :say(@words("w"))
  }

  @add(depth, gate, kind)
  false
}

fn Inventor.way_out(edit self) -> Kind {
  if @rng.chance(0.2) { :end } else { :jump(@target()) }
}

// Nobody has written the chapter after the last.
fn Inventor.target(edit self) -> Int {
  if @rng.chance(0.1) { @chapters } else { @rng.below(@chapters) }
}

fn Inventor.condition(edit self) -> List<List<Term>> {
  var alternatives: List<List<Term>> = [[@term(0.5)]]
  while @rng.chance(0.35) {
    if @rng.chance(0.5) { alternatives.push([]) }
    alternatives[alternatives.size - 1].push(@term(0.5))
  }

  alternatives
}

fn Inventor.term(edit self, chance_set: F64) -> Term {
  Term { fact: @rng.below(fact_count), is_set: @rng.chance(chance_set) }
}
