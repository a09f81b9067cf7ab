// One story file as a tree, in which each choice holds the lines that are indented below it.
import ./authorship { account_for, action_on, runs_on, signature, writing_in }
import ./facts { Condition }
import ./notation { Action, Line, Prose }
import ./place { Place }

// The main file comes first. `included` has the positions of the files that each @include names.
pub data Manuscript { files: List<Outline> = [], included: Map<Place, List<Size>> = Map() }

pub data Outline {
  file: Text,
  title: Prose? = none,
  opening: List<Item> = [],  // This is all that comes before the first chapter.
  chapters: List<Chapter> = [],
  includes: List<(Place, Text)> = [],
  pieces: List<Piece> = [],
  signatures: List<Prose> = [],  // The names on its @author lines.
}

// A paragraph, or the words of a choice.
pub data Piece { place: Place, last_line: Int, author: Text?, prose: Prose }

// An included file's title isn't printed.
pub fn Manuscript.title(self) -> read Prose? { @files[0].title }

pub fn Manuscript.pieces(self) -> List<Piece> {
  // How often a file is included makes no difference.
  claim every piece: Piece {
    result.count_of(piece) == @files.sum(file => file.pieces.count_of(piece))
  }

  @files.flat_map(file => file.pieces)
}

// The paragraphs and choices at these places, each once however often its file is included.
pub fn Manuscript.pieces_at(self, places: Set<Place>) -> List<read Piece> {
  var found = List<read Piece>()
  for file in @files {
    for piece in file.pieces {
      if places.has(piece.place) { found.push(piece) }
    }
  }

  found
}

// All the writers' words that are printed: the title, the authors' names and the shown pieces.
pub fn Manuscript.printed_prose(self, shown: [read Piece]) -> List<read Prose> {
  var printed = List<read Prose>()
  if @title() is some(title) { printed.push(title) }
  for file in @files {
    for name in file.signatures { printed.push(name) }
  }

  for piece in shown { printed.push(piece.prose) }
  printed
}

pub data Chapter { place: Place, name: Text, body: List<Item> }
pub data Choice { place: Place, condition: Condition, label: Text, body: List<Item> }
pub data Item { place: Place, kind: Kind }
pub data Branch { place: Place, condition: Condition, action: Action }

pub type Kind =
  | action(Action)
  | first_of(List<Branch>)  // Only the first branch whose condition holds is taken.
  | choices(List<Choice>)
  | rejoin

type Parser { lines: [Line], next: Size = 0, author: Text? = none, outline: Outline }

// The parser has collected all the writing so far, and knows whose comes next at this indent.
spec fn Parser.is_up_to_date(self, indent: Int) -> Bool {
  @next <= @lines.size
    and account_for(@outline.pieces, @lines, @next)
    and not runs_on(@lines, @next)
    and @author == signature(@lines, @next, indent)
}

// Nothing that was read since `from` changes the author of lines that are indented less than this.
spec fn Parser.has_stayed_inside(self, from: Int, indent: Int) -> Bool {
  every outer in 0..indent {
    signature(@lines, @next, outer) == signature(@lines, from, outer)
  }
}

pub fn parse(file: Str, source: Str) -> Outline {
  // Every line of writing is collected once, and goes to its own author.
  claim if succeeds and notation.read_lines(file, source) returns all {
    account_for(result.pieces, all, all.size)
  }

  lines = notation.read_lines(file, source)
  var parser = Parser { lines, outline: Outline { file } }
  parser.outline.opening = parser.block("")
  while lines.get(parser.next) is some(line) {
    invariant identical(parser.lines, lines) and parser.is_up_to_date(0)

    // A block at the margin stops only for a chapter, or for an indent that no choice accounts for.
    if line.indent != "" { fail line.place.mistake(stray_indent) }

    :chapter(name) = line.mark else panic("a block stopped early")
    parser.next += 1
    body = parser.block("")
    parser.outline.chapters.push(Chapter { place: line.place, name, body })
  }

  parser.outline
}

const stray_indent = "only a choice's lines are indented, all by the same spaces or tabs"

// Reads the lines that have this indent, along with those under their choices.
fn Parser.block(edit self, indent: Str) -> List<Item> {
  proved require @is_up_to_date(indent.size)
  claim identical(@lines, old @lines)
  claim if succeeds {
    @is_up_to_date(indent.size) and @has_stayed_inside(old @next, indent.size)
  }

  var items = List<Item>()
  while @lines.get(@next) is some(line) and line.indent == indent {
    invariant @is_up_to_date(indent.size) and @has_stayed_inside(old @next, indent.size)

    if line.mark is :chapter(_) and indent == "" { break }

    @next += 1
    place = line.place
    match line.mark {
      :action(action) => items.push(Item { place, kind: :action(@completed(action, line)) })
      :conditional(condition, action) => {
        branch = Branch { place, condition, action: @completed(action, line) }
        items.push(Item { place, kind: :first_of([branch]) })
      }
      :otherwise(condition, action) => {
        add_else(edit items, Branch { place, condition, action: @completed(action, line) })
      }
      :choice(condition, label, chapter) => {
        @add_piece(place, label)
        body = @choice_body(line, chapter)
        add_choice(edit items, Choice { place, condition, label: label.text, body })
      }
      :rejoin => items.push(Item { place, kind: :rejoin })
      :chapter(_) => fail place.mistake("a chapter can't begin inside a choice")
      :title(_) if @outline.title is not none => fail place.mistake("this is a second title")
      :title(title) => @outline.title = title
      :author(name) => {
        @author = name.text
        @outline.signatures.push(name)
      }
    }
  }

  items
}

// Notes an include, or runs a paragraph on over the lines of prose directly below it.
fn Parser.completed(edit self, take action: Action, first: Line) -> Action {
  proved require 0 < @next <= @lines.size
    and first == @lines[@next - 1]
    and action_on(first) == action
  proved require Parser { ..self, next: @next - 1 }.is_up_to_date(first.indent.size)
  claim identical(@lines, old @lines)
  claim if succeeds {
    @is_up_to_date(first.indent.size) and @has_stayed_inside(old @next - 1, first.indent.size)
  }

  if action is :include(file) { @outline.includes.push((first.place, file)) }
  if edit action is :say(prose) {
    while @lines.get(@next) is some(line) and line.mark is :action(:say(more)) {
      invariant old @next <= @next <= @lines.size
        and @has_stayed_inside(old @next - 1, first.indent.size + 1)
      invariant action_on(@lines[@next - 1]) is some(:say(_))
        and @lines[@next - 1].indent == first.indent
      invariant writing_in(@lines, @next)
        == writing_in(@lines, old @next - 1)
          + [authorship.Writing { place: first.place, author: @author, text: prose.text.bytes }]

      if line.follows_blank or line.indent != first.indent { break }

      // The writer may or may not have meant the condition to cover this line.
      if line.follows_comment and first.mark is :conditional(_, _) | :otherwise(_, _) {
        fail line.place.mistake(
          "a condition runs on past a comment. Add a blank line, or move the comment"
        )
      }

      prose.text += " {more.text}"
      prose.misplaced_marks.extend(more.misplaced_marks)
      @next += 1
    }

    @add_piece(first.place, prose)
  }

  action
}

// The piece ends at the line that was read last.
fn Parser.add_piece(edit self, place: Place, prose: Prose) {
  last_line = @lines[@next - 1].place.line
  @outline.pieces.push(Piece { place, last_line, author: @author, prose })
}

fn Parser.choice_body(edit self, choice: Line, chapter: Text?) -> List<Item> {
  proved require @is_up_to_date(choice.indent.size)
  proved require @lines.get(@next - 1) == choice and choice.mark is :choice(_, _, _)
  claim identical(@lines, old @lines)
  claim if succeeds {
    @is_up_to_date(choice.indent.size) and @has_stayed_inside(old @next, choice.indent.size)
  }

  if @lines.get(@next) is some(line) and is_deeper(line.indent, choice.indent) {
    // The jump would pass over these lines.
    if chapter is not none {
      fail choice.place.mistake("this choice has lines of its own, so put its -> after them")
    }

    outer_author = @author
    body = @block(line.indent)
    @author = outer_author
    return body
  }

  name = chapter else return []
  [Item { place: choice.place, kind: :action(:jump(name)) }]
}

// Indents are compared as text, since writers' editors don't agree on the width of a tab.
fn is_deeper(indent: Str, outer: Str) -> Bool { indent != outer and indent.starts_with(outer) }

// Choices that follow one another are offered together.
fn add_choice(edit items: List<Item>, take choice: Choice) {
  if edit items.last() is some(last) and edit last.kind is :choices(choices) {
    choices.push(choice)
  } else {
    items.push(Item { place: choice.place, kind: :choices([choice]) })
  }
}

fn add_else(edit items: List<Item>, take branch: Branch) {
  if edit items.last() is some(last) and edit last.kind is :first_of(branches) {
    if branches.last()?.condition != Condition.always() { return branches.push(branch) }
  }

  fail branch.place.mistake("[else] has to come straight after [if ...] or [else if ...]")
}
