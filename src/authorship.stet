// Whose words are whose, worked out a line at a time. This is only for claims, which hold the
// outline's parser to it.
import ./notation { Action, Line }
import ./outline { Piece }
import ./place { Place }

// The pieces have the words of each of the first `count` lines once, under that line's author.
pub spec fn account_for(pieces: [Piece], lines: [Line], count: Int) -> Bool {
  expected = writing_in(lines, count)
  pieces.size == expected.size and every at, piece in pieces {
    piece.place == expected[at].place
      and piece.author == expected[at].author
      and piece.prose.text == expected[at].text
  }
}

pub spec data Writing { place: Place, author: Text?, text: List<u8> }

pub spec fn writing_in(lines: [Line], count: Int) -> [Writing] {
  if count <= 0 or count > lines.size { return [] }
  line = lines[count - 1]
  earlier = writing_in(lines, count - 1)
  text = words_on(line) else return earlier
  if runs_on(lines, count - 1) and earlier.last() is some(last) {
    earlier[..earlier.size - 1] + [Writing { ..last, text: last.text + " " + text }]
  } else {
    author = signature(lines, count - 1, line.indent.size)
    earlier + [Writing { place: line.place, author, text: text.bytes }]
  }
}

// The last @author in the first `count` lines, passing over those in choices that have ended by
// the time that a line with this indent comes.
pub spec fn signature(lines: [Line], count: Int, indent: Int) -> Text? {
  if count <= 0 or count > lines.size { return none }
  line = lines[count - 1]
  if line.indent.size <= indent and line.mark is :author(name) { return name.text }
  signature(lines, count - 1, min(indent, line.indent.size))
}

pub spec fn runs_on(lines: [Line], at: Int) -> Bool {
  0 < at < lines.size
    and lines[at].mark is :action(:say(_))
    and not lines[at].follows_blank
    and action_on(lines[at - 1]) is some(:say(_))
    and lines[at].indent == lines[at - 1].indent
}

pub spec fn words_on(line: Line) -> Text? {
  if line.mark is :choice(_, label, _) { return label.text }
  if action_on(line) is some(:say(prose)) { prose.text } else { none }
}

pub spec fn action_on(line: Line) -> Action? {
  match line.mark {
    :action(action) | :conditional(_, action) | :otherwise(_, action) => action
    else => none
  }
}
