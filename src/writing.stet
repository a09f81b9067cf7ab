// Accounts for the writing as it stands in the files, where each paragraph and choice appears once,
// however many versions contain it.
import unicode
import ./notation { is_letter_or_digit, name_key }
import ./outline { Piece }
import ./place { Place }

// Words are divided by spaces and dashes, but not by hyphens, and have a letter or a digit.
pub fn count_words(text: Str) -> Size {
  unicode
    .split_where(text.replace("--", " "), c => c.is_space() or is_dash(c))
    .count(word => word.chars.any(is_letter_or_digit))
}

fn is_dash(c: Char) -> Bool {
  c is '‒' | '–' | '—' | '―' | '⸺' | '⸻' | '〜' | '〰' | '︱' | '︲' | '﹘'
}

// A piece, measured. `author` is the same for all the spellings of a name.
pub data Credit { place: Place, last_line: Int, author: Text?, words: Size, is_reachable: Bool }

spec fn author_key(author: Text?) -> Text? { name_key(try author) }

pub fn credits(pieces: [Piece], shown: Set<Place>) -> List<Credit> {
  claim result.size == pieces.size
  claim every at, piece in pieces {
    result[at].words == count_words(piece.prose.text)
      and result[at].is_reachable == shown.has(piece.place)
  }

  // A piece goes to its own author, and the spellings of one name share a total.
  claim every at, piece in pieces {
    result[at].place == piece.place and author_key(result[at].author) == author_key(piece.author)
  }

  claim every at, piece in pieces {
    every other in 0..at {
      if author_key(piece.author) == author_key(pieces[other].author) {
        result[at].author == result[other].author
      }
    }
  }

  var spellings = Map<Text, Text>()
  for piece in pieces {
    invariant every key, name in spellings { name_key(name) == key }

    if piece.author is some(name) { _ = spellings.get_or_insert(name_key(name), name) }
  }

  pieces.map(piece => Credit {
    place: piece.place,
    last_line: piece.last_line,
    author: piece.author.map(name => spellings[name_key(name)]),
    words: count_words(piece.prose.text),
    is_reachable: shown.has(piece.place),
  })
}

pub fn words_by_author(counted: [Credit]) -> Map<Text?, Int> {
  claim every author: Text? {
    (result.get(author) else 0)
      == counted.sum(credit => if credit.author == author { credit.words } else { 0 })
  }

  // No word is lost, or credited to two people.
  claim result.values().sum() == counted.sum(credit => credit.words)

  var totals = Map<Text?, Int>()
  for credit in counted { totals.get_or_insert(credit.author, 0) += credit.words }
  totals
}

// One author's unreachable pieces that follow one another in a file.
pub data Unreachable { from: Place, last_line: Int, author: Text?, words: Int }

pub fn unreachable(counted: [Credit]) -> List<Unreachable> {
  var found = List<Unreachable>()
  for run in counted.chunks_by(credit => (credit.place.file, credit.author, credit.is_reachable)) {
    if run[0].is_reachable { continue }
    found.push(Unreachable {
      from: run[0].place,
      last_line: run[run.size - 1].last_line,
      author: run[0].author,
      words: run.sum(credit => credit.words),
    })
  }

  found
}
