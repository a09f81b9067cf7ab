// Reads back what the command prints, as a person would.

// The booklet, with a row for each heading, paragraph, turn and ending.
pub type Pages { pub readonly rows: List<Text>, pub readonly is_compact: Bool = false }

pub fn Pages.new(booklet: Str) -> Pages {
  var rows = List<Text>()
  for block in booklet.split_text("\n\n") {
    for at, line in block.lines() {
      begins_turn = line.size - line.trim_start().size == 4
      if at == 0 or begins_turn {
        rows.push(line.trim())
      } else {
        rows[rows.size - 1] += " {line.trim()}"
      }
    }
  }

  Pages { rows }
}

// A compact booklet, with each heading's rows as the reader who holds each of its numbers sees
// them.
pub fn Pages.unfolded(self) -> Pages {
  var rows = List<Text>(), top = 0
  for end in 1..=@rows.size {
    if end < @rows.size and numbers_in(@rows[end]).is_empty() { continue }
    for number in numbers_in(@rows[top]) {
      rows.push("- {number} -")
      rows.extend(@rows[top + 1..end].map(row => following_arrow(row, number)))
    }

    top = end
  }

  Pages { rows, is_compact: true }
}

// Returns no numbers for a row that isn't a heading.
pub fn numbers_in(row: Str) -> List<Int> {
  (first, last) = match row.words().list() {
    ["-", only, "-"] => (only, only)
    ["-", low, "to", high, "-"] => (low, high)
    else => return []
  }

  (some(from), some(to)) = (first.to_int(), last.to_int()) else panic("a heading has no number")
  List.filled_by(to - from + 1, at => from + at)
}

fn following_arrow(row: Str, number: Int) -> Text {
  (label, some(arrows)) = row.cut_text("Turn from your number:") else return row
  words = arrows.words().list()
  [[_, "->", to]] = words.chunks(3).filter(arrow => arrow[0] == "{number}")
    else panic("{number} doesn't have just one arrow")
  "{label}Turn to {to}."
}

pub fn Pages.top_of(self, number: Str) -> Size {
  (@rows.find("- {number} -") else panic("there's no passage {number}")) + 1
}

// A turn's label, and the row that it leads to.
pub fn Pages.turn(self, row: Size) -> (Text, Size)? {
  (label, number) = (try @rows.get(row)).cut_text("Turn to ")
  (label.trim_suffix(". "), @top_of((try number).trim_suffix(".")))
}

// The lines that are listed under one of the report's headings.
pub fn section(report: Str, heading: Str) -> List<Text> {
  part = report.split_text("\n\n").first_where(each => each.starts_with(heading))
    else panic("the report has no {heading}")
  part.lines()[1..].map(line => line.words().list().join(" "))
}

pub data Finding { place: Text, message: Text, after: List<Text> = [] }

pub fn loose_ends(report: Str) -> List<Finding> {
  var findings = List<Finding>()
  for line in section(report, "Loose ends") {
    (before, some(rest)) = line.cut_text(": ") else panic("a loose end has no place")
    if before == "after" {
      findings[findings.size - 1].after = rest.split_text(" > ").map(label => "{label}")
    } else {
      findings.push(Finding { place: before, message: rest })
    }
  }

  findings
}
