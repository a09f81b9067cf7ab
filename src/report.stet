// What the writing circle is told about its story.
import unicode
import ./loose_ends { LooseEnd, Problem }
import ./writing { Credit, Unreachable, words_by_author }

pub data Report {
  combinations: Size,
  passages: Size,
  loose_ends: List<LooseEnd>,
  credits: List<Credit>,
  compact: CompactSize? = none,
}

// `full_lines` is the length of the booklet that's printed without --compact.
pub data CompactSize { passages: Size, headings: Size, lines: Int, full_lines: Int }

pub fn Report.is_clean(self) -> Bool {
  @loose_ends.is_empty() and @credits.all(credit => credit.is_reachable)
}

pub fn Report.text(self) -> Text {
  passages = @passages.with_noun("passage", "passages")
  combinations = @combinations.with_noun("combination", "combinations")
  comparison = @compact.map(compact_line) else ""
  [
    "{passages}, from {combinations} of place and facts\n{comparison}",
    section("Loose ends", @loose_ends.flat_map(loose_end_lines)),
    section("Unreachable writing", writing.unreachable(@credits).map(unreachable_line)),
    word_table(@credits),
  ].join("\n")
}

fn compact_line(size: CompactSize) -> Text {
  "Compact: {size.passages.with_noun("passage")} under {size.headings.with_noun("heading")}, "
    + "in {size.lines.with_commas()} lines instead of {size.full_lines.with_commas()}\n"
}

fn section(heading: Str, lines: [Text]) -> Text {
  if lines.is_empty() { return "{heading}: none\n" }
  "{heading}:\n" + lines.map(line => "  {line}\n").join("")
}

fn loose_end_lines(end: LooseEnd) -> List<Text> {
  var lines: List<Text> = ["{end.place}: {describe(end.problem)}"]
  if not end.route.is_empty() { lines.push("  after: {end.route.join(" > ")}") }
  lines
}

fn describe(problem: Problem) -> Text {
  match problem {
    :gap(:ran_out) => "the thread stops here, with no ->, @end or @rejoin"
    :gap(:no_chapter(name)) => "there's no chapter called \"{name}\""
    :gap(:no_open_choice) => "none of these choices is open"
    :gap(:circle) => "the jumps go round for ever, with nothing to read"
    :trap => "the reader goes round for ever, with no way to an ending"
    :never_set(fact) => "the fact \"{fact}\" is tested, but never set"
    :never_tested(fact) => "the fact \"{fact}\" is set, but never tested"
    :only_unset(fact) => "the fact \"{fact}\" is unset, but never set or tested"
    :typed_turn(number) =>
      "\"turn to {number}\" is typed by hand, and could lead anywhere. Use -> instead"
    :misplaced_mark(mark) =>
      "\"{mark}\" is printed as text. If that's meant, begin the words with \\"
    :not_carried_out(term) =>
      "no reader carries out this {if term.is_set { "@set" } else { "@unset" }}"
  }
}

fn byline(author: Text?) -> Text { author else "(unsigned)" }

fn unreachable_line(run: Unreachable) -> Text {
  lines = if run.last_line == run.from.line { "{run.from}" } else { "{run.from}-{run.last_line}" }
  "{lines}: {run.words.with_noun("word", "words")} by {byline(run.author)}"
}

fn word_table(credits: [Credit]) -> Text {
  in_booklet = words_by_author(credits.filter(credit => credit.is_reachable))
  var rows: List<List<Text>> = [["Words by", "Written", "In the booklet"]]
  for author, written in words_by_author(credits) {
    rows.push([
      byline(author),
      written.with_commas(),
      (in_booklet.get(author) else 0).with_commas(),
    ])
  }

  unicode.format_table(rows, [:left, :right, :right])
}
