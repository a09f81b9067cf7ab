// binder STORY [--check] [--compact] [--limit N]
import cli
import io
import printf
import ./booklet { Booklet, stand_for_all }
import ./compact { Compact }
import ./fidelity { is_faithful }
import ./files { Changed }
import ./loose_ends { lists_idle_changes }
import ./passage { are_under, is_closed }
import ./place { Mistake }
import ./printing { prints_arrows, prints_numbers }
import ./reading { OverLimit }
import ./report { CompactSize, Report }
import ./retelling { retell_all }
import ./story { Limit }
import ./versions
import ./writing

// Prints a branching story as a booklet of numbered passages, and a report on standard error.
data Options {
  story: cli.File,        // the story's main file
  check: Bool,            // print just the report, and exit with 1 if it finds anything
  compact: Bool,          // print each paragraph once, at the cost of more turns
  limit: Limit = 10_000,  // how many combinations of place and facts to follow
}

Options is cli.Cli { story as "STORY" }

fn run(options: Options) -> u8 {
  // What's printed has the numbers of passages that tell the story, and each turn leads to one.
  claim if succeeds and not options.check and not options.compact {
    io.printed() is some(text) and any booklet.bind(_) returned bound {
      prints_numbers(text, bound.passages)
        and is_closed(bound.passages)
        and any story.assemble(_, _) returned whole { is_faithful(bound.passages, whole) }
    }
  }

  // The compact booklet and the full one are made from the same versions, and read as those do.
  claim if succeeds and not options.check and options.compact {
    io.printed() is some(text) and any compact.bind(_) returned compacted {
      prints_arrows(text, compacted.passages, compacted.headings)
        and is_closed(compacted.passages)
        and are_under(compacted.passages, compacted.headings)
        and any versions.explore(whole, _) returned found {
          retell_all(compacted.passages, found.passages, compacted.positions)
            and is_faithful(found.passages, whole)
            and any booklet.bind(_) returned full {
              stand_for_all(full.passages, found.passages, full.positions)
            }
        }
    }
  }

  // If all seems well, the whole report has been delivered too.
  claim if succeeds and not options.check {
    any Report.text(_) returned text {
      any Stderr.write(sent) returned answer { sent == text and answer is :done }
    }
  }

  // The report has just the @set and @unset marks that no reader carries out.
  claim before Report.text(reported) {
    any story.assemble(_, _) returned whole { lists_idle_changes(reported.loose_ends, whole) }
  }

  // Nothing is printed until the whole story has been followed, within the limit.
  claim before print(_) {
    any versions.explore(_, _) returned found { found.passages.size <= options.limit }
  }

  claim before print_aside(_) { print returned _ }
  claim before versions.explore(_, limit) { limit == options.limit }
  claim never uses Stdout except [print]
  claim never uses Stderr except [print_aside]

  manuscript = files.load(options.story.path())
  whole = story.assemble(manuscript, options.limit)
  found = versions.explore(whole, options.limit)
  bound = booklet.bind(found.passages)

  // These come before the layout, so that the versions can be freed to make room for it.
  combinations = found.passages.size
  ends = loose_ends.find(whole, found, manuscript)
  credits = writing.credits(manuscript.pieces(), found.shown)
  title = manuscript.title()?.text
  cut_up: Compact? = if options.compact { compact.bind(found) } else { none }

  // --check prints no booklet, so it lays them out only to compare their lengths.
  needs_layout = options.compact or not options.check
  layout = if needs_layout { lay_out(title, bound, cut_up) } else { Layout {} }
  findings = Report {
    combinations,
    passages: bound.passages.size,
    loose_ends: ends,
    credits,
    compact: layout.comparison,
  }

  if options.check {
    print(findings.text())
    return if findings.is_clean() { 0 } else { 1 }
  }

  print(layout.text)
  print_aside(findings.text())
  0
}

// The booklet that was asked for, and if it's compact, how it compares with the full one.
type Layout { text: Text = "", comparison: CompactSize? = none }

fn lay_out(title: Str?, bound: Booklet, cut_up: Compact?) -> Layout {
  full = printing.booklet_text(title, bound.passages)
  compacted = cut_up else return Layout { text: full }

  full_lines = full.count("\n")
  text = printing.compact_text(title, compacted.passages, compacted.headings)
  comparison = CompactSize {
    passages: compacted.passages.size,
    headings: compacted.headings.size,
    lines: text.count("\n"),
    full_lines,
  }

  Layout { text, comparison }
}

fn print(text: Str) { io.with_stdout(add => add(text)) }

// Unlike io.print_error, this fails if the text is lost.
fn print_aside(text: Str) {
  if Stderr.write(text) is :failed(reason) { fail io.error("standard error", reason) }
}

fn over_limit_message(over: OverLimit, limit: Limit) -> Text {
  message = "the story has more combinations than --limit {limit} allows"
  if over.facts.is_empty() { return message }
  "{message}. The busiest place is {over.place}, where they differ in {over.facts.join(", ")}"
}

fn complain(exit_code: u8, message: Str) -> u8 {
  io.print_error("binder: {message}")
  exit_code
}

fn main() -> u8 {
  options = cli.read<Options>("binder") catch e { return cli.report(e) }
  run(options) catch failure {
    match failure {
      Mistake(mistake) => complain(1, "{mistake.place}: {mistake.message}")
      OverLimit(over) => complain(1, over_limit_message(over, options.limit))
      Changed(changed) => {
        file = printf.replace_control_chars(changed.file)
        complain(2, "{file} changed while the story was being read. Try again")
      }
      io.Error(cause) => complain(2, cause.unquoted())
    }
  }
}
