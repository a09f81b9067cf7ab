// binder STORY [--limit N]
import cli
import io
import ./booklet
import ./files
import ./place { Mistake }
import ./printing
import ./reading { OverLimit }
import ./story { Limit }
import ./versions

// Binds a branching story into a booklet of numbered passages.
data Options {
  story: cli.File,        // the story's main file
  limit: Limit = 10_000,  // how many combinations of place and facts to follow
}

Options is cli.Cli { story as "STORY" }

fn run(options: Options) -> u8 {
  manuscript = files.load(options.story.path(), "{options.story.setting().parent_folder()}")
  found = versions.explore(story.assemble(manuscript, options.limit), options.limit)
  bound = booklet.bind(found.passages)
  io.with_stdout(add => add(printing.booklet_text(manuscript.files[0].title, bound.passages)))
  0
}

fn over_limit_message(over: OverLimit, limit: Limit) -> Text {
  message = "the story has more combinations than --limit {limit} allows"
  if over.facts.is_empty() { return message }
  "{message}. The busiest place is {over.place}, where they differ in {over.facts.join(", ")}"
}

fn complain(exit_code: u8, message: Str) -> u8 {
  io.print_error("binder: {message}")
  exit_code
}

fn main() -> u8 {
  options = cli.read<Options>("binder") catch e { return cli.report(e) }
  run(options) catch failure {
    match failure {
      Mistake(mistake) => complain(1, "{mistake.place}: {mistake.message}")
      OverLimit(over) => complain(1, over_limit_message(over, options.limit))
      io.Error(cause) => complain(2, cause.unquoted())
    }
  }
}
