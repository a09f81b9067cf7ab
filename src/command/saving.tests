// Files that are saved while the story is being read. test/saving.sh tries a real disk.
import file_details
import io
import sim
import system { any_path }
import server/scenarios { CommandResult, main_host, run_command }
import ../main { make_link, refusal, with_files }

// Saves a file unchanged, by renaming a copy over it. Unless a file is open, the copy gets the
// inode that the last save freed, if that wasn't a link's. It keeps the file's time, as with cp -p.
fn save_unchanged(name: Str) {
  is_held = main_host().edit_disk(disk => disk.open_count() > 0)
  main_host().run_function(() => {
    path = any_path(name)
    stat = io.stat(path) else panic("only a story's files are saved")
    if is_held or io.stat_no_follow("spare")?.kind is some(:link) { io.remove("spare") }
    io.open_to_write("spare").write_at(0, io.read(path))
    file_details.set_times("spare", stat.modified, stat.modified)
    expect io.swap("spare", path)
  })
}

const much_included: List<(Text, Text)> = [
  (
    "main.story",
    "@include ch/all.story\n@include link\n@include ./link\n@include ch/bo.story\n@include ch/BO.story",
  ),
  ("ch/all.story", "@author Cy\nBegin.\n@include ./"),
  ("ch/ann.story", "@author Ann\nYou land."),
  ("ch/bo.story", "@author Bo\nThe bell rings."),
  ("song", "@author Di\nLa la."),
]

test "files that are saved at any point in a run change nothing, or else one is named"
    with scenarios {
  names = much_included.map(file => file.0) + ["link"]
  (first, second) = (each(names), each(names))
  operation = each(1..=120)

  // Their sizes don't tell them apart, and as on a Mac, each name has several spellings.
  with_files(much_included.map(((name, source)) => (name, source.pad_end(100))), () => {
    main_host().edit_disk(disk => { disk.ignores_case = true })
    make_link("link", "song")
    usual = run_command("main.story")
    expect usual.exit_code == 0

    (result, saves) = sim.pause_at_file_operation(
      operation,
      1m,
      () => run_command("main.story"),
      _ => {
        save_unchanged(first)
        if second != first { save_unchanged(second) }
      },
    )

    if operation == 120 { expect saves is none }  // So no operation was left out.
    refusals = [first, second].map(name => {
      refusal(2, "{name} changed while the story was being read. Try again")
    })

    if not refusals.has(CommandResult { ..result, stderr: result.stderr.replace("BO", "bo") }) {
      expect result == usual
    }
  })
}
