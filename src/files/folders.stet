// Works out which files a folder's include stands for.
part of files

// They come in order of their names. `folder` is the story's, and not the one that the line names.
fn list_targets(line: Include, folder: Path, catalog: Catalog) -> List<Target> {
  path = folder.inside(resolve_to_read(folder, line.target)) else folder
  names = Set.of(list_story_names(path))  // A listing can repeat a file that's saved meanwhile.
  confirm_listing(path, names)

  var targets = List<Target>()
  for name in names {
    entry = line.target.entry(name)
    found = examine_entry(entry, folder, catalog)
    if found is some(identity) and is_passed_over(identity, line.includer) { continue }
    targets.push(entry)
  }

  if targets.is_empty() { fail line.target.refusal("it has no .story files") }
  targets
}

fn list_story_names(folder: Path) -> List<Text> {
  io.list_names(folder).filter(name => name.ends_with(".story") and not name.starts_with("."))
}

// Unlike a line of the story, a name in a folder may have control characters.
fn Target.entry(self, name: Str) -> Target {
  Target { ..self, name: @name + name, shown: @shown + printf.replace_control_chars(name) }
}

// Returns none for an entry that can't be followed. That's kept, so that including it says why.
fn examine_entry(entry: Target, folder: Path, catalog: Catalog) -> Identity? {
  below = resolve(folder, entry) catch _ { return none }
  catalog.examine(folder.inside(below) else folder, below)
}

// A folder's include passes over subfolders, and the file that has the line.
fn is_passed_over(found: Identity, includer: Size) -> Bool {
  match found {
    :known_name(position) | :hard_link(position, _) => position == includer
    :new_file(_) => false
    :no_file(cause) => cause.reason is :is_folder
  }
}
