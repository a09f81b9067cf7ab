// Reads the main file and all that it includes.
part files/catalog, files/saves

import file_details
import io
import printf
import system { components_of, decode_file_name }
import ./outline { Manuscript, Outline }
import ./place { Mistake, Place }

type Loader {
  folder: Path,  // The main file's folder, which an include can't leave.
  catalog: Catalog = Catalog {},
  included: Map<Place, List<Size>> = Map(),
  detours: List<Detour> = [],
  unfinished: Set<Size> = Set(),
  followed: Set<(Size, Text)> = Set(),  // Each file, with the subfolders that it was met in.
}

type Include {
  includer: Size,  // The position of the file that has the line.
  place: Place,
  subfolder: Text,
  name: Text,   // This is relative to the subfolder.
  shown: Text,  // The name as messages give it.
}

fn Include.refusal(self, reason: Str) -> Mistake {
  @place.mistake("can't include {@shown}: {reason}")
}

// Unlike a line of the story, a name in a folder may have control characters.
fn Include.of_entry(self, entry: Str) -> Include {
  Include { ..self, name: @name + entry, shown: @shown + printf.replace_control_chars(entry) }
}

spec fn was_found_inside(folder: Path, path: Path) -> Bool {
  any file_details.resolve_inside_text(top, _, link) returned below {
    top == folder and link is :follow and folder.inside(below) == path
  }
}

// Neither the file's name nor that of any folder below this one begins with a dot.
spec fn is_in_plain_sight(folder: Path, path: Path) -> Bool {
  every at, name in components_of(path.bytes) {
    at < components_of(folder.bytes).size or not name.starts_with(".")
  }
}

// The main file is the one that `given` finally leads to, and the story's folder is that file's.
pub fn load(given: Path) -> Manuscript {
  claim never uses files except [load_within, io.stat, file_details.resolve_link]

  // Anything but a file is refused by the name that was given.
  _ = stat_of_file(given)
  main = file_details.resolve_link(given)
  load_within(main, main.parent() else ".")
}

fn load_within(main: Path, folder: Path) -> Manuscript {
  // Every file but the main one was first found to be inside the folder, and isn't hidden.
  claim before io.read_text(path, _) { path == main or was_found_inside(folder, path) }
  claim before io.read_text(path, _) { path == main or is_in_plain_sight(folder, path) }

  // The same goes for each folder that's listed.
  claim before io.list_names(path) {
    path == folder or (was_found_inside(folder, path) and is_in_plain_sight(folder, path))
  }

  claim never uses files except [
    io.stat,
    io.read_text,
    io.list_names,
    file_details.resolve_inside_text,
    file_details.open_regular_file,
    io.File.stat,
  ]

  name = main.name() else fail io.error(main, :is_folder)
  var loader = Loader { folder }
  _ = loader.load(main, decode_file_name(name.bytes))
  for _, sighting in loader.catalog.by_name { sighting.confirm_unchanged() }
  for detour in loader.detours { detour.confirm_unchanged(folder) }
  Manuscript { files: loader.catalog.outlines, included: loader.included }
}

// Returns the file's position in the manuscript. `below` leads to it from the story's folder.
fn Loader.load(edit self, path: Path, below: Str) -> Size {
  claim before io.read_text(each, _) { each == path or was_found_inside(old @folder, each) }
  claim before io.read_text(each, _) { each == path or is_in_plain_sight(old @folder, each) }
  claim before io.list_names(each) {
    each == old @folder
      or (was_found_inside(old @folder, each) and is_in_plain_sight(old @folder, each))
  }

  claim @folder == old @folder

  position = @catalog.read_once(path, below)
  subfolder = subfolder_of(below)

  // A hard link puts one file in two folders, and its includes are relative to each.
  if @unfinished.has(position) or not @followed.add((position, subfolder)) { return position }

  @unfinished.add(position)
  for (place, name) in copy @catalog.outlines[position].includes {
    line = Include { includer: position, place, subfolder, name, shown: name }
    singles = @file_by_file(line) catch io.Error(cause) { fail line.refusal("{cause.reason}") }
    var files = List<Size>()
    for each in singles {
      files.push(@include(each) catch io.Error(cause) { fail each.refusal("{cause.reason}") })
    }

    if @included.get_or_insert(place, files) != files {
      fail place.mistake("this file is in two folders, where {name} names different files")
    }
  }

  @unfinished.swap_remove(position)
  position
}

// A folder's include stands for one of each story file in it. Any other stands for itself.
fn Loader.file_by_file(self, line: Include) -> List<Include> {
  if not line.name.ends_with("/") { return [line] }

  below = resolve(@folder, line)
  line.refuse_if_hidden(below)
  path = @folder.inside(below) else @folder
  names = Set.of(list_story_names(path))  // A listing can repeat a file that's saved meanwhile.
  confirm_listing(path, names)

  var singles = List<Include>()
  for name in names {
    single = line.of_entry(name)
    if @examine(single) is some(found) and is_passed_over(found, line.includer) { continue }
    singles.push(single)
  }

  if singles.is_empty() { fail line.refusal("it has no .story files") }
  singles
}

fn list_story_names(folder: Path) -> List<Text> {
  io.list_names(folder).filter(name => name.ends_with(".story") and not name.starts_with("."))
}

// Returns none for an entry that can't be followed. That's kept, so that including it says why.
fn Loader.examine(self, single: Include) -> Identity? {
  below = resolve(@folder, single) catch _ { return none }
  @catalog.examine(@folder.inside(below) else @folder, below)
}

// A folder's include passes over subfolders, and the file that has the line.
fn is_passed_over(found: Identity, includer: Size) -> Bool {
  match found {
    :known_name(position) | :hard_link(position, _) => position == includer
    :new_file(_) => false
    :no_file(cause) => cause.reason is :is_folder
  }
}

// Returns the position of the file that it names.
fn Loader.include(edit self, single: Include) -> Size {
  below = resolve(@folder, single)
  single.refuse_if_hidden(below)
  if below != single.subfolder + single.name { @detours.push(Detour { single, below }) }
  path = @folder.inside(below) else fail io.error(@folder, :is_folder)
  position = @load(path, below)
  if @unfinished.has(position) {
    fail single.place.mistake("{single.shown} would include itself")
  }

  position
}

// The way from the story's folder to what's included, with no links, ./ or ../ left in it.
fn resolve(folder: Path, line: Include) -> Text {
  outside = line.refusal("it's outside the story's folder, or access is denied")
  if line.name.starts_with("/") { fail outside }

  file_details.resolve_inside_text(
    folder,
    line.subfolder + line.name.trim_chars("/"),
    :follow,
  ) catch io.Error { reason: :denied, .. } {
    fail outside
  }
}

fn Include.refuse_if_hidden(self, below: Str) {
  if below.split('/').any(each => each.starts_with(".")) {
    fail @refusal("it's hidden, or in a hidden folder")
  }
}

fn subfolder_of(below: Str) -> Str {
  if below.find_last('/') is some(slash) { below[..slash + 1] } else { "" }
}
