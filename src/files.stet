// Reads the main file and all that it includes. This file walks from one include to the next, and
// each part has one other job. Throughout, `below` is the way to a file from the story's folder.
part files/catalog, files/confinement, files/folders, files/saves

import file_details
import io
import printf
import system { components_of, decode_file_name }
import ./outline { Manuscript, Outline }
import ./place { Mistake, Place }

type Walk {
  folder: Path,  // The main file's folder, which an include can't leave.
  catalog: Catalog = Catalog {},
  included: Map<Place, List<Size>> = Map(),
  detours: List<Detour> = [],
  unfinished: Set<Size> = Set(),        // The files whose includes are still being followed.
  followed: Set<(Size, Text)> = Set(),  // Each file, with the subfolders that it was met in.
}

// An @include line. `includer` is the position of the file that has it.
type Include { includer: Size, place: Place, target: Target }

// A name to follow: the one on an @include line, or that of a file in the folder that it names.
type Target {
  subfolder: Text,  // The including file's, from the story's folder.
  name: Text,       // This is relative to the subfolder.
  shown: Text,      // The name as messages give it.
}

// Why a target can't be included. It becomes a mistake at the line that asked for it.
type Refusal { message: Text }

fn Target.refusal(self, reason: Str) -> Refusal {
  Refusal { message: "can't include {@shown}: {reason}" }
}

// The main file is the one that `given` finally leads to, and the story's folder is that file's.
pub fn load(given: Path) -> Manuscript {
  claim never uses files except [walk_from, io.stat, file_details.resolve_link]

  // Anything but a file is refused by the name that was given.
  _ = stat_of_file(given)
  main = file_details.resolve_link(given)
  walk_from(main, main.parent() else ".")
}

fn walk_from(main: Path, folder: Path) -> Manuscript {
  // Every file but the main one was first found to be inside the folder, and isn't hidden.
  claim before io.read_text(path, _) { path == main or was_found_inside(folder, path) }
  claim before io.read_text(path, _) { path == main or is_in_plain_sight(folder, path) }

  // The same goes for each folder that's listed.
  claim before io.list_names(path) {
    path == folder or (was_found_inside(folder, path) and is_in_plain_sight(folder, path))
  }

  claim never uses files except [
    io.stat,
    io.read_text,
    io.list_names,
    file_details.resolve_inside_text,
    file_details.open_regular_file,
    io.File.stat,
  ]

  name = main.name() else fail io.error(main, :is_folder)
  var walk = Walk { folder }
  _ = walk.visit(main, decode_file_name(name.bytes))
  for _, sighting in walk.catalog.by_name { sighting.confirm_unchanged() }
  for detour in walk.detours { detour.confirm_unchanged(folder) }
  Manuscript { files: walk.catalog.outlines, included: walk.included }
}

// Reads the file and follows its includes. Returns its position in the manuscript.
fn Walk.visit(edit self, path: Path, below: Str) -> Size {
  claim before io.read_text(each, _) { each == path or was_found_inside(old @folder, each) }
  claim before io.read_text(each, _) { each == path or is_in_plain_sight(old @folder, each) }
  claim before io.list_names(each) {
    each == old @folder
      or (was_found_inside(old @folder, each) and is_in_plain_sight(old @folder, each))
  }

  claim @folder == old @folder

  position = @catalog.read_once(path, below)
  subfolder = subfolder_of(below)

  // A hard link puts one file in two folders, and its includes are relative to each.
  if @unfinished.has(position) or not @followed.add((position, subfolder)) { return position }

  @unfinished.add(position)
  for (place, name) in copy @catalog.outlines[position].includes {
    line = Include { includer: position, place, target: Target { subfolder, name, shown: name } }
    @follow(line) catch Refusal(refusal) { fail place.mistake(refusal.message) }
  }

  @unfinished.swap_remove(position)
  position
}

fn Walk.follow(edit self, line: Include) {
  targets = @targets_of(line) catch io.Error(cause) { fail line.target.refusal("{cause.reason}") }
  var positions = List<Size>()
  for target in targets {
    position = @enter(target) catch io.Error(cause) { fail target.refusal("{cause.reason}") }
    if @unfinished.has(position) {
      fail line.place.mistake("{target.shown} would include itself")
    }

    positions.push(position)
  }

  if @included.get_or_insert(line.place, positions) != positions {
    name = line.target.name
    fail line.place.mistake("this file is in two folders, where {name} names different files")
  }
}

fn Walk.targets_of(self, line: Include) -> List<Target> {
  if line.target.name.ends_with("/") {
    list_targets(line, @folder, @catalog)
  } else {
    [line.target]
  }
}

// Returns the position of the file that the target leads to.
fn Walk.enter(edit self, target: Target) -> Size {
  below = resolve_to_read(@folder, target)
  if below != target.subfolder + target.name { @detours.push(Detour { target, below }) }
  path = @folder.inside(below) else fail io.error(@folder, :is_folder)
  @visit(path, below)
}

fn subfolder_of(below: Str) -> Str {
  if below.find_last('/') is some(slash) { below[..slash + 1] } else { "" }
}
