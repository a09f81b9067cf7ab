// Reads the main file and all that it includes.
import file_details
import io
import system { components_of }
import ./outline { Manuscript }
import ./place { Place }

type Loader {
  folder: Path,  // The main file's folder, which an include can't leave.
  manuscript: Manuscript = Manuscript {},
  known: Map<(Int, Int), Size> = Map(),  // By device and inode, as one file may have many names.
  unfinished: Set<Size> = Set(),
  followed: Set<(Size, Text)> = Set(),  // Each file, with the subfolders that it was met in.
}
  // The manuscript has one outline for each file on the disk, however many names lead to it.
  claim @known.size == @manuscript.files.size
  claim every at, position in @known.values() { position == at }

spec fn was_found_inside(folder: Path, path: Path) -> Bool {
  any file_details.resolve_inside_text(top, _, link) returned below {
    top == folder and link is :follow and folder.inside(below) == path
  }
}

// Neither the file's name nor that of any folder below this one begins with a dot.
spec fn is_in_plain_sight(folder: Path, path: Path) -> Bool {
  every at, name in components_of(path.bytes) {
    at < components_of(folder.bytes).size or not name.starts_with(".")
  }
}

pub fn load(main: Path, folder: Path) -> Manuscript {
  // Every file but the main one was first found to be inside the folder, and isn't hidden.
  claim before io.read_text(path, _) { path == main or was_found_inside(folder, path) }
  claim before io.read_text(path, _) { path == main or is_in_plain_sight(folder, path) }
  claim never uses files except [io.stat, io.read_text, file_details.resolve_inside_text]

  var loader = Loader { folder }
  _ = loader.load(main, "")
  loader.manuscript
}

// Returns the file's position in the manuscript. `subfolder` leads from the main file's folder to
// this file's, and is empty or ends with a slash.
fn Loader.load(edit self, path: Path, subfolder: Str) -> Size {
  claim before io.read_text(each, _) { each == path or was_found_inside(old @folder, each) }
  claim before io.read_text(each, _) { each == path or is_in_plain_sight(old @folder, each) }
  claim @folder == old @folder

  position = @position_of(path)

  // A hard link puts one file in two folders, and its includes are relative to each.
  if @unfinished.has(position) or not @followed.add((position, subfolder)) { return position }

  @unfinished.add(position)
  for (place, name) in copy @manuscript.files[position].includes {
    @include(place, subfolder, name) catch io.Error(cause) {
      fail place.mistake("can't include {name}: {cause.reason}")
    }
  }

  @unfinished.swap_remove(position)
  position
}

// Reads the file, unless it has been read already.
fn Loader.position_of(edit self, path: Path) -> Size {
  claim if succeeds {
    any io.stat(asked) returned answer {
      asked == path and answer is some(found) and @known.get((found.device, found.inode)) == result
    }
  }

  claim (old @known).keys().is_prefix_of(@known.keys())
  claim @known.size == if succeeds { max(old @known.size, result + 1) } else { old @known.size }

  stat = io.stat(path) else fail io.error(path, :missing)
  if stat.kind is :folder { fail io.error(path, :is_folder) }
  if stat.kind is not :file { fail io.error(path, :not_file) }
  if @known.get((stat.device, stat.inode)) is some(earlier) { return earlier }

  file = outline.parse(short_name(path), io.read_text(path))
  position = @manuscript.files.size
  @known[(stat.device, stat.inode)] = position
  @manuscript.files.push(file)
  position
}

fn short_name(path: Path) -> Text {
  name = path.display()
  rest = name.strip_prefix("./") else return name
  rest.trim_chars("/")
}

fn Loader.include(edit self, place: Place, subfolder: Str, name: Str) {
  outside =
    place.mistake("can't include {name}: it's outside the story's folder, or access is denied")
  if name.starts_with("/") { fail outside }

  // This leads from the story's folder to the file, with no links, ./ or ../ left in it.
  below = file_details.resolve_inside_text(
    @folder,
    "{subfolder}{name}",
    :follow,
  ) catch io.Error { reason: :denied, .. } {
    fail outside
  }

  if below.split('/').any(each => each.starts_with(".")) {
    fail place.mistake("can't include {name}: it's hidden, or in a hidden folder")
  }

  path = @folder.inside(below) else fail io.error(@folder, :is_folder)
  position = @load(path, subfolder_of(below))
  if @unfinished.has(position) { fail place.mistake("{name} would include itself") }
  if @manuscript.included.get_or_insert(place, position) != position {
    fail place.mistake("this file is in two folders, where {name} names different files")
  }
}

fn subfolder_of(below: Str) -> Str {
  if below.find_last('/') is some(slash) { below[..slash + 1] } else { "" }
}
