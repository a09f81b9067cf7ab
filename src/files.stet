// Reads the main file and all that it includes.
import file_details
import io
import printf
import system { components_of, decode_file_name }
import ./outline { Manuscript }
import ./place { Mistake, Place }

// A file was saved or removed during the run, so what was read can't be trusted.
pub data Changed { file: Text }

// What a name led to when it was first met, and that file's position in the manuscript.
type Sighting { path: Path, stat: io.Stat, position: Size }

fn Sighting.confirm(self) {
  if io.stat(@path) != @stat { fail Changed { file: short_name(@path) } }
}

type Loader {
  folder: Path,  // The main file's folder, which an include can't leave.
  manuscript: Manuscript = Manuscript {},
  by_name: Map<Text, Sighting> = Map(),  // These names lead from the folder, through no links.
  by_inode: Map<(Int, Int), Sighting> = Map(),  // With the device, this finds hard links.
  detours: List<(Include, Text)> = [],  // Each include that led to another name, with that name.
  unfinished: Set<Size> = Set(),
  followed: Set<(Size, Text)> = Set(),  // Each file, with the subfolders that it was met in.
}
  // The manuscript has one outline for each file on the disk, however many names lead to it.
  claim @by_inode.size == @manuscript.files.size
  claim every at, first in @by_inode.values() { first.position == at }

type Include {
  includer: Size,  // The position of the file that has the line.
  place: Place,
  subfolder: Text,
  name: Text,   // This is relative to the subfolder.
  shown: Text,  // The name as messages give it.
}

fn Include.refusal(self, reason: Str) -> Mistake {
  @place.mistake("can't include {@shown}: {reason}")
}

// Unlike a line of the story, a name in a folder may have control characters.
fn Include.of_entry(self, entry: Str) -> Include {
  Include { ..self, name: @name + entry, shown: @shown + printf.replace_control_chars(entry) }
}

spec fn was_found_inside(folder: Path, path: Path) -> Bool {
  any file_details.resolve_inside_text(top, _, link) returned below {
    top == folder and link is :follow and folder.inside(below) == path
  }
}

// Neither the file's name nor that of any folder below this one begins with a dot.
spec fn is_in_plain_sight(folder: Path, path: Path) -> Bool {
  every at, name in components_of(path.bytes) {
    at < components_of(folder.bytes).size or not name.starts_with(".")
  }
}

// The main file is the one that `given` finally leads to, and the story's folder is that file's.
pub fn load(given: Path) -> Manuscript {
  claim never uses files except [load_within, io.stat, file_details.resolve_link]

  // Anything but a file is refused by the name that was given.
  _ = stat_of_file(given)
  main = file_details.resolve_link(given)
  load_within(main, main.parent() else ".")
}

fn load_within(main: Path, folder: Path) -> Manuscript {
  // Every file but the main one was first found to be inside the folder, and isn't hidden.
  claim before io.read_text(path, _) { path == main or was_found_inside(folder, path) }
  claim before io.read_text(path, _) { path == main or is_in_plain_sight(folder, path) }

  // The same goes for each folder that's listed.
  claim before io.list_names(path) {
    path == folder or (was_found_inside(folder, path) and is_in_plain_sight(folder, path))
  }

  claim never uses files except [
    io.stat,
    io.read_text,
    io.list_names,
    file_details.resolve_inside_text,
    file_details.open_regular_file,
    io.File.stat,
  ]

  name = main.name() else fail io.error(main, :is_folder)
  var loader = Loader { folder }
  _ = loader.load(main, decode_file_name(name.bytes))
  loader.confirm_all()
  loader.manuscript
}

// A save between two includes of one file can make it look like two: if the disk ignores case and
// they spell it differently, or if they name a link and the save puts a copy in its place.
fn Loader.confirm_all(self) {
  for _, sighting in @by_name { sighting.confirm() }
  for (single, below) in @detours {
    is_same = (@resolve(single) == below) catch _ { false }
    if not is_same {
      fail Changed { file: single.subfolder + single.name.trim_prefix("./") }
    }
  }
}

// Returns the file's position in the manuscript. `below` leads to it from the story's folder.
fn Loader.load(edit self, path: Path, below: Str) -> Size {
  claim before io.read_text(each, _) { each == path or was_found_inside(old @folder, each) }
  claim before io.read_text(each, _) { each == path or is_in_plain_sight(old @folder, each) }
  claim before io.list_names(each) {
    each == old @folder
      or (was_found_inside(old @folder, each) and is_in_plain_sight(old @folder, each))
  }

  claim @folder == old @folder

  position = @position_of(path, below)
  subfolder = subfolder_of(below)

  // A hard link puts one file in two folders, and its includes are relative to each.
  if @unfinished.has(position) or not @followed.add((position, subfolder)) { return position }

  @unfinished.add(position)
  for (place, name) in copy @manuscript.files[position].includes {
    line = Include { includer: position, place, subfolder, name, shown: name }
    singles = @file_by_file(line) catch io.Error(cause) { fail line.refusal("{cause.reason}") }
    var files = List<Size>()
    for each in singles {
      files.push(@include(each) catch io.Error(cause) { fail each.refusal("{cause.reason}") })
    }

    if @manuscript.included.get_or_insert(place, files) != files {
      fail place.mistake("this file is in two folders, where {name} names different files")
    }
  }

  @unfinished.swap_remove(position)
  position
}

// Reads the file, unless it has been read already.
fn Loader.position_of(edit self, path: Path, below: Str) -> Size {
  // A name always stands for the same outline, whatever has happened on the disk since.
  claim if succeeds { @by_name.get(below)?.position == result }
  claim every name, first in old @by_name { @by_name.get(name)?.position == first.position }
  claim if (old @by_name).has(below) { io.read_text never called }

  // A new name gets the one outline of the file that it leads to.
  claim if succeeds and not (old @by_name).has(below) {
    any io.stat(asked) returned answer {
      asked == path
        and answer is some(found)
        and @by_inode.get((found.device, found.inode))?.position == result
    }
  }

  claim (old @by_inode).keys().is_prefix_of(@by_inode.keys())
  claim @by_inode.size
    == if succeeds and not (old @by_name).has(below) {
      max(old @by_inode.size, result + 1)
    } else {
      old @by_inode.size
    }

  if @by_name.get(below) is some(earlier) { return earlier.position }

  stat = stat_of_file(path)
  linked = @hard_linked(path, stat)
  sighting = Sighting { path, stat, position: linked else @manuscript.files.size }
  if linked is none {
    file = outline.parse(short_name(path), io.read_text(path))
    @by_inode[(stat.device, stat.inode)] = sighting
    @manuscript.files.push(file)
  }

  @by_name[below] = sighting
  sighting.position
}

// The position of this file, if it has been read by another name.
fn Loader.hard_linked(self, path: Path, stat: io.Stat) -> Size? {
  earlier = try @by_inode.get((stat.device, stat.inode))

  // A save frees a file's inode for any other file, but not while the file is open.
  held = file_details.open_regular_file(path)
  earlier.confirm()
  if held.stat() != earlier.stat { fail Changed { file: short_name(path) } }
  earlier.position
}

fn stat_of_file(path: Path) -> io.Stat {
  stat = io.stat(path) else fail io.error(path, :missing)
  if stat.kind is :folder { fail io.error(path, :is_folder) }
  if stat.kind is not :file { fail io.error(path, :not_file) }
  stat
}

fn short_name(path: Path) -> Text {
  name = path.display()
  rest = name.strip_prefix("./") else return name
  rest.trim_chars("/")
}

// A folder's include stands for one of each story file in it. Any other stands for itself.
fn Loader.file_by_file(self, line: Include) -> List<Include> {
  if not line.name.ends_with("/") { return [line] }

  below = @resolve(line)
  line.refuse_if_hidden(below)
  singles = story_names(@folder.inside(below) else @folder)
    .map(name => line.of_entry(name))
    .filter(each => not @is_passed_over(each))
  if singles.is_empty() { fail line.refusal("it has no .story files") }
  singles
}

// On some disks, a listing can repeat or miss a file that's saved meanwhile, so this takes two.
fn story_names(folder: Path) -> List<Text> {
  names = Set.of(io.list_names(folder).filter(is_story_name))
  for name in io.list_names(folder) {
    if is_story_name(name) and not names.has(name) {
      fail Changed { file: short_name("{folder}/{name}") }
    }
  }

  names.keys()
}

fn is_story_name(name: Str) -> Bool { name.ends_with(".story") and not name.starts_with(".") }

// Whether this entry of a folder leads to a folder, or to the including file. One that
// can't be followed isn't passed over, so that including it says what's wrong.
fn Loader.is_passed_over(self, single: Include) -> Bool {
  below = @resolve(single) catch _ { return false }
  if @by_name.get(below) is some(earlier) { return earlier.position == single.includer }

  path = @folder.inside(below) else @folder
  found = io.stat(path) catch _ { none }
  stat = found else return false
  stat.kind is :folder or @hard_linked(path, stat) == single.includer
}

// Returns the position of the file that it names.
fn Loader.include(edit self, single: Include) -> Size {
  below = @resolve(single)
  single.refuse_if_hidden(below)
  if below != single.subfolder + single.name { @detours.push((single, below)) }
  path = @folder.inside(below) else fail io.error(@folder, :is_folder)
  position = @load(path, below)
  if @unfinished.has(position) {
    fail single.place.mistake("{single.shown} would include itself")
  }

  position
}

// The way from the story's folder to what's included, with no links, ./ or ../ left in it.
fn Loader.resolve(self, line: Include) -> Text {
  outside = line.refusal("it's outside the story's folder, or access is denied")
  if line.name.starts_with("/") { fail outside }

  file_details.resolve_inside_text(
    @folder,
    line.subfolder + line.name.trim_chars("/"),
    :follow,
  ) catch io.Error { reason: :denied, .. } {
    fail outside
  }
}

fn Include.refuse_if_hidden(self, below: Str) {
  if below.split('/').any(each => each.starts_with(".")) {
    fail @refusal("it's hidden, or in a hidden folder")
  }
}

fn subfolder_of(below: Str) -> Str {
  if below.find_last('/') is some(slash) { below[..slash + 1] } else { "" }
}
