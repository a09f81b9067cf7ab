// Notices files that are saved while the story is being read. Each function here can stop the run.
part of files

// A file was saved or removed during the run, so what was read can't be trusted.
pub data Changed { file: Text }

fn confirm(file: Str, is_unchanged: Bool) {
  if not is_unchanged { fail Changed { file } }
}

// If the disk ignores case, a save between two spellings of one name makes them look like two
// files.
fn Sighting.confirm_unchanged(self) { confirm(short_name(@path), io.stat(@path) == @stat) }

// `other` has this file's inode. A save frees an inode for any other file, but not while it's open.
fn Sighting.confirm_hard_link(self, other: Path) {
  held = file_details.open_regular_file(other)
  @confirm_unchanged()
  confirm(short_name(other), held.stat() == @stat)
}

// On some disks, a listing can miss a file that's saved meanwhile, so this takes a second.
fn confirm_listing(folder: Path, names: Set<Text>) {
  for name in list_story_names(folder) { confirm(short_name("{folder}/{name}"), names.has(name)) }
}

// An include that led to another name, as one of a symbolic link does.
type Detour { target: Target, below: Text }

// A save can put a copy in a link's place, so that two includes of the link look like two files.
fn Detour.confirm_unchanged(self, folder: Path) {
  is_same = (resolve(folder, @target) == @below) catch _ { false }
  confirm(@target.subfolder + @target.name.trim_prefix("./"), is_same)
}
