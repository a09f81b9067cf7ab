// Tells files apart, so that each is read once however many names lead to it.
part of files

type Catalog {
  outlines: List<Outline> = [],
  by_name: Map<Text, Sighting> = Map(),  // These lead from the story's folder, through no links.
  by_inode: Map<(Int, Int), Sighting> = Map(),  // With the device, this finds hard links.
}
  // There's one outline for each file on the disk, however many names lead to it.
  claim @by_inode.size == @outlines.size
  claim every at, first in @by_inode.values() { first.position == at }

// What a name led to when it was first met, and the position of that file's outline.
type Sighting { path: Path, stat: io.Stat, position: Size }

type Identity =
  | known_name(position: Size)
  | hard_link(position: Size, stat: io.Stat)  // The file has been read by another name.
  | new_file(io.Stat)
  | no_file(io.Error)

// Looks on the disk for what a new name leads to, and fails if that shows that a file was saved.
fn Catalog.examine(self, path: Path, below: Str) -> Identity {
  if @by_name.get(below) is some(known) { return :known_name(known.position) }

  stat = stat_of_file(path) catch cause { return :no_file(cause) }
  earlier = @by_inode.get((stat.device, stat.inode)) else return :new_file(stat)
  earlier.confirm_hard_link(path)
  :hard_link(earlier.position, stat)
}

// Reads and parses the file, unless that has been done already. Returns its outline's position.
fn Catalog.read_once(edit self, path: Path, below: Str) -> Size {
  // A name always stands for the same outline, whatever has happened on the disk since.
  claim if succeeds { @by_name.get(below)?.position == result }
  claim every name, first in old @by_name { @by_name.get(name)?.position == first.position }
  claim if (old @by_name).has(below) { io.read_text never called }

  // A new name gets the one outline of the file that it leads to.
  claim if succeeds and not (old @by_name).has(below) {
    any io.stat(asked) returned answer {
      asked == path
        and answer is some(found)
        and @by_inode.get((found.device, found.inode))?.position == result
    }
  }

  claim (old @by_inode).keys().is_prefix_of(@by_inode.keys())
  claim @by_inode.size
    == if succeeds and not (old @by_name).has(below) {
      max(old @by_inode.size, result + 1)
    } else {
      old @by_inode.size
    }

  sighting = match @examine(path, below) {
    :known_name(position) => return position
    :no_file(cause) => fail cause
    :hard_link(position, stat) => Sighting { path, stat, position }
    :new_file(stat) => {
      file = outline.parse(short_name(path), io.read_text(path))
      first = Sighting { path, stat, position: @outlines.size }
      @by_inode[(stat.device, stat.inode)] = first
      @outlines.push(file)
      first
    }
  }

  @by_name[below] = sighting
  sighting.position
}

fn stat_of_file(path: Path) -> io.Stat {
  stat = io.stat(path) else fail io.error(path, :missing)
  if stat.kind is :folder { fail io.error(path, :is_folder) }
  if stat.kind is not :file { fail io.error(path, :not_file) }
  stat
}

fn short_name(path: Path) -> Text {
  name = path.display()
  rest = name.strip_prefix("./") else return name
  rest.trim_chars("/")
}
