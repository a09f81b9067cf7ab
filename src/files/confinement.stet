// Keeps includes inside the story's folder, and away from its hidden files.
part of files

const outside_reason = "it's outside the story's folder, or access is denied"
const hidden_reason = "it's hidden, or in a hidden folder"

spec fn was_found_inside(folder: Path, path: Path) -> Bool {
  any file_details.resolve_inside_text(top, _, link) returned below {
    top == folder and link is :follow and folder.inside(below) == path
  }
}

// Neither the file's name nor that of any folder below this one begins with a dot.
spec fn is_in_plain_sight(folder: Path, path: Path) -> Bool {
  every at, name in components_of(path.bytes) {
    at < components_of(folder.bytes).size or not name.starts_with(".")
  }
}

// The way from the story's folder to the target, with no links, ./ or ../ left in it.
fn resolve(folder: Path, target: Target) -> Text {
  if target.name.starts_with("/") { fail target.refusal(outside_reason) }

  way = target.subfolder + target.name.trim_chars("/")
  file_details.resolve_inside_text(folder, way, :follow) catch io.Error { reason: :denied, .. } {
    fail target.refusal(outside_reason)
  }
}

// The same, for a target that's to be read or listed, and so mustn't be hidden.
fn resolve_to_read(folder: Path, target: Target) -> Text {
  below = resolve(folder, target)
  if below.split('/').any(name => name.starts_with(".")) { fail target.refusal(hidden_reason) }
  below
}
