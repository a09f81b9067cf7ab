// Splits groups of versions until all in a group turn to the same groups, by Hopcroft's algorithm.
// It takes O(n log n) steps, however far ahead two versions first differ.
import ./passage { Passage }

type Partition {
  group_of: List<Size>,
  members: List<Set<Size>> = [],
  pending: List<Size> = [],  // The groups whose incoming turns are yet to be compared.
}

// Takes and returns the number of each version's group.
pub fn refine(versions: [Passage], take group_of: List<Size>) -> List<Size> {
  require group_of.size == versions.size
  claim result.size == versions.size

  var partition = Partition { group_of }
  for version, group in partition.group_of {
    partition.members.grow_to(group + 1, Set())
    partition.members[group].add(version)
  }

  for group in 0..partition.members.size { partition.pending.push(group) }

  incoming = incoming_turns(versions)
  while partition.pending.pop() is some(group) {
    // For the first turn, the second and so on, the versions in which it leads to this group.
    var sources = Map<Size, List<Size>>()
    for member in partition.members[group] {
      for (source, nth) in incoming[member] { sources.get_or_insert(nth, []).push(source) }
    }

    for _, alike in sources { partition.set_apart(alike) }
  }

  partition.group_of
}

// For each version, the versions that turn to it, and which of their turns that is.
fn incoming_turns(versions: [Passage]) -> List<List<(Size, Size)>> {
  var incoming = List.filled(versions.size, List<(Size, Size)>())
  for source, version in versions {
    for nth, turn in version.turns { incoming[turn.to].push((source, nth)) }
  }

  incoming
}

// Parts these versions from the others in their groups.
fn Partition.set_apart(edit self, versions: [Size]) {
  for group, inside in versions.group_by(version => @group_of[version]) {
    if inside.size == @members[group].size { continue }

    // Only the smaller part moves and has to be looked at again, which is what makes this fast.
    is_smaller = inside.size * 2 <= @members[group].size
    moved = if is_smaller { Set.of(inside) } else { @members[group].difference(Set.of(inside)) }
    for version in moved {
      @members[group].swap_remove(version)
      @group_of[version] = @members.size
    }

    @pending.push(@members.size)
    @members.push(moved)
  }
}
