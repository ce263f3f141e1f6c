// Finds the mounts outside a folder that unmounting a plan's steps could propagate to.

import ./layout { are_nested }
import ./links { Mount }
import ./path { Path }

// What that needs of a record, besides an Entry. Two groups have the same bytes just if they're the
// same number.
pub data Sharing { root: List<u8>, shared: List<u8>?, master: List<u8>?, propagate_from: List<u8>? }

// An unmount at this place, in a parent that has this group as its `shared`.
data Event { group: List<u8>, place: List<u8> }

pub fn find(mounts: [Mount], sharing: [Sharing], folder: Path, steps: [Int]) -> List<Int> {
  proved require are_nested(mounts) and sharing.size == mounts.size
  proved require every step in steps { 0 <= step < mounts.size }
  claim every at in result { 0 <= at < mounts.size }

  places = find_places(mounts, sharing)
  var events = Set<Event>()
  for step in steps {
    parent = mounts[step].parent else continue
    group = sharing[parent].shared else continue
    events.put(Event { group, place: places[step] })
  }

  List.filled_by(mounts.size, at => at).filter(at => {
    not mounts[at].point.is_within(folder)
      and mounts[at].parent is some(parent)
      and receives(sharing[parent], places[at], events)
  })
}

fn receives(parent: Sharing, place: [u8], events: Set<Event>) -> Bool {
  [parent.shared, parent.master, parent.propagate_from].any(
    tag => tag is some(group) and events.has(Event { group, place })
  )
}

// Returns the key of each mount's place. A top has no place, so its key is never used.
fn find_places(mounts: [Mount], sharing: [Sharing]) -> List<List<u8>> {
  proved require are_nested(mounts) and sharing.size == mounts.size
  claim result.size == mounts.size

  roots = sharing.map(mount => path.split_any(mount.root))
  mounts.map(mount => {
    parent = mount.parent else return []
    roots[parent].key + mount.point.key_below(mounts[parent].point)
  })
}
