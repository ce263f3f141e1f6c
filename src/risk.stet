// Finds the mounts outside a folder that unmounting a plan's steps could propagate to.

import ./layout { are_nested }
import ./links { Mount }
import ./path { Path }
import ./pool { Pool, Pooled }

// What that needs of a record, besides an Entry. Two groups have the same bytes just if they're the
// same number.
pub data Sharing { root: List<u8>, shared: List<u8>?, master: List<u8>?, propagate_from: List<u8>? }

// An unmount at this place, in a parent that has this group as its `shared`.
data Event { group: List<u8>, place: Pooled }

pub fn find(mounts: [Mount], sharing: [Sharing], folder: Path, steps: [Int]) -> List<Int> {
  proved require are_nested(mounts) and sharing.size == mounts.size
  proved require every step in steps { 0 <= step < mounts.size }
  claim every at in result { 0 <= at < mounts.size }

  places = find_places(mounts, sharing)
  var events = Set<Event>()
  for step in steps {
    parent = mounts[step].parent else continue
    group = sharing[parent].shared else continue
    events.put(Event { group, place: places[step] })
  }

  List.filled_by(mounts.size, at => at).filter(at => {
    not mounts[at].point.is_within(folder)
      and mounts[at].parent is some(parent)
      and receives(sharing[parent], places[at], events)
  })
}

fn receives(parent: Sharing, place: Pooled, events: Set<Event>) -> Bool {
  [parent.shared, parent.master, parent.propagate_from].any(
    tag => tag is some(group) and events.has(Event { group, place })
  )
}

// Returns the key of each mount's place, or an empty one for a top. They're pooled, or else a long
// root would be copied and hashed again for each of its children.
fn find_places(mounts: [Mount], sharing: [Sharing]) -> List<Pooled> {
  proved require are_nested(mounts) and sharing.size == mounts.size
  claim result.size == mounts.size

  var keys = Pool(), roots = List<Pooled>(), places = List<Pooled>()
  for Sharing { root, .. } in sharing {
    roots.push(keys.join(pool.empty, path.split_any(root).key))
  }

  for mount in mounts {
    places.push(match mount.parent {
      some(parent) => keys.join(roots[parent], mount.point.key_below(mounts[parent].point))
      none => pool.empty
    })
  }

  places
}
