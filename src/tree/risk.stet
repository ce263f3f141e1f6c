// Finds the mounts outside a folder that unmounting a plan's steps could propagate to.

import ./mount { Mount, Sharing, are_nested }
import ./path { Path, key_of, names_of }
import ./pool { Pool, Pooled }
import ./positions { positions_in }
import ./specs/risks { place_of }

part proofs/risk

// For each group, the places of the steps whose parents have it as their `shared`.
type Reach = Map<List<u8>, Set<Pooled>>

pub fn find(mounts: [Mount], sharing: [Sharing], folder: Path, steps: [Int]) -> List<Int> {
  proved require are_nested(mounts) and sharing.size == mounts.size
  proved require every step in steps { 0 <= step < mounts.size }
  claim result == risks.at_risk_of(mounts, sharing, folder.names, steps)

  places = find_places(mounts, sharing)
  reach = find_reach(mounts, sharing, places, steps)
  prove every at in 0..mounts.size {
    (mounts[at].parent is some(parent) and receives(sharing[parent], places[at], reach))
      == any step in steps { risks.endangers(mounts, sharing, step, at) }
  } by {
    reaches_the_endangered(mounts, sharing, places, steps, reach, at)
  }

  positions_in(mounts.size).filter(at => {
    not mounts[at].point.is_within(folder)
      and mounts[at].parent is some(parent)
      and receives(sharing[parent], places[at], reach)
  })
}

fn find_reach(mounts: [Mount], sharing: [Sharing], places: [Pooled], steps: [Int]) -> Reach {
  proved require are_nested(mounts) and sharing.size == mounts.size and places.size == mounts.size
  proved require every step in steps { 0 <= step < mounts.size }
  claim is_reach(mounts, sharing, places, steps, result)

  var reach = Reach()
  for done, step in steps {
    invariant is_reach(mounts, sharing, places, steps[..done], reach)

    parent = mounts[step].parent else continue
    group = sharing[parent].shared else continue
    reach.get_or_insert(group, Set()).add(places[step])
  }

  reach
}

fn receives(parent: Sharing, place: Pooled, reach: Reach) -> Bool {
  reaches(reach, parent.shared, place)
    or reaches(reach, parent.master, place)
    or reaches(reach, parent.propagate_from, place)
}

fn reaches(reach: Reach, tag: List<u8>?, place: Pooled) -> Bool {
  tag is some(group) and reach.get(group) is some(places) and places.has(place)
}

// Returns the key of each mount's place, or an empty one for a top. They're pooled, or else a long
// root would be copied and hashed again for each of its children.
fn find_places(mounts: [Mount], sharing: [Sharing]) -> List<Pooled> {
  proved require are_nested(mounts) and sharing.size == mounts.size
  claim are_places(mounts, sharing, result)

  var keys = Pool(), roots = List<Pooled>(), places = List<Pooled>()
  for Sharing { root, .. } in sharing {
    roots.push(keys.join(pool.empty, path.split_any(root).key))
  }

  for mount in mounts {
    invariant are_roots(keys, sharing, roots) and are_keys(keys, mounts, sharing, places)

    places.push(match mount.parent {
      some(parent) => keys.join(roots[parent], mount.point.key_below(mounts[parent].point))
      none => pool.empty
    })
  }

  proof keys_are_places(keys, mounts, sharing, places)
  places
}
