// Pooled keys compare just as places do.

part of risk

spec fn are_roots(keys: Pool, sharing: [Sharing], roots: [Pooled]) -> Bool {
  roots.size <= sharing.size
    and every at, root in roots { keys.string(root) == key_of(names_of(sharing[at].root)) }
}

spec fn are_keys(keys: Pool, mounts: [Mount], sharing: [Sharing], places: [Pooled]) -> Bool {
  every at, pooled in places {
    if place_of(mounts, sharing, at) is some(place) { keys.string(pooled) == key_of(place) }
  }
}

spec fn are_places(mounts: [Mount], sharing: [Sharing], places: [Pooled]) -> Bool {
  places.size == mounts.size and every one in 0..mounts.size {
    every other in 0..mounts.size { compare_alike(mounts, sharing, places, one, other) }
  }
}

spec fn compare_alike(
  mounts: [Mount],
  sharing: [Sharing],
  places: [Pooled],
  one: Int,
  other: Int,
) -> Bool {
  if place_of(mounts, sharing, one) is some(mine)
      and place_of(mounts, sharing, other) is some(theirs) {
    (places.get(one) == places.get(other)) == (mine == theirs)
  }
}

proof fn keys_are_places(keys: Pool, mounts: [Mount], sharing: [Sharing], places: [Pooled]) {
  require places.size == mounts.size, are_keys(keys, mounts, sharing, places)
  claim are_places(mounts, sharing, places)

  prove every one in 0..mounts.size {
    every other in 0..mounts.size { compare_alike(mounts, sharing, places, one, other) }
  } by {
    if place_of(mounts, sharing, one) is some(mine)
        and place_of(mounts, sharing, other) is some(theirs) {
      pool.compares_as_strings(keys, places[one], places[other])
      path.keys_are_alike(mine, theirs)
    }
  }
}

spec fn group_of(mounts: [Mount], sharing: [Sharing], step: Int) -> [u8]? {
  (try sharing.get(try (try mounts.get(step)).parent)).shared
}

spec fn is_reach(
  mounts: [Mount],
  sharing: [Sharing],
  places: [Pooled],
  steps: [Int],
  reach: Reach,
) -> Bool {
  every group: List<u8> {
    every place: Pooled {
      reaches(reach, group, place) == any step in steps {
        group_of(mounts, sharing, step) == group and places.get(step) == place
      }
    }
  }
}

proof fn reaches_the_endangered(
  mounts: [Mount],
  sharing: [Sharing],
  places: [Pooled],
  steps: [Int],
  reach: Reach,
  at: Int,
) {
  require are_nested(mounts), sharing.size == mounts.size, 0 <= at < mounts.size
  require every step in steps { 0 <= step < mounts.size }
  require are_places(mounts, sharing, places), is_reach(mounts, sharing, places, steps, reach)
  claim (mounts[at].parent is some(parent) and receives(sharing[parent], places[at], reach))
    == any step in steps { risks.endangers(mounts, sharing, step, at) }

  prove every step in steps { compare_alike(mounts, sharing, places, step, at) }
}
