// The rules for holders and hidden mounts, as README.md words them. Like all of this folder,
// they're only for claims, which say that the code gives the same answers. `gone` has the mounts
// that have been unmounted.

import ../mount { Mount }

// The walk takes the mount point with the fewest names, and on a tie the later in the list.
pub spec fn is_preferred(mounts: [Mount], one: Int, other: Int) -> Bool {
  mounts[one].point.depth < mounts[other].point.depth
    or (mounts[one].point.depth == mounts[other].point.depth and one > other)
}

// A mount on `/` is never taken unless it's the only top.
pub spec fn may_take(mounts: [Mount], gone: [Int], at: Int) -> Bool {
  mounts[at].point.depth > 0
    or (mounts[at].parent is none and every other in 0..mounts.size {
      other == at or mounts[other].parent is not none or gone.has(other)
    })
}

// `parent` is the last mount that was taken, or none at the start.
pub spec fn is_choice(mounts: [Mount], gone: [Int], path: [[u8]], parent: Int?, at: Int) -> Bool {
  0 <= at < mounts.size
    and not gone.has(at)
    and mounts[at].parent == parent
    and mounts[at].point.names.is_prefix_of(path)
    and may_take(mounts, gone, at)
}

pub spec fn is_best(mounts: [Mount], gone: [Int], path: [[u8]], parent: Int?, at: Int) -> Bool {
  is_choice(mounts, gone, path, parent, at) and every other in 0..mounts.size {
    if other != at and is_choice(mounts, gone, path, parent, other) {
      is_preferred(mounts, at, other)
    }
  }
}

pub spec fn next_taken(mounts: [Mount], gone: [Int], path: [[u8]], parent: Int?) -> Int? {
  claim every at in 0..mounts.size { is_best(mounts, gone, path, parent, at) == (result == at) }

  range_list(0, mounts.size).find_where(at => is_best(mounts, gone, path, parent, at))
}

pub spec fn walk_from(mounts: [Mount], gone: [Int], path: [[u8]], last: Int?, steps: Int) -> Int? {
  if steps <= 0 { return last }
  next = next_taken(mounts, gone, path, last) else return last
  walk_from(mounts, gone, path, next, steps - 1)
}

// A walk takes no mount twice, so this many steps are enough.
pub spec fn holder_of(mounts: [Mount], gone: [Int], path: [[u8]]) -> Int? {
  walk_from(mounts, gone, path, none, mounts.size)
}

pub spec fn holds_own_point(mounts: [Mount], gone: [Int], at: Int) -> Bool {
  0 <= at < mounts.size and holder_of(mounts, gone, mounts[at].point.names) == at
}

pub spec fn hidden_of(mounts: [Mount]) -> [Int] {
  range_list(0, mounts.size).filter(at => not holds_own_point(mounts, [], at))
}
