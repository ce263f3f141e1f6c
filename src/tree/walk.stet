// The rules for a tree's answers, as README.md words them. They're only for claims, which say that
// the code gives the same answers. `gone` has the mounts that have been unmounted.

import ./mount { Mount, Sharing }
import ./path { names_of }
import ./turns { is_preferred }

// A mount on `/` is never taken unless it's the only top.
pub spec fn may_take(mounts: [Mount], gone: [Int], at: Int) -> Bool {
  mounts[at].point.depth > 0
    or (mounts[at].parent is none and every other in 0..mounts.size {
      other == at or mounts[other].parent is not none or gone.has(other)
    })
}

// `parent` is the last mount that was taken, or none at the start.
pub spec fn is_choice(mounts: [Mount], gone: [Int], path: [[u8]], parent: Int?, at: Int) -> Bool {
  0 <= at < mounts.size
    and not gone.has(at)
    and mounts[at].parent == parent
    and mounts[at].point.names.is_prefix_of(path)
    and may_take(mounts, gone, at)
}

pub spec fn is_best(mounts: [Mount], gone: [Int], path: [[u8]], parent: Int?, at: Int) -> Bool {
  is_choice(mounts, gone, path, parent, at) and every other in 0..mounts.size {
    if other != at and is_choice(mounts, gone, path, parent, other) {
      is_preferred(mounts, at, other)
    }
  }
}

pub spec fn next_taken(mounts: [Mount], gone: [Int], path: [[u8]], parent: Int?) -> Int? {
  claim every at in 0..mounts.size { is_best(mounts, gone, path, parent, at) == (result == at) }

  range_list(0, mounts.size).find_where(at => is_best(mounts, gone, path, parent, at))
}

pub spec fn walk_from(mounts: [Mount], gone: [Int], path: [[u8]], last: Int?, steps: Int) -> Int? {
  if steps <= 0 { return last }
  next = next_taken(mounts, gone, path, last) else return last
  walk_from(mounts, gone, path, next, steps - 1)
}

// A walk takes no mount twice, so this many steps are enough.
pub spec fn holder_of(mounts: [Mount], gone: [Int], path: [[u8]]) -> Int? {
  walk_from(mounts, gone, path, none, mounts.size)
}

pub spec fn holds_own_point(mounts: [Mount], gone: [Int], at: Int) -> Bool {
  0 <= at < mounts.size and holder_of(mounts, gone, mounts[at].point.names) == at
}

pub spec fn hidden_of(mounts: [Mount]) -> [Int] {
  range_list(0, mounts.size).filter(at => not holds_own_point(mounts, [], at))
}

pub spec fn is_within(mounts: [Mount], folder: [[u8]], at: Int) -> Bool {
  0 <= at < mounts.size and folder.is_prefix_of(mounts[at].point.names)
}

// The steps for a folder, once the mounts in `order` have had their turns.
pub spec fn steps_of(mounts: [Mount], folder: [[u8]], order: [Int]) -> [Int] {
  at = order.last() else return []
  gone = steps_of(mounts, folder, order[..order.size - 1])
  is_step = is_within(mounts, folder, at)
    and holds_own_point(mounts, gone, at)
    and mounts[at].point.depth > 0
  if is_step { gone + [at] } else { gone }
}

pub spec fn left_of(mounts: [Mount], folder: [[u8]], steps: [Int]) -> [Int] {
  range_list(0, mounts.size).filter(at => is_within(mounts, folder, at) and not steps.has(at))
}

// Whoever follows these steps never hits the wrong mount, a busy one or one outside the folder.
pub spec fn are_safe(mounts: [Mount], folder: [[u8]], steps: [Int]) -> Bool {
  every done, at in steps { is_safe(mounts, folder, steps[..done], at) }
}

pub spec fn is_safe(mounts: [Mount], folder: [[u8]], gone: [Int], at: Int) -> Bool {
  holds_own_point(mounts, gone, at)
    and is_within(mounts, folder, at)
    and every child in 0..mounts.size {
      if mounts[child].parent == at { gone.has(child) }
    }
}

pub spec fn place_of(mounts: [Mount], sharing: [Sharing], at: Int) -> [[u8]]? {
  parent = try (try mounts.get(at)).parent
  names = mounts[at].point.names
  above = (try mounts.get(parent)).point.names
  names_of((try sharing.get(parent)).root) + names[min(above.size, names.size)..]
}

pub spec fn endangers(mounts: [Mount], sharing: [Sharing], step: Int, at: Int) -> Bool {
  sender = sharing.get(mounts.get(step)?.parent else -1) else return false
  receiver = sharing.get(mounts.get(at)?.parent else -1) else return false
  place_of(mounts, sharing, step) == place_of(mounts, sharing, at)
    and sender.shared is some(group)
    and (receiver.shared == group or receiver.master == group or receiver.propagate_from == group)
}

pub spec fn at_risk_of(mounts: [Mount], sharing: [Sharing], folder: [[u8]], steps: [Int]) -> [Int] {
  opaque

  claim every at in result { 0 <= at < mounts.size and not is_within(mounts, folder, at) }
  claim result.size == 0 or any mount in sharing { mount.shared is not none }

  range_list(0, mounts.size).filter(at => {
    not is_within(mounts, folder, at) and any step in steps { endangers(mounts, sharing, step, at) }
  })
}
