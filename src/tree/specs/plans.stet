// The rules for a plan, as README.md words them.

import ../mount { Mount, has_parents }
import ./walk { holds_own_point, is_preferred }

// The tops are taken to have one parent, whose turn is after all the others.
pub spec fn parents_turn(mounts: [Mount], turn_of: [Int], at: Int) -> Int {
  if mounts[at].parent is some(parent) { turn_of[parent] } else { mounts.size }
}

// `order` has the mount for each turn, and `turn_of` has the turn for each mount.
pub spec fn is_in_turn(mounts: [Mount], order: [Int], turn_of: [Int]) -> Bool {
  all = mounts.size
  has_parents(mounts)
    and order.size == all
    and turn_of.size == all
    and (every turn in 0..all { 0 <= order[turn] < all and turn_of[order[turn]] == turn })
    and (every at in 0..all {
      0 <= turn_of[at] < parents_turn(mounts, turn_of, at) <= all and order[turn_of[at]] == at
    })
    and every one in 0..all {
      every other in 0..all { are_in_turn(mounts, turn_of, one, other) }
    }
}

// Siblings go by preference, and only a parent's descendants come between it and its child.
pub spec fn are_in_turn(mounts: [Mount], turn_of: [Int], one: Int, other: Int) -> Bool {
  last = parents_turn(mounts, turn_of, one)
  (if mounts[one].parent == mounts[other].parent and is_preferred(mounts, one, other) {
    turn_of[one] < turn_of[other]
  }) and (if turn_of[one] < turn_of[other] < last { parents_turn(mounts, turn_of, other) <= last })
}

pub spec fn is_within(mounts: [Mount], folder: [[u8]], at: Int) -> Bool {
  0 <= at < mounts.size and folder.is_prefix_of(mounts[at].point.names)
}

// The steps for a folder, once the mounts in `order` have had their turns.
pub spec fn steps_of(mounts: [Mount], folder: [[u8]], order: [Int]) -> [Int] {
  at = order.last() else return []
  gone = steps_of(mounts, folder, order[..order.size - 1])
  is_step = is_within(mounts, folder, at)
    and holds_own_point(mounts, gone, at)
    and mounts[at].point.depth > 0
  if is_step { gone + [at] } else { gone }
}

pub spec fn left_of(mounts: [Mount], folder: [[u8]], steps: [Int]) -> [Int] {
  range_list(0, mounts.size).filter(at => is_within(mounts, folder, at) and not steps.has(at))
}

// Whoever follows these steps never hits the wrong mount, a busy one or one outside the folder.
pub spec fn are_safe(mounts: [Mount], folder: [[u8]], steps: [Int]) -> Bool {
  every done, at in steps { is_safe(mounts, folder, steps[..done], at) }
}

pub spec fn is_safe(mounts: [Mount], folder: [[u8]], gone: [Int], at: Int) -> Bool {
  holds_own_point(mounts, gone, at)
    and is_within(mounts, folder, at)
    and every child in 0..mounts.size {
      if mounts[child].parent == at { gone.has(child) }
    }
}
