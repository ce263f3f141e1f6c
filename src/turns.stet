// Puts mounts in the order that they take turns: each comes just after its descendants, and
// siblings go in the order that the walk prefers.

import ./links { Flaw, Mount }

// `order` has the mount for each turn, and `turn_of` has the turn for each mount.
pub data Turns { order: List<Int>, turn_of: List<Int> }

const no_turn = -1

// The turns are given out from the last to the first, so that parents are met before their
// children. That needs no recursion, however high the mounts are stacked.
pub fn assign(mounts: [Mount]) -> Turns fails Flaw {
  var (waiting, children) = families(mounts)
  var order = List.filled(mounts.size, 0), turn_of = List.filled(mounts.size, no_turn)
  for turn in reverse 0..mounts.size {
    at = waiting.pop() else break
    order[turn] = at
    turn_of[at] = turn
    waiting.extend(children[at])
  }

  if turn_of.find(no_turn) is some(at) { fail Flaw { at, problem: :parent_cycle } }
  Turns { order, turn_of }
}

// Returns the tops, and each mount's children, with the fewest names first and then the latest.
fn families(mounts: [Mount]) -> (List<Int>, List<List<Int>>) {
  var tops = List<Int>(), children = List.filled(mounts.size, List<Int>())
  preferred = List.filled_by(mounts.size, at => at).sorted_by(at => (mounts[at].point.size, -at))
  for at in preferred {
    if mounts[at].parent is some(parent) { children[parent].push(at) } else { tops.push(at) }
  }

  (tops, children)
}
