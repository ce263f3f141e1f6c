// Puts mounts in the order that they take turns: each comes just after its descendants, and
// siblings go in the order that the walk prefers.

import ./mount { Mount, has_parents }
import ./positions { positions_in }
import ./specs/plans { are_in_turn, is_in_turn, parents_turn }
import ./specs/walk { is_preferred }

part proofs/turns

// `order` has the mount for each turn, and `turn_of` has the turn for each mount.
pub data Turns { order: List<Int>, turn_of: List<Int> }

pub const no_turn = -1

// A mount has a turn just if it's a top, or its parent has one, which is later.
pub spec fn reaches_down(mounts: [Mount], turn_of: [Int]) -> Bool {
  has_parents(mounts) and turn_of.size == mounts.size and every at in 0..mounts.size {
    last = parents_turn(mounts, turn_of, at)
    if turn_of[at] == no_turn { last == no_turn } else { 0 <= turn_of[at] < last <= mounts.size }
  }
}

// A mount whose parents never lead to a top gets `no_turn`.
//
// The turns are given out from the last to the first, so that parents are met before their
// children. That needs no recursion, however high the mounts are stacked.
pub fn assign(mounts: [Mount]) -> Turns {
  proved require has_parents(mounts)
  claim reaches_down(mounts, result.turn_of)
  claim if not result.turn_of.has(no_turn) { is_in_turn(mounts, result.order, result.turn_of) }

  (tops, children) = families(mounts)
  var waiting = copy tops
  var order = List.filled(mounts.size, 0), turn_of = List.filled(mounts.size, no_turn)
  for turn in reverse 0..mounts.size {
    // The turns that have been given out already follow the rules.
    invariant are_given(mounts, order, turn_of, turn) and are_in_turn_so_far(mounts, turn_of)
    invariant turn_of.count(given => given == no_turn) == turn
    invariant are_waiting(mounts, turn_of, waiting)

    proof if waiting.size > 0 {
      takes_a_turn(mounts, order, turn_of, turn, waiting, children[waiting[waiting.size - 1]])
    }

    at = waiting.pop() else break
    order[turn] = at
    turn_of[at] = turn
    waiting.extend(children[at])
  }

  Turns { order, turn_of }
}

// Returns the tops, and each mount's children, with the fewest names first and then the latest.
fn families(mounts: [Mount]) -> (List<Int>, List<List<Int>>) {
  proved require has_parents(mounts)
  claim is_family(mounts, none, result.0) and result.1.size == mounts.size
  claim every parent in 0..mounts.size { is_family(mounts, parent, result.1[parent]) }

  var tops = List<Int>(), children = List.filled(mounts.size, List<Int>())
  preferred = by_preference(mounts)
  for done, at in preferred {
    invariant tops == children_among(mounts, none, preferred[..done])
    invariant every parent in 0..mounts.size {
      children[parent] == children_among(mounts, parent, preferred[..done])
    }

    if mounts[at].parent is some(parent) { children[parent].push(at) } else { tops.push(at) }
  }

  (tops, children)
}

fn by_preference(mounts: [Mount]) -> List<Int> {
  claim is_by_preference(mounts, result) and every at in 0..mounts.size { result.has(at) }

  positions_in(mounts.size).sorted_by(at => (mounts[at].point.depth, -at))
}
