// What holds while the turns are being given out.

part of turns

spec fn is_by_preference(mounts: [Mount], list: [Int]) -> Bool {
  (every at in list { 0 <= at < mounts.size }) and every later in 0..list.size {
    every earlier in 0..later { is_preferred(mounts, list[earlier], list[later]) }
  }
}

spec fn children_among(mounts: [Mount], parent: Int?, list: [Int]) -> [Int] {
  list.filter(at => 0 <= at < mounts.size and mounts[at].parent == parent)
}

spec fn is_family(mounts: [Mount], parent: Int?, family: [Int]) -> Bool {
  is_by_preference(mounts, family)
    and every at in 0..mounts.size { family.has(at) == (mounts[at].parent == parent) }
}

// The turns from `first` on have been given out.
spec fn are_given(mounts: [Mount], order: [Int], turn_of: [Int], first: Int) -> Bool {
  all = mounts.size
  has_parents(mounts)
    and 0 <= first <= all
    and order.size == all
    and turn_of.size == all
    and (every turn in first..all { 0 <= order[turn] < all and turn_of[order[turn]] == turn })
    and every at in 0..all {
      turn_of[at] == no_turn
        or (first <= turn_of[at] < parents_turn(mounts, turn_of, at) <= all
          and order[turn_of[at]] == at)
    }
}

// The stack has the mounts whose parent has a turn and which have none, in the order they'll have.
spec fn are_waiting(mounts: [Mount], turn_of: [Int], waiting: [Int]) -> Bool {
  (every at in waiting { 0 <= at < mounts.size })
    and (every at in 0..mounts.size {
      waiting.has(at) == (turn_of[at] == no_turn and parents_turn(mounts, turn_of, at) != no_turn)
    })
    and every later in 0..waiting.size {
      every earlier in 0..later {
        waits_longer(mounts, turn_of, waiting[earlier], waiting[later])
      }
    }
}

spec fn waits_longer(mounts: [Mount], turn_of: [Int], one: Int, other: Int) -> Bool {
  parents_turn(mounts, turn_of, one) > parents_turn(mounts, turn_of, other)
    or (mounts[one].parent == mounts[other].parent and is_preferred(mounts, one, other))
}

spec fn are_in_turn_so_far(mounts: [Mount], turn_of: [Int]) -> Bool {
  every one in 0..mounts.size {
    every other in 0..mounts.size {
      (turn_of[one] == no_turn and turn_of[other] == no_turn)
        or are_in_turn(mounts, turn_of, one, other)
    }
  }
}

proof fn takes_a_turn(
  mounts: [Mount],
  order: [Int],
  turn_of: [Int],
  turn: Int,
  waiting: [Int],
  children: [Int],
) {
  require turn >= 0,
    are_given(mounts, order, turn_of, turn + 1),
    are_waiting(mounts, turn_of, waiting)
  require are_in_turn_so_far(mounts, turn_of)
  require waiting.size > 0, is_family(mounts, waiting[waiting.size - 1], children)

  spec at = waiting[waiting.size - 1]
  spec rest = waiting[..waiting.size - 1]
  spec after = turn_of.with_item_at(at, turn)

  claim 0 <= at < mounts.size and turn_of[at] == no_turn
  claim are_given(mounts, order.with_item_at(turn, at), after, turn)
  claim are_waiting(mounts, after, rest + children)
  claim are_in_turn_so_far(mounts, after)
}
