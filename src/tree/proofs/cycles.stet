// The mounts that get no turn are just those whose parents never lead to a top.

part of links

proof fn finds_cycles(entries: [Entry], mounts: [Mount], turn_of: [Int]) {
  require are_linked(entries, mounts), reaches_down(mounts, turn_of), mounts.size <= Int.max_value()
  claim every at in 0..mounts.size {
    has_problem(entries, at, :parent_cycle) == (turn_of[at] == no_turn)
  }

  prove every at in 0..mounts.size {
    has_problem(entries, at, :parent_cycle) == (turn_of[at] == no_turn)
  } by {
    climbs(entries, mounts, turn_of, at, mounts.size)
    prove every steps: Int {
      if turn_of[at] == no_turn { not leads_to_top(entries, at, steps) }
    } by {
      climbs(entries, mounts, turn_of, at, steps)
    }
  }
}

proof fn climbs(entries: [Entry], mounts: [Mount], turn_of: [Int], at: Int, steps: Int) {
  require are_linked(entries, mounts), reaches_down(mounts, turn_of), 0 <= at < mounts.size
  claim if turn_of[at] == no_turn { not leads_to_top(entries, at, steps) }
  claim if turn_of[at] != no_turn and steps >= mounts.size - turn_of[at] {
    leads_to_top(entries, at, steps)
  }

  if steps > 0 and mounts[at].parent is some(parent) {
    climbs(entries, mounts, turn_of, parent, steps - 1)
  }
}
