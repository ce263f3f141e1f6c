// Finds each mount's parent, and refuses a list that isn't a tree.

import ./flaw { Flaw }
import ./mount { Entry, Mount, are_nested, has_parents }
import ./path { Path }
import ./specs/plans { is_in_turn }
import ./specs/refusals { are_linked, has_problem, is_blamed, leads_to_top, none_has, parent_of }
import ./turns { Turns, no_turn, reaches_down }

part proofs/cycles

// Each of its five calls checks for one TreeProblem. The turns are returned too, since giving them
// out is how cycles are found.
pub fn link(entries: [Entry]) -> (List<Mount>, Turns) fails Flaw {
  claim if succeeds { refusals.is_tree(entries) and are_linked(entries, result.0) }
  claim if succeeds {
    are_nested(result.0) and is_in_turn(result.0, result.1.order, result.1.turn_of)
  }

  claim if fails flaw { refusals.is_first_flaw(entries, flaw.at, flaw.problem) }

  points = split_points(entries)
  parents = find_parents(entries)
  check_tops(entries, parents)
  mounts = List.filled_by(entries.size, at => Mount { parent: parents[at], point: points[at] })
  in_turn = give_turns(entries, mounts)
  check_nesting(entries, mounts)
  (mounts, in_turn)
}

fn split_points(entries: [Entry]) -> List<Path> fails Flaw {
  claim if succeeds {
    (every entry in entries { path.problem_with(entry.mount_point) is none })
      and result.size == entries.size
      and every at, point in result { point.names == path.names_of(entries[at].mount_point) }
  }

  claim if fails flaw {
    flaw.problem is :bad_path(_) and is_blamed(entries, flaw.at, flaw.problem)
  }

  var points = List<Path>()
  for at, entry in entries {
    point = path.split(entry.mount_point) catch problem {
      fail Flaw { at, problem: :bad_path(problem) }
    }

    points.push(point)
  }

  points
}

spec fn are_parents(entries: [Entry], parents: [Int?]) -> Bool {
  parents.size == entries.size and every at, parent in parents { parent == parent_of(entries, at) }
}

fn find_parents(entries: [Entry]) -> List<Int?> fails Flaw {
  claim if succeeds {
    none_has(entries, :repeated_id) and are_parents(entries, result)
  }

  claim if fails flaw {
    flaw.problem is :repeated_id and is_blamed(entries, flaw.at, flaw.problem)
  }

  var positions = Map<List<u8>, Int>()
  for at, entry in entries {
    invariant every earlier in 0..at { positions.get(entries[earlier].id) == earlier }

    if positions.has(entry.id) { fail Flaw { at, problem: :repeated_id } }
    positions[entry.id] = at
  }

  entries.map(entry => if entry.parent_id == entry.id {
    none
  } else {
    positions.get(entry.parent_id)
  })
}

fn check_tops(entries: [Entry], parents: [Int?]) fails Flaw {
  proved require are_parents(entries, parents)
  claim if succeeds { none_has(entries, :missing_parent) }
  claim if fails flaw {
    flaw.problem is :missing_parent and is_blamed(entries, flaw.at, flaw.problem)
  }

  first = parents.find_where(parent => parent is none) else return
  for at, entry in entries {
    if parents[at] is none and entry.parent_id != entries[first].parent_id {
      fail Flaw { at, problem: :missing_parent }
    }
  }
}

fn give_turns(entries: [Entry], mounts: [Mount]) -> Turns fails Flaw {
  proved require are_linked(entries, mounts) and has_parents(mounts)
  claim if succeeds {
    none_has(entries, :parent_cycle) and is_in_turn(mounts, result.order, result.turn_of)
  }

  claim if fails flaw {
    flaw.problem is :parent_cycle and is_blamed(entries, flaw.at, flaw.problem)
  }

  in_turn = turns.assign(mounts)
  proof finds_cycles(entries, mounts, in_turn.turn_of)
  if in_turn.turn_of.find(no_turn) is some(at) { fail Flaw { at, problem: :parent_cycle } }
  in_turn
}

fn check_nesting(entries: [Entry], mounts: [Mount]) fails Flaw {
  proved require are_linked(entries, mounts) and has_parents(mounts)
  claim if succeeds { none_has(entries, :outside_parent) and are_nested(mounts) }
  claim if fails flaw {
    flaw.problem is :outside_parent and is_blamed(entries, flaw.at, flaw.problem)
  }

  for at, mount in mounts {
    if mount.parent is some(parent) and not mount.point.is_within(mounts[parent].point) {
      fail Flaw { at, problem: :outside_parent }
    }
  }
}
