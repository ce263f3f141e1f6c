// Finds each mount's parent.

import ../column { Column }
import ./mount { Entry, Mount, has_parents }
import ./path { Path, PathProblem }

// Why a list isn't a tree, in the order that these are checked.
pub type TreeProblem =
  | bad_path(PathProblem)
  | repeated_id
  | missing_parent
  | parent_cycle
  | outside_parent

TreeProblem is Shown {
  fn text(self) -> Text {
    match self {
      :bad_path(problem) => "{problem}"
      :repeated_id => "is the same as an earlier line's"
      :missing_parent => "isn't the first top's, so a line is missing"
      :parent_cycle => "never leads to a top"
      :outside_parent => "is outside its parent's mount point"
    }
  }
}

pub fn column_of(problem: TreeProblem) -> Column {
  match problem {
    :bad_path(_) | :outside_parent => :mount_point
    :repeated_id => :mount_id
    :missing_parent | :parent_cycle => :parent_id
  }
}

pub data Flaw { at: Size, problem: TreeProblem }

pub spec fn parent_of(entries: [Entry], at: Int) -> Int? {
  entry = try entries.get(at)
  if entry.parent_id == entry.id { return none }
  entries.find_where(other => other.id == entry.parent_id)
}

pub spec fn are_linked(entries: [Entry], mounts: [Mount]) -> Bool {
  mounts.size == entries.size and every at, mount in mounts {
    mount.parent == parent_of(entries, at)
      and mount.point.names == path.names_of(entries[at].mount_point)
  }
}

// There are at most `steps` ancestors.
pub spec fn leads_to_top(entries: [Entry], at: Int, steps: Int) -> Bool {
  parent = parent_of(entries, at) else return true
  steps > 0 and leads_to_top(entries, parent, steps - 1)
}

// Checks are numbered as in README.md.
pub spec fn fails_check(entries: [Entry], at: Int, check: Int) -> Bool {
  entry = entries.get(at) else return false
  match check {
    1 => path.problem_with(entry.mount_point) is not none
    2 => any earlier in 0..at { entries[earlier].id == entry.id }
    3 => parent_of(entries, at) is none and any first in 0..at {
      is_first_top(entries, first) and entries[first].parent_id != entry.parent_id
    }
    4 => every steps: Int { not leads_to_top(entries, at, steps) }
    5 => parent_of(entries, at) is some(parent)
      and not path.names_of(entries[parent].mount_point)
        .is_prefix_of(path.names_of(entry.mount_point))
    else => false
  }
}

spec fn is_first_top(entries: [Entry], at: Int) -> Bool {
  parent_of(entries, at) is none
    and every earlier in 0..at { parent_of(entries, earlier) is not none }
}

pub spec fn passes(entries: [Entry], check: Int) -> Bool {
  every at in 0..entries.size { not fails_check(entries, at, check) }
}

pub spec fn check_for(problem: TreeProblem) -> Int {
  match problem {
    :bad_path(_) => 1
    :repeated_id => 2
    :missing_parent => 3
    :parent_cycle => 4
    :outside_parent => 5
  }
}

// This is the first record that fails its check.
pub spec fn is_blamed(entries: [Entry], at: Int, problem: TreeProblem) -> Bool {
  fails_check(entries, at, check_for(problem))
    and (every earlier in 0..at { not fails_check(entries, earlier, check_for(problem)) })
    and if problem is :bad_path(inner) { path.problem_with(entries[at].mount_point) == inner }
}

pub spec fn is_first_flaw(entries: [Entry], at: Int, problem: TreeProblem) -> Bool {
  is_blamed(entries, at, problem)
    and every check in 1..check_for(problem) { passes(entries, check) }
}

// Makes the first three checks. The parents that it finds may still form a cycle.
pub fn link(entries: [Entry]) -> List<Mount> fails Flaw {
  claim if succeeds { are_linked(entries, result) and has_parents(result) }
  claim if succeeds {
    passes(entries, 1) and passes(entries, 2) and passes(entries, 3)
  }

  claim if fails flaw { is_first_flaw(entries, flaw.at, flaw.problem) }

  points = split_points(entries)
  parents = find_parents(entries)
  check_tops(entries, parents)
  List.filled_by(entries.size, at => Mount { parent: parents[at], point: points[at] })
}

fn split_points(entries: [Entry]) -> List<Path> fails Flaw {
  claim if succeeds {
    passes(entries, 1)
      and result.size == entries.size
      and every at, point in result { point.names == path.names_of(entries[at].mount_point) }
  }

  claim if fails flaw {
    flaw.problem is :bad_path(_) and is_blamed(entries, flaw.at, flaw.problem)
  }

  var points = List<Path>()
  for at, entry in entries {
    point = path.split(entry.mount_point) catch problem {
      fail Flaw { at, problem: :bad_path(problem) }
    }

    points.push(point)
  }

  points
}

spec fn are_parents(entries: [Entry], parents: [Int?]) -> Bool {
  parents.size == entries.size and every at, parent in parents { parent == parent_of(entries, at) }
}

fn find_parents(entries: [Entry]) -> List<Int?> fails Flaw {
  claim if succeeds { passes(entries, 2) and are_parents(entries, result) }
  claim if fails flaw {
    flaw.problem is :repeated_id and is_blamed(entries, flaw.at, flaw.problem)
  }

  var positions = Map<List<u8>, Int>()
  for at, entry in entries {
    invariant every id, found in positions { 0 <= found < at and entries[found].id == id }
    invariant every earlier in 0..at { positions.get(entries[earlier].id) == earlier }

    if positions.has(entry.id) { fail Flaw { at, problem: :repeated_id } }
    positions[entry.id] = at
  }

  entries.map(entry => if entry.parent_id == entry.id {
    none
  } else {
    positions.get(entry.parent_id)
  })
}

fn check_tops(entries: [Entry], parents: [Int?]) fails Flaw {
  proved require are_parents(entries, parents)
  claim if succeeds { passes(entries, 3) }
  claim if fails flaw {
    flaw.problem is :missing_parent and is_blamed(entries, flaw.at, flaw.problem)
  }

  first = parents.find_where(parent => parent is none) else return
  for at, entry in entries {
    if parents[at] is none and entry.parent_id != entries[first].parent_id {
      fail Flaw { at, problem: :missing_parent }
    }
  }
}
