// The rules for which lists are trees, as README.md words them.

import ../flaw { TreeProblem }
import ../mount { Entry, Mount }
import ../path

pub spec fn parent_of(entries: [Entry], at: Int) -> Int? {
  entry = try entries.get(at)
  if entry.parent_id == entry.id { return none }
  entries.find_where(other => other.id == entry.parent_id)
}

pub spec fn are_linked(entries: [Entry], mounts: [Mount]) -> Bool {
  mounts.size == entries.size and every at, mount in mounts {
    mount.parent == parent_of(entries, at)
      and mount.point.names == path.names_of(entries[at].mount_point)
  }
}

// There are at most `steps` ancestors.
pub spec fn leads_to_top(entries: [Entry], at: Int, steps: Int) -> Bool {
  parent = parent_of(entries, at) else return true
  steps > 0 and leads_to_top(entries, parent, steps - 1)
}

spec fn is_first_top(entries: [Entry], at: Int) -> Bool {
  parent_of(entries, at) is none
    and every earlier in 0..at { parent_of(entries, earlier) is not none }
}

pub spec fn has_problem(entries: [Entry], at: Int, problem: TreeProblem) -> Bool {
  entry = entries.get(at) else return false
  match problem {
    :bad_path(reason) => path.problem_with(entry.mount_point) == reason
    :repeated_id => any earlier in 0..at { entries[earlier].id == entry.id }
    :missing_parent => parent_of(entries, at) is none and any first in 0..at {
      is_first_top(entries, first) and entries[first].parent_id != entry.parent_id
    }
    :parent_cycle => every steps: Int { not leads_to_top(entries, at, steps) }
    :outside_parent => parent_of(entries, at) is some(parent)
      and not path.names_of(entries[parent].mount_point)
        .is_prefix_of(path.names_of(entry.mount_point))
  }
}

pub spec fn none_has(entries: [Entry], problem: TreeProblem) -> Bool {
  every at in 0..entries.size { not has_problem(entries, at, problem) }
}

pub spec fn is_tree(entries: [Entry]) -> Bool {
  every problem: TreeProblem { none_has(entries, problem) }
}

// Both kinds of bad path are found by one check, so neither comes before the other.
spec fn is_checked_before(one: TreeProblem, other: TreeProblem) -> Bool {
  match other {
    :bad_path(_) => false
    :repeated_id => one is :bad_path(_)
    :missing_parent => one is :bad_path(_) | :repeated_id
    :parent_cycle => one is :bad_path(_) | :repeated_id | :missing_parent
    :outside_parent => one is :bad_path(_) | :repeated_id | :missing_parent | :parent_cycle
  }
}

// This is the first record that fails the problem's check.
pub spec fn is_blamed(entries: [Entry], at: Int, problem: TreeProblem) -> Bool {
  has_problem(entries, at, problem) and every earlier in 0..at {
    if problem is :bad_path(_) {
      path.problem_with(entries[earlier].mount_point) is none
    } else {
      not has_problem(entries, earlier, problem)
    }
  }
}

pub spec fn is_first_flaw(entries: [Entry], at: Int, problem: TreeProblem) -> Bool {
  is_blamed(entries, at, problem) and every other: TreeProblem {
    if is_checked_before(other, problem) { none_has(entries, other) }
  }
}
