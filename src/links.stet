// Finds each mount's parent. A mount is known by its position in the caller's list.

import ./column { Column }
import ./path { Names, PathProblem }

// What a tree needs of a record. Two ids have the same bytes just if they're the same number.
pub data Entry { id: List<u8>, parent_id: List<u8>, mount_point: List<u8> }

// A top has no parent.
pub data Mount { parent: Int?, point: Names }

// Why a list isn't a tree, in the order that these are checked.
pub type TreeProblem =
  | bad_path(PathProblem)
  | repeated_id
  | missing_parent
  | parent_cycle
  | outside_parent

TreeProblem is Shown {
  fn text(self) -> Text {
    match self {
      :bad_path(problem) => "{problem}"
      :repeated_id => "is the same as an earlier line's"
      :missing_parent => "isn't the first top's, so a line is missing"
      :parent_cycle => "never leads to a top"
      :outside_parent => "is outside its parent's mount point"
    }
  }
}

pub fn column_of(problem: TreeProblem) -> Column {
  match problem {
    :bad_path(_) | :outside_parent => :mount_point
    :repeated_id => :mount_id
    :missing_parent | :parent_cycle => :parent_id
  }
}

pub data Flaw { at: Size, problem: TreeProblem }

// Makes the first three checks. The parents that it finds may still form a cycle.
pub fn link(entries: [Entry]) -> List<Mount> fails Flaw {
  points = split_points(entries)
  parents = find_parents(entries)
  check_tops(entries, parents)
  List.filled_by(entries.size, at => Mount { parent: parents[at], point: points[at] })
}

fn split_points(entries: [Entry]) -> List<Names> fails Flaw {
  var points = List<Names>()
  for at, entry in entries {
    point = path.split(entry.mount_point) catch problem {
      fail Flaw { at, problem: :bad_path(problem) }
    }

    points.push(point)
  }

  points
}

fn find_parents(entries: [Entry]) -> List<Int?> fails Flaw {
  var positions = Map<List<u8>, Int>()
  for at, entry in entries {
    if positions.has(entry.id) { fail Flaw { at, problem: :repeated_id } }
    positions[entry.id] = at
  }

  entries.map(entry => if entry.parent_id == entry.id {
    none
  } else {
    positions.get(entry.parent_id)
  })
}

fn check_tops(entries: [Entry], parents: [Int?]) fails Flaw {
  first = parents.find_where(parent => parent is none) else return
  for at, entry in entries {
    if parents[at] is none and entry.parent_id != entries[first].parent_id {
      fail Flaw { at, problem: :missing_parent }
    }
  }
}
