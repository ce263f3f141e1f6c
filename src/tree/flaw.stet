import ../column { Column }
import ./path { PathProblem }

// Why a list isn't a tree, in the order that these are checked.
pub type TreeProblem =
  | bad_path(PathProblem)
  | repeated_id
  | missing_parent
  | parent_cycle
  | outside_parent

TreeProblem is Shown {
  fn text(self) -> Text {
    match self {
      :bad_path(problem) => "{problem}"
      :repeated_id => "is the same as an earlier line's"
      :missing_parent => "isn't the first top's, so a line is missing"
      :parent_cycle => "never leads to a top"
      :outside_parent => "is outside its parent's mount point"
    }
  }
}

pub fn column_of(problem: TreeProblem) -> Column {
  match problem {
    :bad_path(_) | :outside_parent => :mount_point
    :repeated_id => :mount_id
    :missing_parent | :parent_cycle => :parent_id
  }
}

// `at` is the position of the record that's blamed.
pub data Flaw { at: Size, problem: TreeProblem }
