// A path is compared by its names, so `/` has none.

pub type Names = List<List<u8>>

// Why a path was refused. Either kind could lead anywhere, which a table alone can't tell.
pub type PathProblem = not_absolute | dot_name

PathProblem is Shown {
  fn text(self) -> Text {
    match self {
      :not_absolute => "doesn't begin with /"
      :dot_name => "has . or .. as a name"
    }
  }
}

pub spec fn names_of(path: [u8]) -> [[u8]] { path.parts('/').filter(name => name.size > 0) }

pub spec fn problem_with(path: [u8]) -> PathProblem? {
  if path.first() != '/' { return :not_absolute }
  if path.parts('/').has(".") or path.parts('/').has("..") { :dot_name } else { none }
}

pub fn split(path: [u8]) -> Names fails PathProblem {
  claim if succeeds { problem_with(path) is none and result == names_of(path) }
  claim if fails problem { problem_with(path) == problem }

  if not path.starts_with("/") { fail :not_absolute }
  names = path.split('/').list().filter(name => not name.is_empty())
  if names.has(".") or names.has("..") { fail :dot_name }
  names.map(name => copy name)
}
