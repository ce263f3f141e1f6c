// A path is compared by its names, so `/` has none.

pub type Names = List<List<u8>>

// Why a path was refused. Either kind could lead anywhere, which a table alone can't tell.
pub type PathProblem = not_absolute | dot_name

PathProblem is Shown {
  fn text(self) -> Text {
    match self {
      :not_absolute => "doesn't begin with /"
      :dot_name => "has . or .. as a name"
    }
  }
}

pub fn split(path: [u8]) -> Names fails PathProblem {
  if not path.starts_with("/") { fail :not_absolute }
  names = path.split('/').list().filter(name => not name.is_empty())
  if names.has(".") or names.has("..") { fail :dot_name }
  names.map(name => copy name)
}
