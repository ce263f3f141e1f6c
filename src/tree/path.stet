// A path is compared by its names, so `/` has none.

part proofs/path

// `key` has each name with a slash after it, so a folder's key begins the key of all that's in it.
// A list of names would take some 20 times the memory, for paths that other people choose.
pub type Path {
  pub readonly key: List<u8>,
  pub readonly depth: Int,
  pub readonly names: ProofOnly<List<List<u8>>>,
}
  claim @key == key_of(@names) and @depth == @names.size and have_no_slash(@names)

// Why a path was refused. Either kind could lead anywhere, which a table alone can't tell.
pub type PathProblem = not_absolute | dot_name

PathProblem is Shown {
  fn text(self) -> Text {
    match self {
      :not_absolute => "doesn't begin with /"
      :dot_name => "has . or .. as a name"
    }
  }
}

pub spec fn names_of(path: [u8]) -> [[u8]] { path.parts('/').filter(name => name.size > 0) }

pub spec fn problem_with(path: [u8]) -> PathProblem? {
  if path.first() != '/' { return :not_absolute }
  if path.parts('/').has(".") or path.parts('/').has("..") { :dot_name } else { none }
}

pub fn split(path: [u8]) -> Path fails PathProblem {
  claim if succeeds {
    problem_with(path) is none and result.names == names_of(path)
  }

  claim if fails problem { problem_with(path) == problem }

  if not path.starts_with("/") { fail :not_absolute }
  names = names_in(path)
  if names.has(".") or names.has("..") { fail :dot_name }
  from_names(names)
}

// This is for a mount's root, which may be `net:[7]`, or `/../a` if it's outside the reader's view.
pub fn split_any(path: [u8]) -> Path {
  claim result.names == names_of(path)

  from_names(names_in(path))
}

fn names_in(path: [u8]) -> List<[u8]> { path.split('/').list().filter(name => not name.is_empty()) }

fn from_names(names: [[u8]]) -> Path {
  proved require have_no_slash(names)
  claim result.names == names

  var key = List<u8>()
  for name in names {
    key.extend(name)
    key.push('/')
  }

  Path { key, depth: names.size, names: proof_only(names) }
}

pub fn Path.is_within(self, folder: Path) -> Bool {
  claim result == folder.names.is_prefix_of(@names)

  proof keys_begin_alike(folder, self)
  @key.starts_with(folder.key)
}

// Returns the key of the names that come after the folder's.
pub fn Path.key_below(self, folder: Path) -> [u8] {
  proved require folder.names.is_prefix_of(@names)
  claim result == key_of(@names[folder.depth..])

  proof keys_begin_alike(folder, self)
  @key[folder.key.size..]
}

// Returns the folder that this is in, or none for `/`.
pub fn Path.above(self) -> Path? {
  claim if result is some(folder) {
    @depth > 0 and folder.names == @names[..@depth - 1]
  } else {
    @depth == 0
  }

  if @depth == 0 { return none }
  proof ends_with_last_name(@names)
  size = (@key[..@key.size - 1].find_last('/') else -1) + 1
  Path { key: @key[..size], depth: @depth - 1, names: proof_only(@names[..@depth - 1]) }
}
