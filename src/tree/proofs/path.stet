// Keys compare just as whole names do.

part of path

pub spec fn key_of(names: [[u8]]) -> [u8] { names.flat_map(name => name + ['/']) }

pub spec fn have_no_slash(names: [[u8]]) -> Bool {
  every name in names { not name.has('/') }
}

pub proof fn keys_begin_alike(folder: Path, path: Path) {
  claim folder.key.is_prefix_of(path.key) == folder.names.is_prefix_of(path.names)

  begin_alike(folder.names, path.names)
}

pub proof fn keys_are_alike(one: [[u8]], other: [[u8]]) {
  require have_no_slash(one), have_no_slash(other)
  claim (key_of(one) == key_of(other)) == (one == other)

  begin_alike(one, other)
  begin_alike(other, one)
}

proof fn begin_alike(folder: [[u8]], path: [[u8]]) {
  require have_no_slash(folder), have_no_slash(path)
  claim key_of(folder).is_prefix_of(key_of(path)) == folder.is_prefix_of(path)

  if folder.size > 0 { begins_with_first_name(folder) }
  if folder.size > 0 and path.size > 0 { begin_alike(folder[1..], path[1..]) }
}

proof fn begins_with_first_name(names: [[u8]]) {
  require names.size > 0
  claim key_of(names) == names[0] + ['/'] + key_of(names[1..])
}

proof fn ends_with_last_name(names: [[u8]]) {
  require names.size > 0

  spec front = key_of(names[..names.size - 1])

  claim key_of(names) == front + names[names.size - 1] + ['/']
  claim front.size == 0 or front[front.size - 1] == '/'

  if names.size > 1 { ends_with_last_name(names[..names.size - 1]) }
}
