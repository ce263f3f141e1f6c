// One record and one line for the tests of options. These helpers try both types of option, and
// expect them to agree.

import mountinfo { read_line, read_table, write_line }

pub data Mount<Item> {
  mount_id: Int,
  parent_id: Int,
  major: Int,
  minor: Int,
  root: Text,
  mount_point: Text,
  options: List<Item>,
  shared: Int?,
  master: Int?,
  propagate_from: Int?,
  unbindable: Bool,
  fs_type: Text,
  source: Text,
  super_options: List<Item>,
}

pub type Texts = Mount<Text>
pub type Bytes = Mount<List<u8>>

// This is all of a line but its super options.
pub const front = "36 35 0:40 / /scratch rw - tmpfs tmpfs "

pub fn line_with(column: [u8]) -> List<u8> { concat([front, column]) }

pub fn as_bytes(options: [Text]) -> List<List<u8>> { options.map(option => copy option.bytes) }

// Reads the column as a line's super options, both alone and in a table.
pub fn byte_options_in(column: [u8]) -> List<List<u8>> {
  mount = read_line<Bytes>(line_with(column))
  expect read_table<Bytes>(line_with(column)) == [mount]
  mount.super_options
}

pub fn options_in(column: Str) -> List<Text> {
  mount = read_line<Texts>(line_with(column))
  expect read_table<Texts>(line_with(column)) == [mount]
  expect byte_options_in(column) == as_bytes(mount.super_options)
  mount.super_options
}

// Returns the column that these super options are written as.
pub fn column_of(options: [Text]) -> Text {
  line = write_line(Texts { ..read_line<Texts>(front), super_options: options })
  expect line == write_line(Bytes { ..read_line<Bytes>(front), super_options: as_bytes(options) })
  expect line.starts_with(front)
  line[front.size..].utf8_lossy()
}
