import mountinfo { ReadError, Record, read_line }

// This is the example in the kernel's documentation.
const sample = "36 35 98:0 /mnt1 /mnt2 rw,noatime master:1 - ext3 /dev/root rw,errors=continue"

data Mount {
  mount_id: Int,
  parent_id: u64,
  major: u16,
  minor: u32,
  root: List<u8>,
  mount_point: Text,
  options: List<Text>,
  shared: Int?,
  master: u32?,
  propagate_from: u8?,
  unbindable: Bool,
  fs_type: Text,
  source: Text,
  super_options: List<Text>,
}

test "every column is read, with or without a newline" {
  expect read_line<Mount>(sample + each("", "\n")) == Mount {
    mount_id: 36,
    parent_id: 35,
    major: 98,
    minor: 0,
    root: "/mnt1".bytes,
    mount_point: "/mnt2",
    options: ["rw", "noatime"],
    shared: none,
    master: 1,
    propagate_from: none,
    unbindable: false,
    fs_type: "ext3",
    source: "/dev/root",
    super_options: ["rw", "errors=continue"],
  }
}

data Few { source: Text, unbindable: Bool, mount_point: Text }

test "a record has only the columns that it needs, in any order" {
  line = `1 2 0:3 / /my\040disk rw unbindable - cifs //host/a\134b rw`
  expect read_line<Few>(line)
    == Few { source: `//host/a\b`, unbindable: true, mount_point: "/my disk" }
}

test "an escape that `write_line` wouldn't make is still undone" {
  expect read_line<Few>(`1 2 0:3 / \057mnt rw - fuse sshfs\043me@host:/a\040b rw`)
    == Few { source: "sshfs#me@host:/a b", unbindable: false, mount_point: "/mnt" }
}

type Renamed { id: u8, target: Text }

Renamed is Record {
  may read, build
  id as :mount_id, target as :mount_point
}

expect read_line<Renamed>(sample) == Renamed { id: 36, target: "/mnt2" }

fn error_of<R: Record>(line: [u8]) -> Text {
  _ = read_line<R>(line) catch error { return "{error}" }
  "no error"
}

test "an error has the line, its number and the field" {
  line = "300 2 0:3 / / rw - a b c"
  expect read_line<Renamed>(line, line_number: 7) fails ReadError(error)
    and error.line_number == 7
    and error.line == line.bytes
    and error.field == "id"
  expect error_of<Renamed>(line) == "line 1: id is outside its range, 0 to 255: {line}"
}

test "each problem is put in words" {
  (line, words) = each(
    ("1 x 0:3 / / rw - a b c", "parent_id isn't a number"),
    ("1 2 65536:3 / / rw - a b c", "major is outside its range, 0 to 65535"),
    ("1 2 0:3:4 / / rw - a b c", "minor isn't a number"),
    (`1 2 0:3 / /\377 rw - a b c`, "mount_point isn't valid UTF-8"),
    ("1 2 0:3 / / rw shared - a b c", "shared isn't a number"),
    ("1 2 0:3 / / rw master:1 master:1 - a b c", "master is given more than once"),
    ("1 2 0:3 / / rw propagate_from:256 - a b c", "propagate_from is outside its range, 0 to 255"),
    ("1 2 0:3 / / rw a b c", "fs_type has no lone dash before it"),
    ("1 2 0:3 / / rw - a", "source is missing"),
  )
  expect error_of<Mount>(line) == "line 1: {words}: {line}"
}

expect error_of<Mount>("1 2 0:3 / /\n rw - a b c")
  == "line 1: the line has a newline inside it: 1 2 0:3 / /\u{fffd} rw - a b c"

test "a line's control characters are kept in its error, but never printed" {
  line = "300 2 0:3 / /a{each("\u{1b}", "\r", "\n", "\u{9b}", "\u{202e}")}b rw - a b c"
  expect read_line<Renamed>(line) fails ReadError(error)
    and error.line == line.bytes
    and "{error}".ends_with(": 300 2 0:3 / /a\u{fffd}b rw - a b c")
}

expect read_line<Few>("1 2 0:3") fails ReadError { field: some("root"), problem: :missing, .. }

data Child { mount_id: Int, parent_id: Int } where mount_id != parent_id, parent_id <= 99

test "a record's own rules are kept" {
  expect read_line<Child>(sample) == Child { mount_id: 36, parent_id: 35 }
  expect read_line<Child>("1 1 0:3 / / rw - a b c") fails ReadError {
    field: none,
    problem: :breaks_rule("mount_id != parent_id"),
    ..,
  }

  expect read_line<Child>("1 100 0:3 / / rw - a b c") fails ReadError {
    field: some("parent_id"),
    problem: :breaks_rule("parent_id <= 99"),
    ..,
  }
}

data Point { mount_point: Text }

test "a column that the record lacks may hold anything, but the line's layout is still checked" {
  expect read_line<Point>(`x y a:b \377 /m \377 shared:z - \377 \377 \377`).mount_point == "/m"

  (line, words) = each(
    ("1 2 3 / /m rw - t s rw", "minor is missing"),
    ("1 2 0:3 / /m rw unbindable unbindable - t s rw", "unbindable is given more than once"),
  )
  expect error_of<Point>(line) == "line 1: {words}: {line}"
}
