fn cell(line: Str, column: Column) -> Text? { (try Line.split(line).cell(column)).utf8_lossy() }

test "each column is found in its place" {
  line =
    "36 35 98:0 /a /b rw,noatime shared:2 master:1 propagate_from:7 unbindable - ext3 /dev/root ro"
  cells = Column.all.map(column => cell(line, column) else "absent")
  expect cells.join("|") == "36|35|98|0|/a|/b|rw,noatime|2|1|7||ext3|/dev/root|ro"
}

test "tags come in any order, and unknown ones are ignored" {
  line = "1 2 0:3 / / rw master:1 shared_by:9 future shared:2 - tmpfs tmpfs rw"
  expect cell(line, :shared) == "2" and cell(line, :master) == "1"
  expect cell(line, :propagate_from) is none and cell(line, :unbindable) is none
}

test "nothing past the dash is a tag" {
  line = "1 2 0:3 / / rw - shared:1 master:2 propagate_from:3 unbindable - a b c"
  expect cell(line, each(tag_columns)) is none
  expect cell(line, :fs_type) == "shared:1" and cell(line, :source) == "master:2"
}

test "nothing before the tags is a tag" {
  expect cell("1 2 0:3 shared:1 master:2 unbindable - a b c", each(tag_columns)) is none
}

test "a source may be empty, or a dash" {
  source = each("", "-")
  line = "1 2 0:3 / / rw - tmpfs {source} rw"
  expect cell(line, :source) == source and cell(line, :super_options) == "rw"
}

test "the last column may have unescaped spaces" {
  line = `1 2 0:3 / /mnt/c rw - 9p drvfs rw,path=C:\Program Files;uid=0`
  expect cell(line, :super_options) == `rw,path=C:\Program Files;uid=0`
}

test "a short line names the first column that it lacks" {
  (line, column) = each(
    ("1", Column.parent_id),
    ("36 35 98", Column.minor),
    ("  ", Column.minor),
    ("1 2 0:3", Column.root),
    ("1 2 0:3 / / - ext4 - rw ro x", Column.options),
    ("1 2 3 / / rw - ext4 /dev/sda rw", Column.minor),
    ("1 2 0:3 / / rw -", Column.fs_type),
    ("1 2 0:3 / / rw - ext4", Column.source),
    ("1 2 0:3 / / rw - ext4 /dev/sda", Column.super_options),
  )
  expect Line.split(line) fails Fault(fault) and fault == missing(column)
}

expect Line.split("1 2 0:3 / / rw shared:1 -- ext4 /dev/sda rw") fails Fault {
  problem: :no_dash,
  ..,
}

expect Line.split("1 2 0:3 / / rw - a b c\n1 2") fails Fault { problem: :line_break, .. }

expect Line.split("1 2 0:3 / / rw master:1 master:2 - a b c") fails Fault {
  column: some(:master),
  problem: :repeated_tag,
}
