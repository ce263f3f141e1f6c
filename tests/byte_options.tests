// Options that are read as a `List<List<u8>>`, and so needn't be UTF-8.

import mountinfo { ReadError, Record, read_line, read_table, write_line }

data Bytes { mount_id: Int, super_options: List<List<u8>> }
data Texts { mount_id: Int, super_options: List<Text> }

fn line_with(column: [u8]) -> List<u8> { concat(["41 1 0:50 / /m rw - overlay overlay ", column]) }

fn options_in(column: [u8]) -> List<List<u8>> { read_line<Bytes>(line_with(column)).super_options }

// The folder's name has a Latin-1 é.
const overlay = Bytes {
  mount_id: 41,
  super_options: ["rw".bytes, concat(["lowerdir=/caf", [0xe9], ",ro"]), "upperdir=/u".bytes],
}

test "an option that isn't UTF-8 is read as bytes, and refused as text" {
  accent = each(concat([`\351`]), concat([[0xe9]]))
  line = line_with(concat(["rw,lowerdir=/caf", accent, `\054ro,upperdir=/u`]))
  expect read_line<Bytes>(line) == overlay and read_table<Bytes>(line) == [overlay]
  expect read_line<Texts>(line) fails ReadError {
    field: some("super_options"),
    problem: :not_utf8,
    ..,
  }
}

test "it's written as it is, with its comma escaped" {
  line = write_line(overlay)
  expect line == concat([
    "41 0 0:0 none none none - none none rw,lowerdir=/caf",
    [0xe9],
    `\054ro,upperdir=/u`,
  ])
  expect read_line<Bytes>(line) == overlay
}

test "only a whole SELinux label keeps its commas" {
  expect options_in(`rw,context="u:r:t:s0:c1,c2",x=\377`)
    == ["rw".bytes, `context="u:r:t:s0:c1,c2"`.bytes, concat(["x=", [0xff]])]
  expect options_in(`rw,context="a,nosuid,nodev`)
    == ["rw".bytes, `context="a`.bytes, "nosuid".bytes, "nodev".bytes]
}

test "a bare backslash before three octal digits is taken for an escape" {
  expect options_in(`rw,aname=drvfs;path=C:\2024;uid=0`)
    == ["rw".bytes, concat(["aname=drvfs;path=C:", [0x82], "4;uid=0"])]
}

data Mount { options: List<List<u8>>, super_options: List<List<u8>> }

test "odd lists are written so that they read back" {
  odd: List<(List<List<u8>>, Text)> = [
    ([], ""),
    ([[]], ","),
    (["-".bytes], `\055`),
    ([`a "b"`.bytes], `a\040\042b\042`),
  ]
  (options, column) = each(odd)
  mount = Mount { options, super_options: options }
  expect write_line(mount) == "0 0 0:0 none none {column} - none none {column}".bytes
  expect read_line<Mount>(write_line(mount)) == mount
}

test "any lists read back" (mount: Mount) { expect read_line<Mount>(write_line(mount)) == mount }

test "text is written as its bytes are" (texts: Texts) {
  super_options = texts.super_options.map(option => copy option.bytes)
  expect write_line(texts) == write_line(Bytes { mount_id: texts.mount_id, super_options })
}

type AtMostTwo = List<List<u8>> where it.size <= 2

data Short { super_options: AtMostTwo }

test "a `where` counts the real options" {
  expect read_line<Short>(line_with("rw,a,b")) fails ReadError {
    field: some("super_options"),
    problem: :breaks_rule("it.size <= 2"),
    ..,
  }

  expect read_line<Short>(line_with(`rw,a\054b`)).super_options == ["rw".bytes, "a,b".bytes]
}

// With so few pieces, a column often has an escaped comma in or beside a label or a policy.
table Piece     | text: Str {
  comma         | ","
  escaped_comma | `\054`
  backslash     | `\`
  its_escape    | `\134`
  digits        | "054"
  label         | `context="`
  policy        | "mpol=bind:0"
  quote         | `"`
  accent        | `\351`
  space         | " "
}

test "an escaped comma is as harmless as a letter, in a line and in its copy" (
  pieces: List<Piece>,
) {
  column = pieces.map(piece => piece.text).join("")
  expected = options_in(column.replace(`\054`, "Z")).map(option => option.replace("Z", ","))
  mount = read_line<Bytes>(line_with(column))
  expect mount.super_options == expected
  expect read_line<Bytes>(write_line(mount)).super_options == expected
}
