// Options that are read as a `List<List<u8>>`, and so needn't be UTF-8. What that type has in
// common with a `List<Text>` is in options.tests.

import mountinfo { ReadError, read_line, write_line }
import ./option_columns { Bytes, Texts, byte_options_in, front, line_with }

// The folder's name has a Latin-1 é.
const overlay: List<List<u8>> = [
  "rw".bytes,
  concat(["lowerdir=/caf", [0xe9], ",ro"]),
  "upperdir=/u".bytes,
]

fn overlay_column(accent: [u8]) -> List<u8> {
  concat(["rw,lowerdir=/caf", accent, `\054ro,upperdir=/u`])
}

test "an option that isn't UTF-8 is read as bytes, and refused as text" {
  column = overlay_column(each(concat([`\351`]), concat([[0xe9]])))
  expect byte_options_in(column) == overlay
  expect read_line<Texts>(line_with(column)) fails ReadError {
    field: some("super_options"),
    problem: :not_utf8,
    ..,
  }
}

test "it's written as it is, with its comma escaped" {
  mount = Bytes { ..read_line<Bytes>(front), super_options: overlay }
  expect write_line(mount) == line_with(overlay_column([0xe9]))
  expect read_line<Bytes>(write_line(mount)) == mount
}

test "only a whole SELinux label keeps its commas" {
  expect byte_options_in(`rw,context="u:r:t:s0:c1,c2",x=\377`)
    == ["rw".bytes, `context="u:r:t:s0:c1,c2"`.bytes, concat(["x=", [0xff]])]
  expect byte_options_in(`rw,context="a,nosuid,nodev`)
    == ["rw".bytes, `context="a`.bytes, "nosuid".bytes, "nodev".bytes]
}

test "a bare backslash before three octal digits is taken for an escape" {
  expect byte_options_in(`rw,aname=drvfs;path=C:\2024;uid=0`)
    == ["rw".bytes, concat(["aname=drvfs;path=C:", [0x82], "4;uid=0"])]
}

type AtMostTwo = List<List<u8>> where it.size <= 2

data Short { super_options: AtMostTwo }

test "a `where` counts the real options" {
  expect read_line<Short>(line_with("rw,a,b")) fails ReadError {
    field: some("super_options"),
    problem: :breaks_rule("it.size <= 2"),
    ..,
  }

  expect read_line<Short>(line_with(`rw,a\054b`)).super_options == ["rw".bytes, "a,b".bytes]
}

// With so few pieces, a column often has an escaped comma in or beside a label or a policy.
table Piece     | text: Str {
  comma         | ","
  escaped_comma | `\054`
  backslash     | `\`
  its_escape    | `\134`
  digits        | "054"
  label         | `context="`
  policy        | "mpol=bind:0"
  quote         | `"`
  accent        | `\351`
  space         | " "
}

test "an escaped comma is as harmless as a letter, in a line and in its copy" (
  pieces: List<Piece>,
) {
  column = pieces.map(piece => piece.text).join("")
  expected = byte_options_in(column.replace(`\054`, "Z")).map(option => option.replace("Z", ","))
  mount = read_line<Bytes>(line_with(column))
  expect mount.super_options == expected
  expect read_line<Bytes>(write_line(mount)).super_options == expected
}
