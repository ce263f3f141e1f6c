// A table that's captured through a terminal has CR LF line ends.

import mountinfo { ReadError, read_line, read_table, write_line, write_table }
import ./option_columns { Texts, front, options_in }

test "a carriage return at the end of a line isn't part of its last option" {
  end = each("\r\n", "\r")
  expect options_in("ro{end}") == ["ro"]
  expect options_in("rw,mpol=bind:0,2-3{end}") == ["rw", "mpol=bind:0,2-3"]
  expect options_in(`rw,context="u:r:t:s0:c1,c2"` + end) == ["rw", `context="u:r:t:s0:c1,c2"`]
  expect options_in(end).is_empty()
}

test "a second carriage return, or an escaped one, is data" {
  expect options_in(each("ro\r\r\n", "ro\r\r", "ro\\015\n", "ro\\015\r\n")) == ["ro\r"]
}

test "a table may mix the two kinds of line end" {
  mounts = read_table<Texts>("{front}a\r\n{front}b\n{front}c\r\n{front}d{each("", "\r")}")
  expect mounts.map(mount => mount.super_options.join(",")) == ["a", "b", "c", "d"]
}

test "an error's line has no line end" {
  (line, held) = each(("36 35\r\n", "36 35"), ("36 35\r", "36 35"), ("36 35\r\r\n", "36 35\r"))
  expect read_line<Texts>(line) fails ReadError(error) and error.line == held.bytes
  expect read_table<Texts>("{front}ro\r\n{line}") fails ReadError(error)
    and error.line_number == 2
    and error.line == held.bytes
}

test "a line that's only a line end is refused as a blank one is" {
  expect read_table<Texts>("{front}ro\r\n{each("\n", "\r\n", "\r")}") fails ReadError(error)
    and error == ReadError { line_number: 2, line: [], field: "mount_id", problem: :missing }
}

test "any other carriage return is data, and an option's is written as an escape" {
  mount = read_line<Texts>("36 35 0:40 / /s\r a\r - overlay o workdir=/w\r,b\\015")
  expect mount.mount_point == "/s\r" and mount.options == ["a\r"]
  expect mount.super_options == ["workdir=/w\r", "b\r"]
  expect write_line(mount) == "36 35 0:40 / /s\r a\\015 - overlay o workdir=/w\\015,b\\015".bytes
  expect read_line<Texts>(write_line(mount)) == mount
}

test "carriage returns read back wherever they are, and no option's is bare" {
  odd: List<List<Text>> = [
    [],
    ["\r"],
    ["a\r", ""],
    ["\r\r", "b\r"],
    ["mpol=\r:0,2"],
    ["mpol=a:0\r"],
  ]
  mount = Texts { ..read_line<Texts>(front), options: each(odd), super_options: each(odd) }
  expect not write_line(mount).has('\r')

  named = Texts { ..mount, root: "\r", mount_point: "/\r", fs_type: "\r", source: "\r" }
  expect read_table<Texts>(write_table([named, named])) == [named, named]
  expect read_line<Texts>(write_line(named)) == named
}

test "a carriage return alone doesn't begin a new line" {
  mounts = read_table<Texts>("1 2 0:3 / / rw - t s a\r4 5 0:6 / /n rw - t s b\n")
  expect mounts.size == 1 and mounts[0].super_options == ["a\r4 5 0:6 / /n rw - t s b"]
  expect write_line(mounts[0])
    == `1 2 0:3 / / rw - t s a\0154\0405\0400:6\040/\040/n\040rw\040-\040t\040s\040b`.bytes
}
