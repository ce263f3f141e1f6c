import mountinfo { ReadError, read_line, write_line }

data Mount { options: List<Text>, super_options: List<Text> }

fn options_in(column: Str) -> List<Text> {
  read_line<Mount>("1 2 0:3 / / rw - a b {column}").super_options
}

expect options_in("rw,size=4k") == ["rw", "size=4k"]
expect options_in("").is_empty()

expect options_in(`rw,\377`) fails ReadError {
  field: some("super_options"),
  problem: :not_utf8,
  ..,
}

test "an escaped comma doesn't begin an option" {
  expect options_in(`rw,lowerdir=/my\040layer\054ro`) == ["rw", "lowerdir=/my layer,ro"]
}

test "an SELinux label keeps its commas" {
  name = each("context", "fscontext", "defcontext", "rootcontext")
  label = "{name}=\"system_u:object_r:container_file_t:s0{each("", ":c1,c2,c3")}\""
  expect options_in("rw,{label},size=4k") == ["rw", label, "size=4k"]
}

test "any other quote doesn't hide the options after it" {
  expect options_in(`lowerdir="/a,upperdir=/b",ro`) == [`lowerdir="/a`, `upperdir=/b"`, "ro"]
}

test "a label that isn't closed doesn't hide the options after it" {
  broken = each(`context="`, `context="a`, `context="a"b`)
  expect options_in("rw,{broken},nosuid,nodev") == ["rw", broken, "nosuid", "nodev"]
}

// In each of these, the first quote has more after it, so it can't close an earlier label.
table Sample  | options: [Str] {
  plain       | ["nosuid"]
  label       | [`context="u:r:t:s0:c1,c2"`]
  short_label | [`fscontext="u:r:t:s0"`]
  last_comma  | [`rootcontext="a,,"`]
  unclosed    | [`context="a`, "b"]
  overrun     | [`defcontext="a`, `b"c`]
  two_quotes  | [`context="a"b`, `c"`]
  other_name  | [`mycontext="a`, `b"`]
}

test "whole labels stay whole among broken ones" (samples: List<Sample>) {
  expected = samples.flat_map(sample => sample.options.map(option => "{option}"))
  expect options_in(expected.join(",")) == expected
}

test "options are joined by commas" {
  expect write_line(Mount { options: ["ro", "nodev"], super_options: ["a=b,c"] })
    == `0 0 0:0 none none ro,nodev - none none a=b\054c`.bytes
}

test "odd lists read back" {
  odd: List<List<Text>> = [[], [""], ["", ""], ["a", ""], ["-"], [","], [`context="a`, `b"`]]
  mount = Mount { options: each(odd), super_options: each(odd) }
  expect read_line<Mount>(write_line(mount)) == mount
}

test "any lists read back" (mount: Mount) { expect read_line<Mount>(write_line(mount)) == mount }
