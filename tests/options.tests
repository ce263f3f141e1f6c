import mountinfo { ReadError, Record, read_line, write_line }
import ./option_columns { Bytes, Texts, as_bytes, column_of, options_in }

expect options_in("rw,size=4k") == ["rw", "size=4k"]
expect options_in("").is_empty()

expect options_in(`rw,\377`) fails ReadError {
  field: some("super_options"),
  problem: :not_utf8,
  ..,
}

test "an escaped comma doesn't begin an option" {
  expect options_in(`rw,lowerdir=/my\040layer\054ro`) == ["rw", "lowerdir=/my layer,ro"]
}

test "an SELinux label keeps its commas" {
  name = each("context", "fscontext", "defcontext", "rootcontext")
  label = "{name}=\"system_u:object_r:container_file_t:s0{each("", ":c1,c2,c3")}\""
  expect options_in("rw,{label},size=4k") == ["rw", label, "size=4k"]
}

test "any other quote doesn't hide the options after it" {
  expect options_in(`lowerdir="/a,upperdir=/b",ro`) == [`lowerdir="/a`, `upperdir=/b"`, "ro"]
}

test "a label that isn't closed doesn't hide the options after it" {
  broken = each(`context="`, `context="a`, `context="a"b`)
  expect options_in("rw,{broken},nosuid,nodev") == ["rw", broken, "nosuid", "nodev"]
}

// In each of these, the first quote has more after it, so it can't close an earlier label.
table Sample  | options: [Str] {
  plain       | ["nosuid"]
  label       | [`context="u:r:t:s0:c1,c2"`]
  short_label | [`fscontext="u:r:t:s0"`]
  last_comma  | [`rootcontext="a,,"`]
  unclosed    | [`context="a`, "b"]
  overrun     | [`defcontext="a`, `b"c`]
  two_quotes  | [`context="a"b`, `c"`]
  other_name  | [`mycontext="a`, `b"`]
}

test "whole labels stay whole among broken ones" (samples: List<Sample>) {
  expected = samples.flat_map(sample => sample.options.map(option => "{option}"))
  expect options_in(expected.join(",")) == expected
}

test "one comma at the end of a column begins no option" {
  cases: List<(Text, List<Text>, Text)> = [
    (
      `context="a,b",mpol=bind:0,2,`,
      [`context="a,b"`, "mpol=bind:0,2"],
      `context=\042a\054b\042,mpol=bind:0,2`,
    ),
    ("a,", ["a"], "a"),
    ("a,,", ["a", ""], "a,,"),
  ]
  (column, options, copied) = each(cases)
  expect options_in(column) == options and column_of(options) == copied
}

// Unlike Texts and Bytes, this leaves out the other columns.
data Lists<Item> { options: List<Item>, super_options: List<Item> }

test "the rest of the line, and the record's other fields, make no difference" {
  start = each(
    "1 2 0:3 / / rw - a b ",
    "36 35 0:40 / /s rw - tmpfs tmpfs ",
    "41 1 0:50 / /m rw - overlay overlay ",
    "41 0 0:0 none none none - none none ",
    "0 0 0:0 none none none - none none ",
  )
  column = `rw,lowerdir=/a\054ro,mpol=bind:0,2`
  line = start + column
  expect read_line<Lists<Text>>(line).super_options == options_in(column)
  expect read_line<Lists<List<u8>>>(line).super_options == as_bytes(options_in(column))
  expect write_line(read_line<Texts>(line)) == line.bytes
  expect write_line(read_line<Bytes>(line)) == line.bytes
}

fn reads_back<R: Record + Equal>(mount: R) -> Bool { read_line<R>(write_line(mount)) == mount }

fn bytes_of(texts: Lists<Text>) -> Lists<List<u8>> {
  Lists { options: as_bytes(texts.options), super_options: as_bytes(texts.super_options) }
}

// Text has to be written as its bytes are, and both have to read back.
fn written(options: [Text], super_options: [Text]) -> Text {
  texts = Lists<Text> { options, super_options }
  bytes = bytes_of(texts)
  expect write_line(texts) == write_line(bytes) and reads_back(texts) and reads_back(bytes)
  write_line(texts).utf8_lossy()
}

test "options are joined by commas" {
  expect written(["ro", "nodev"], ["a=b,c"]) == `0 0 0:0 none none ro,nodev - none none a=b\054c`
}

test "odd lists are written so that they read back" {
  odd: List<(List<Text>, Text)> = [
    ([], ""),
    ([""], ","),
    (["", ""], ",,"),
    (["a", ""], "a,,"),
    (["-"], `\055`),
    ([","], `\054`),
    ([`a "b"`], `a\040\042b\042`),
    ([`context="a`, `b"`], `context=\042a,b\042`),
  ]
  (options, column) = each(odd)
  (super_options, super_column) = each(odd)
  expect written(options, super_options) == "0 0 0:0 none none {column} - none none {super_column}"
}

test "text is written as its bytes are" (texts: Lists<Text>) {
  expect write_line(texts) == write_line(bytes_of(texts))
}

test "any lists read back" (texts: Lists<Text>, bytes: Lists<List<u8>>) {
  expect reads_back(texts) and reads_back(bytes)
}
