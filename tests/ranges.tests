import mountinfo { Range, ReadError, Record, read_line, write_line }

type Id = Int where 0 < it < 1000
type Group = Id where it >= 10
type Major = u16 where it <= 4095
type Minor = u64 where it < 0xffff_ffff_ffff_ffff, it != 13
type Absolute = Text where it.starts_with("/"), "must be absolute"
type Parent = distinct u8

data Mount {
  mount_id: Id,
  parent_id: Parent,
  major: Major,
  minor: Minor,
  mount_point: Absolute,
  shared: Group?,
}

test "both ends of a declared range are accepted" {
  low = read_line<Mount>("1 0 0:0 / / rw shared:10 - a b c")
  expect (low.mount_id, low.parent_id, low.major, low.minor) == (1, Parent(0), 0, 0)
    and low.shared == 10

  high = read_line<Mount>("999 255 4095:18446744073709551614 / / rw shared:999 - a b c")
  expect (high.mount_id, high.parent_id, high.major) == (999, Parent(255), 4095)
  expect high.minor == 0xffff_ffff_ffff_fffe and high.shared == 999
}

test "a number outside it is refused, with the range that was declared" {
  (start, message) = each(
    ("0 1 1:1 / / rw", "mount_id is outside its range, 1 to 999"),
    ("1000 1 1:1 / / rw", "mount_id is outside its range, 1 to 999"),
    ("18446744073709551617 1 1:1 / / rw", "mount_id is outside its range, 1 to 999"),
    ("1 256 1:1 / / rw", "parent_id is outside its range, 0 to 255"),
    ("1 1 4096:1 / / rw", "major is outside its range, 0 to 4095"),
    ("1 1 65537:1 / / rw", "major is outside its range, 0 to 4095"),
    ("1 1 1:-1 / / rw", "minor is outside its range, 0 to 18446744073709551614"),
    ("1 1 1:1 / / rw shared:9", "shared is outside its range, 10 to 999"),
    ("1 1 1:1 / / rw shared:1000", "shared is outside its range, 10 to 999"),
    ("x 1 1:1 / / rw", "mount_id isn't a number"),
    ("1 1 1:13 / / rw", "minor breaks the rule `it != 13`"),
    ("1 1 1:1 / mnt rw", "mount_point breaks the rule `must be absolute`"),
  )
  line = "{start} - a b c"
  expect read_line<Mount>(line) fails ReadError(error) and "{error}" == "line 1: {message}: {line}"
}

type Wide = u8 where -5 <= it <= 1000
type Huge = u64 where it > 0xffff_ffff_ffff_fff0
type Worded = Int where it <= 9, "must be one digit"

data Odd { mount_id: Wide, parent_id: Huge, device: Worded, number: Int } where number <= 99
Odd is Record { device as :major, number as :minor }

test "a refusal gives the range that really applies, or the rule's own words" {
  huge = u64.max_value()
  (start, message) = each(
    ("256 {huge} 1:1", "mount_id is outside its range, 0 to 255"),
    ("1 1 1:1", "parent_id is outside its range, 18446744073709551601 to {huge}"),
    ("1 {huge} 10:1", "device breaks the rule `must be one digit`"),
    ("1 {huge} 1:100", "number breaks the rule `number <= 99`"),
  )
  line = "{start} / / rw - a b c"
  expect read_line<Odd>(line) fails ReadError(error) and "{error}" == "line 1: {message}: {line}"
}

test "any number is either read exactly or refused" (number: i128) {
  line = "1 1 {number}:1 / / rw - a b c"
  if 0 <= number <= 4095 {
    expect read_line<Mount>(line).major == number
  } else {
    expect read_line<Mount>(line) fails ReadError(error)
      and error.field == "major"
      and error.problem == :out_of_range(Range { low: 0, high: 4095 })
  }
}

data Signed { mount_id: u8, parent_id: i8, major: Int, shared: Int? }

test "a number may have a sign or leading zeros, and is written in its plainest form" {
  line = "-0 -0128 +007:3 / / rw shared:-02 - t s rw"
  signed = read_line<Signed>(line)
  expect signed == Signed { mount_id: 0, parent_id: -128, major: 7, shared: -2 }
  expect write_line(signed) == "0 -128 7:0 none none none shared:-2 - none none none".bytes
  expect read_line<Signed>(line.replace("-0128", "-129")) fails ReadError(error)
    and error.field == "parent_id"
    and error.problem == :out_of_range(Range { low: -128, high: 127 })
}
