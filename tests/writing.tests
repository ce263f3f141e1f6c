import mountinfo { ReadError, Record, read_line, write_line }

type Id = Int where 1 <= it <= 999

data Mount {
  mount_id: Id,
  parent_id: Int,
  major: u16,
  minor: u64,
  root: List<u8>,
  mount_point: Text,
  options: List<Text>,
  shared: Id?,
  master: i8?,
  propagate_from: u32?,
  unbindable: Bool,
  fs_type: Text,
  source: Text,
  super_options: List<List<u8>>,
}

data Few { source: Text, master: Int?, mount_point: Text }

fn written<R: Record>(mount: R) -> Text { write_line(mount).utf8_lossy() }

test "a line from the kernel is written as it was" {
  line = each(
    "36 35 98:0 /mnt1 /mnt2 rw,noatime master:1 - ext3 /dev/root rw,errors=continue",
    "7 1 0:4 net:[4026531992] /run/netns/a rw shared:5 master:3 propagate_from:2 - nsfs nsfs rw",
    `8 1 0:5 /gone//deleted /café\040\011\012\134 ro unbindable - tmpfs  rw,size=4k`,
  )
  expect written(read_line<Mount>(line)) == line
}

test "columns that the record lacks are filled in" {
  expect written(Few { source: "/dev/sda", master: 4, mount_point: "/a b" })
    == `0 0 0:0 none /a\040b none master:4 - none /dev/sda none`
}

test "a value can't forge a tag, a dash or a line" {
  text = each("-", "", "master:9", "x master:9 - a b c", "x\n1 2 0:3 / / rw - a b c", `\040`, "\r")
  few = Few { source: text, master: none, mount_point: text }
  line = written(few)
  expect line.split(' ').count() == 10 and line.split(' ').list().count(word => word == "-") == 1
  expect not line.has('\n') and read_line<Few>(line) == few
}

test "any record reads back" (mount: Mount, few: Few) {
  expect read_line<Mount>(write_line(mount)) == mount
  expect read_line<Few>(write_line(few)) == few
}

data Tags { shared: Int?, master: Int?, propagate_from: Int?, unbindable: Bool }

test "tags are written in the kernel's order, and an unknown one is lost" {
  line = "1 2 0:3 / / rw unbindable propagate_from:3 future:9 master:2 shared:1 - t s rw"
  expect written(read_line<Tags>(line))
    == "0 0 0:0 none none none shared:1 master:2 propagate_from:3 unbindable - none none none"
}

test "a tag's number is all that follows its first colon" {
  expect read_line<Tags>("1 2 0:3 / / rw shared:1:2 - t s rw") fails ReadError(error)
    and error.field == "shared"
    and error.problem == :not_a_number
}
