import mountinfo { ReadError, read_table, write_table }

data Mount { mount_id: u8, mount_point: Text, shared: Int? }

const two_lines =
  "1 0 8:1 / / rw shared:1 - ext4 /dev/sda1 rw\n2 1 0:5 / /a\\012b\r rw - tmpfs tmpfs rw"

test "a table is read with or without its last newline" {
  expect read_table<Mount>(two_lines + each("", "\n")) == [
    Mount { mount_id: 1, mount_point: "/", shared: 1 },
    Mount { mount_id: 2, mount_point: "/a\nb\r", shared: none },
  ]
}

expect read_table<Mount>("").is_empty()
expect write_table<Mount>([]).is_empty()

test "the first line that won't read is reported" {
  (line, field) =
    each(("256 1 0:5 / / rw - a b c", "mount_id"), ("", "mount_id"), ("3 1 0:", "root"))
  expect read_table<Mount>("{two_lines}\n{line}\nnonsense\n") fails ReadError(error)
    and error.line_number == 3
    and error.line == line.bytes
    and error.field == field
}

test "any table reads back, with a line for each record" (mounts: List<Mount>) {
  text = write_table(mounts)
  expect text.count(byte => byte == '\n') == mounts.size
  expect read_table<Mount>(text) == mounts
}
