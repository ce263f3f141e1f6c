# mountinfo
Reads and writes the lines of Linux's `/proc/PID/mountinfo`, as a record of your own that has just
the columns you need. Add it with `stet add PATH/TO/THIS/FOLDER linux/mountinfo`.

```stet
import linux/mountinfo

type MountId = Int where 0 <= it <= 999_999

data Mount { mount_id: MountId, mount_point: Text, shared: Int?, fs_type: Text }

fn main() {
  mount = mountinfo.read_line<Mount>(`36 35 8:1 / /my\040disk rw shared:2 - ext4 /dev/sda1 rw`)
  Console.print(mount.mount_point)  // /my disk

  line = mountinfo.write_line(mount)
  Console.print(line.utf8_lossy())  // 36 0 0:0 none /my\040disk none shared:2 - ext4 none none

  _ = mountinfo.read_line<Mount>("1000000 35 8:1 / / rw - ext4 /dev/sda1 rw") catch error {
    Console.print("{error}")
    // line 1: mount_id is outside its range, 0 to 999999: 1000000 35 8:1 / / rw - ext4 /dev/sda1 rw
  }
}
```

| Call | What it does |
|-|-|
| `read_line<R>(line)` | Reads one line, with or without its newline. |
| `read_table<R>(text)` | Reads every line into a List, and fails at the first that won't read. |
| `write_line(record)` | Returns a line's bytes, with no newline. It can't fail. |
| `write_table(records)` | Returns a line for each record, each with a newline. |

Reading takes text or bytes, and fails with a `ReadError`, which has the `line_number`, the `line`,
the `field` and the `problem`. The package opens no files. demo/main.stet is a program that reads the
real table and lists shared and stale mounts.

## Fields
Name each field after its column, in any order. A wrong name or type stops your build.

| Column | Type | Written as, if you have no field for it |
|-|-|-|
| `mount_id`, `parent_id`, `major`, `minor` | `Int`, `u8` to `u64`, or `i8` to `i32` | `0` |
| `root`, `mount_point`, `fs_type`, `source` | `Text` or `List<u8>` | `none` |
| `options`, `super_options` | `List<Text>` or `List<List<u8>>` | `none` |
| `shared`, `master`, `propagate_from` | An optional integer, such as `Int?` | Left out |
| `unbindable` | `Bool` | Left out |

- An integer, a text or a list may have a `where`, and so may the record. A line that breaks one is refused.
- A path needn't be UTF-8, and a `Text` field refuses one that isn't. If others can make mounts, use
  `List<u8>`, so that one odd name can't stop you from reading the table.
- A path that's read may hold newlines or terminal escapes, so print other people's paths with
  `Console.line`, as the demo does.
- An option needn't be UTF-8 either, since it can hold a folder's name. `List<Text>` refuses one that
  isn't, and `List<List<u8>>` takes any bytes. Both are split, unescaped and written in the same way.
- Options can't be read as one value, where a comma inside an option would look like one between two.
  If you want one text to show, join the list.
- To give a field a name of its own, write `Mount is mountinfo.Record { target as :mount_point }`. If
  the record has private fields, its line also needs `may read, build`.

## Limits
- Writing makes a line from the record alone, so reading and then writing loses the other columns and
  any unknown tags.
- Every escape from `\000` to `\377` is undone. A filesystem that prints a bare backslash before three
  such digits, as 9p can, is misread: `path=C:\101` gives `path=C:A`.
- A table's last newline is optional, so a table that's cut off inside its last super options can't be
  noticed.
- An error for a `where` on the whole record quotes the rule, and may name no field. To have a field
  named, put the rule on that field's type.

## What's proved
- A record that's written reads back as the same record, and so does a table of them.
- Any bytes that are escaped read back. A written root, mount point, filesystem type or source has
  its spaces, tabs, newlines and backslashes as three-digit octal escapes, and stays in its own column
  of its own line.
- A text that's read is its own column with the escapes undone, even ones that `write_line` wouldn't
  make, such as the kernel's `\043`.
- A list of options, of either type, is split at each comma that isn't escaped, and nowhere else. Only
  a comma between the quotes of an SELinux label can be passed over.
- A plain `List<List<u8>>` refuses no options. Where a `List<Text>` reads them too, both hold the same.
- A line that's read and then written has just the options that it had, in each column of options that
  the record holds.
- The tags that are read are exactly those between the sixth word and the first lone dash. Two lines
  that both read, and differ only past that dash, have the same tags.
- A number that's read is exactly the one in the line, so one that doesn't fit its field is refused.
- On any text, `read_table` gives each line's record in order, just as `read_line` would, or else
  fails with the first bad line's error and number.
- An error has its line, and names a field that really has that problem, so a good line is never
  refused. A column that it calls missing is the first that the line lacks. It names no field only
  for a newline inside the line, or for the record's own `where`.
- No text or record can make a call panic or loop forever, short of running out of memory.

These proofs stop at the records in proved.stet, since generic code is proved for the records that
it's given. Those have every column and every type in the table above between them, and each rule is
proved for one or two of them. To have the round trip proved for your own record, state it in your
program:

```stet
pub proof fn reads_back(mount: Mount) {
  claim mountinfo.read_line<Mount>(mountinfo.write_line(mount)) == mount
}
```

A `where` is checked at run time, on every read, and one of yours that panics isn't caught.

These are only tested:
- The words that an error prints, the text of a broken rule, and the field that's named when a
  record's own `where` limits just one.
- That an SELinux label is kept as one option, and not split at its commas.
- That the kernel's lines have the layout that the proofs call good. The tests use samples, and a
  printer that imitates the kernel's.
- What's written for a column that the record lacks.
- Which records stop a build, and the examples on this page. The scripts in test/ try those in a new
  project.
