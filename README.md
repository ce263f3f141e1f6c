# mountinfo
Linux lists a process's mounts in `/proc/PID/mountinfo`, one on each line. This Stet package reads that
table into records of your own, which have just the columns that you need, and writes them back as lines.
It takes care of the escaped paths and the optional tags. It's for tools that audit containers or clean up
stale mounts, so it also says which mount holds a path, and how to unmount a folder.

Most of its rules are proved, such as that a record reads back as it was written. Some things, such as its
speed and what the kernel prints, are only tested. The last two sections say which is which.

## Read the mount table
Make a project, and add the package to it.

```sh
stet new mounts tool empty
cd mounts
stet add PATH/TO/THIS/FOLDER linux/mountinfo
```

Put this program in src/main.stet. It reads the whole table, and prints three columns of each mount.

```stet
import io
import linux/mountinfo
import system

data Mount { mount_id: Int, mount_point: List<u8>, fs_type: Text }

fn main() {
  mounts = mountinfo.read_table<Mount>(io.read("/proc/self/mountinfo"))
  for mount in mounts {
    path = system.decode_file_name(mount.mount_point)
    Console.line("{mount.mount_id} {mount.fs_type} {path}")
  }
}
```

The program needs permission to read that file, so replace the `limits` block in package.stet with this one.

```limits
limits src/main.stet
  may read /proc/self/mountinfo
  may run nothing
```

Now run it with `stet run`. Suppose that your table has these two lines.

```mountinfo
20 1 8:1 / / rw,relatime shared:1 - ext4 /dev/sda1 rw
36 20 8:17 / /mnt/my\040disk rw,noatime - vfat /dev/sdb1 rw
```

Then the program prints this.

```output
20 ext4 /
36 vfat "/mnt/my disk"
```

The package itself opens no files, so the table can come from anywhere. demo/main.stet is a longer program,
which lists shared and stale mounts.

## Fields
Your record needs a field only for each column that you want. Name each field after its column, in any
order. A wrong name or type stops your build.

| Column | Type | Written as, if you have no field for it |
|-|-|-|
| `mount_id`, `parent_id`, `major`, `minor` | `Int`, `u8` to `u64`, or `i8` to `i32` | `0` |
| `root`, `mount_point`, `fs_type`, `source` | `Text` or `List<u8>` | `none` |
| `options`, `super_options` | `List<Text>` or `List<List<u8>>` | `none` |
| `shared`, `master`, `propagate_from` | An optional integer, such as `Int?` | Left out |
| `unbindable` | `Bool` | Left out |

- An integer, a text or a list may have a `where`, and so may the record. A line that breaks one is refused.
- A path needn't be UTF-8, and a `Text` field refuses one that isn't. If others can make mounts, use
  `List<u8>`, so that one odd name can't stop you from reading the table.
- A path that's read may hold newlines or terminal escapes, so print other people's paths with
  `Console.line`, as the demo does.
- An option needn't be UTF-8 either, since it can hold a folder's name. `List<Text>` refuses one that
  isn't, and `List<List<u8>>` takes any bytes. Both are split, unescaped and written in the same way.
- Options can't be read as one value, where a comma inside an option would look like one between two.
  If you want one text to show, join the list.
- To give a field a name of its own, write `Mount is mountinfo.Record { target as :mount_point }`. If
  the record has private fields, its line also needs `may read, build`.

## Reading and writing
| Call | What it does |
|-|-|
| `read_table<R>(text)` | It reads every line into a List, and fails at the first that won't read. |
| `read_line<R>(line)` | It reads one line, with or without its line end. |
| `write_table(records)` | It returns a line for each record, each with a newline. |
| `write_line(record)` | It returns a line's bytes, with no newline, and can't fail. |

Reading takes text or bytes, and fails with a `ReadError`, which has the `line_number`, the `line`,
the `field` and the `problem`. This program reads one line and writes it again. Then it tries a line whose
id is outside the field's range.

```stet
import linux/mountinfo

type MountId = Int where 0 <= it <= 999_999

data Mount { mount_id: MountId, mount_point: Text, shared: Int?, fs_type: Text }

fn main() {
  mount = mountinfo.read_line<Mount>(`36 35 8:1 / /my\040disk rw shared:2 - ext4 /dev/sda1 rw`)
  Console.print(mount.mount_point)  // /my disk

  line = mountinfo.write_line(mount)
  Console.print(line.utf8_lossy())  // 36 0 0:0 none /my\040disk none shared:2 - ext4 none none

  _ = mountinfo.read_line<Mount>("1000000 35 8:1 / / rw - ext4 /dev/sda1 rw") catch error {
    Console.print("{error}")
    // line 1: mount_id is outside its range, 0 to 999999: 1000000 35 8:1 / / rw - ext4 /dev/sda1 rw
  }
}
```

## Line ends
One carriage return at the end of a line, before its newline if it has one, is part of the line's end. So
a table that's captured through a terminal reads as the original does. That goes for a single line, a table,
and the line that an error holds. Any other carriage return is data, and doesn't begin a new line. Writing
gives each one in an option as `\015`, in both columns.

## Memory policies
Commas separate options, but tmpfs also prints them between the nodes of a memory policy. It leaves them
bare, which means that it doesn't escape them. So `rw,mpol=bind:0,2-3,noswap` is read as three options,
`rw`, `mpol=bind:0,2-3` and `noswap`, and is written as it was. That goes for both columns of options, as
text or bytes, whatever the filesystem type.

**A node** is one or more of the digits 0 to 9, or two such runs joined by one `-`.

**Reading** splits a column before it undoes escapes. A part between commas starts a policy if it begins
with `mpol=`, and all that follows its first colon is one node. The policy takes in the parts after it for
as long as each is a node. A quoted SELinux label is one option, whatever is inside it.

**Writing** escapes each comma in an option, with one exception. If the option begins with `mpol=`, and all
that follows its first colon is nodes with single commas between them, those commas are bare. If the next
option is itself a node, its first digit is escaped, so that the policy won't take it in. So the two options
`mpol=bind:0` and `2-3` are written as `mpol=bind:0,\062-3`.

## Trees
Mounts cover one another, so the longest mount point that matches a path may be a buried mount's. Make
a tree of your records once, and ask that. This program unmounts all that it can in a folder. But if that
would put any mounts outside the folder at risk, it prints their mount points, unmounts nothing, and fails.

```stet
import exec { any_argument }
import io
import linux/mountinfo
import system

data Mount {
  mount_id: Int,
  parent_id: Int,
  root: List<u8>,
  mount_point: List<u8>,
  shared: Int?,
  master: Int?,
  propagate_from: Int?,
}

const folder = "/mnt/scratch"

fn main() -> u8 {
  tree = mountinfo.make_tree(mountinfo.read_table<Mount>(io.read("/proc/self/mountinfo")))

  at_risk = tree.at_risk(folder)
  for mount in at_risk { Console.line("at risk {system.decode_file_name(mount.mount_point)}") }
  if not at_risk.is_empty() { return 1 }

  // A step that fails has to end the cleanup, or a later one could hit the wrong mount.
  plan = tree.unmount_plan(folder)
  for mount in plan.steps {
    path = system.decode_file_name(mount.mount_point)
    _ = exec.output("umount --no-canonicalize -- {any_argument(path)}")
  }

  for mount in plan.left { Console.line("left {system.decode_file_name(mount.mount_point)}") }
  0
}
```

To build it, replace the `limits` block in package.stet with this one.

```limits
limits src/main.stet
  may read /proc/self/mountinfo
  may run umount --no-canonicalize -- *
```

| Call | What it does |
|-|-|
| `make_tree(records)` | It makes a `Tree` of a List. Your build stops unless the record has `mount_id`, `parent_id` and `mount_point`, under any names. |
| `tree.holder(path)` | It returns the record that holds the path, or none. |
| `tree.hidden()` | It returns the records that don't hold their own mount point, in list order. |
| `tree.unmount_plan(folder)` | It returns a `Plan`, with the `steps` in order, and the records that are `left` in list order. |
| `tree.at_risk(folder)` | It returns the records that the folder's plan puts at risk, each once, in list order. Your build stops unless the record also has `root`, `shared`, `master` and `propagate_from`, under any names. |

**Paths** are text or bytes. They're compared by whole names, byte for byte, and repeated or trailing
slashes don't count. Escapes aren't undone again. Asking about a path that doesn't begin with `/`, or
has `.` or `..` as a name, fails with a `PathError`.

**Tops** are the mounts whose parent isn't in the list, or is the mount itself.

**The holder** is found by walking down as the kernel does. Among the tops on the path or above it, the
walk takes the one whose mount point has the fewest names, and on a tie the later in the list. It does
the same among that one's children, and so on, and the last one taken is the holder. A mount on `/` is
never taken unless it's the only top.

**A plan** covers the mounts on the folder or below it. They take turns: siblings go in the order that
the walk prefers, and each comes just after its descendants. A mount is a step if it holds its own mount
point once the earlier steps are gone, and isn't on `/`. Otherwise it's left.

**A mount's place** is the names of its parent's root, followed by the names of its own mount point that
come after its parent's mount point. A top has no place. A root is split at slashes, with empty names
dropped, and is never refused.

**A mount is at risk** if it's outside the folder, it has the same place as some step, and that step's
parent has a `shared` number that its own parent has as `shared`, `master` or `propagate_from`. Numbers are
compared as numbers, whatever their types. Unmounting the step could then remove this mount too. So after
`mount --rbind /dev /mnt/scratch/dev`, the real `/dev/pts` may be at risk for `/mnt/scratch`. Running
`mount --make-rslave` on the bound copy can remove the risk.

**A list that isn't a tree** fails with a `TreeError`, which has the `line_number`, the `field` and the
`problem`. The table probably changed as you read it, so read it again. The whole list is checked for
each of these in turn, and the first record that has it is blamed.

| | Problem | Column | The record has |
|-|-|-|-|
| 1 | `:bad_path(…)` | `mount_point` | A mount point that's refused as a path |
| 2 | `:repeated_id` | `mount_id` | An id that an earlier record has |
| 3 | `:missing_parent` | `parent_id` | No parent, and a parent id that isn't the first top's |
| 4 | `:parent_cycle` | `parent_id` | Parents that never lead to a top |
| 5 | `:outside_parent` | `mount_point` | A mount point that's neither its parent's nor below it |

`holder` is a binary search, however high the mounts are stacked. `hidden`, `unmount_plan` and `at_risk`
go through the whole list on each call.

## Limits
- Writing makes a line from the record alone, so reading and then writing loses the other columns and
  any unknown tags.
- Every escape from `\000` to `\377` is undone. A filesystem that prints a bare backslash before three
  such digits, as 9p can, is misread: `path=C:\101` gives `path=C:A`.
- A table's last newline is optional, so a table that's cut off inside its last super options can't be
  noticed.
- A space that wasn't escaped shifts the columns, and the line may still read. The mount point
  `/mnt/scratch old` is then read as `/mnt/scratch`, with the option `old`. So never unescape a table before
  you read it.
- A policy's node list that was printed cut short isn't noticed. `mpol=bind:0,2,12-` gives the policy
  `mpol=bind:0,2` and the option `12-`, and a cut inside a number names a wrong node.
- A last super option that really ends in a bare carriage return loses it, since that's taken for part of
  the line's end. A folder's name can end in one.
- An error for a `where` on the whole record quotes the rule, and may name no field. To have a field
  named, put the rule on that field's type.
- A tree touches no file, so symbolic links aren't followed. Resolve a path before you ask about it.
- One table can't show all that an unmount reaches, so an empty answer from `at_risk` is no guarantee.
  These aren't foreseen:
  - Mounts in other namespaces.
  - What's shared through a top's parent, which isn't in the table.
  - Longer chains of masters, where a mount's parent gets an unmount only by way of another group.
  - A step that removes another mount inside the folder. That one's own step may then fail, or hit the
    mount beneath it.
- A tree only knows the list that it was made from. It misses later changes, and a missing line that
  leaves the rest a tree.
- In a chroot whose only top was mounted over `/` afterward, that mount is taken for the process's root.

## What's proved
Each rule is proved for some of the sample records in proved.stet, and not for every record that you could
declare. Between them, the samples have every column and every type that's listed under Fields.

**Writing**
- A record that's written reads back as the same record, whatever bytes it holds. So does a table of them.
- A written root, mount point, filesystem type or source has its spaces, tabs, newlines and backslashes
  as three-digit octal escapes, and stays in its own column of its own line.
- If you read a line and write it again, each column of options that your record holds reads back with
  the same options.

**Reading**
- A text that's read is its own column with the escapes undone, even ones that `write_line` wouldn't
  make, such as the kernel's `\043`.
- A number that's read is exactly the one in the line, so one that doesn't fit its field is refused.
- Options are split only at commas that aren't escaped. Every such comma splits them, unless it's inside
  a quoted SELinux label or between a memory policy's nodes.
- A policy takes in every node that follows it, up to the first part that isn't one, and nothing else.
- A `List<List<u8>>` with no `where` refuses no options. If a `List<Text>` can read them too, it gets the
  same ones.
- The four tags are read from all the words between the sixth and the first lone dash, and from no
  others. Two lines that both read, and differ only past that dash, have the same tags.
- On any text, `read_table` gives each line's record in order, just as `read_line` would, or else
  fails with the first bad line's error and number.
- A table with no carriage returns gives the same records, or the same error, when each newline becomes
  CR LF. Only one carriage return is taken as part of a line's end, and all the others are read as data.
- A line is refused only for a problem that it really has. The error has the line without its end, and names
  the field with that problem, or the first column that's missing. It names no field only for a newline
  inside the line, or for the record's own `where`.

**Trees**
- A list is refused as a tree if it has one of the five problems, and only then. The error has the problem,
  line and field that the table above gives. Ids are compared as numbers, whatever their types.
- A tree refuses a path only as described above. Holders, hidden records, plans and the records at risk
  are exactly those that the rules above give, in their order. Tags are compared as numbers too.
- No mount inside the folder is ever at risk, and none at all is if no mount is `shared`.
- At each step of a plan, the walk to its mount point ends at that very mount, which has no children left
  and is inside the folder. This assumes that each step removes only its own mount, and that nothing else
  changes the table. **With shared mounts a step can remove others too, even outside the folder,** so ask
  `at_risk` first.

**Every call**
- No text, record, list or path can make a call panic or loop forever, short of running out of memory.
  But your own `where` rules run on every read, and if one of them panics, that isn't caught.

To have the round trip proved for your own record, state it in your program:

```stet
pub proof fn reads_back(mount: Mount) {
  claim mountinfo.read_line<Mount>(mountinfo.write_line(mount)) == mount
}
```

## What's only tested
- The words that an error prints are only tested. So are the text of a broken rule, and the field that's
  named when a record's own `where` limits just one.
- An SELinux label is kept as one option, and not split at its commas.
- A policy's nodes are written with bare commas, and other commas as escapes. The tests compare that with
  a slow model.
- An option's carriage return is spelled `\015`. That it reads back is proved.
- The kernel prints its lines and policies as this package expects. The tests use samples, and a printer
  that imitates the kernel's.
- A column that the record lacks is written as the table under Fields says.
- A long policy is read and written quickly. The tests use a million nodes.
- A tree answers quickly. The tests use 100,000 mounts, stacked and side by side, and paths and roots of a
  million names.
- The cleanup removes no mount outside its folder. The tests use a fake kernel that propagates unmounts to
  peers and slaves, with one namespace and no longer chains of masters.
- A record that can't work stops the build, and the examples on this page work as shown. The scripts in
  test/ try those in a new project, the cleanup with a stand-in for `umount`.

That the walk and the fake's propagation are the kernel's own is neither proved nor tested, since the tests
make no real mounts.

To check all of this yourself, run `stet prove --thorough` and then `stet test --thorough --scripts`.
