import mountinfo { PathError, make_tree, read_table }
import ./sample_tables { Renamed, buried_root, chroot, host, ids_of, table_of, tree_of }

fn holder(rows: [Str], path: Str) -> Int? { tree_of(rows).holder(path)?.mount_id }
fn hidden(rows: [Str]) -> List<Int> { ids_of(tree_of(rows).hidden()) }

test "a path is held by the mount that the walk ends at" {
  expect holder(host, "/dev/shm/x") == 35
  expect holder(host, "/mnt/my disk/old/f") == 41
  expect holder(host, "//mnt/my disk//new/") == 42
  expect holder(host, "/mnt/my disk2") == 43
  expect holder(host, each("/", "/mnt/my", `/mnt/my\040disk`)) == 32
  expect hidden(host) == [30, 40]
}

test "a path that's relative or has a dot name is refused" {
  expect holder(host, each("", "dev")) fails PathError { problem: :not_absolute, .. }
  expect holder(host, "/dev/../proc") fails PathError { problem: :dot_name, .. }
  expect holder([], "a\nb") fails PathError(error)
    and error.path == "a\nb".bytes
    and "{error}" == "the path doesn't begin with /: a\u{fffd}b"
}

test "a mount on / is only taken if it's the only top" {
  expect holder(buried_root, "/") == 32 and holder(buried_root, "/proc") == 26
  expect hidden(buried_root) == [30, 40, 50, 51]

  expect holder(["1 1 /"], "/etc") == 1

  rows: [Str] = ["7 5 /proc", "9 5 /", "10 9 /a"]
  expect holder(rows, "/proc") == 7 and holder(rows, "/a") is none and hidden(rows) == [9, 10]
}

test "a path may have no holder" {
  expect holder(chroot, "/etc") is none and holder(chroot, "/dev") == 9 and hidden(chroot) == [8]
  expect holder([], "/etc") is none and hidden([]).is_empty()
}

test "a mount point's escapes are undone just once" {
  rows: [Str] = ["1 0 /", `2 1 /a\134040b`]
  expect holder(rows, `/a\040b`) == 2 and holder(rows, "/a b") == 1
}

test "a path may be any bytes, and the answer is the whole record" {
  tree = make_tree(read_table<Renamed>(table_of(["1 0 /", `2 1 /caf\351`])))
  target = concat(["/caf", [0xe9]])
  expect tree.holder(concat([target, "/x"])) == Renamed { id: 2, up: 1, target, fs_type: "tmpfs" }
  expect tree.holder("/caf\u{e9}/x")?.id == 1
}

type Id = distinct u32
type Parent = i16 where it >= 0
type Point = distinct Text
data Wrapped { mount_point: Point, parent_id: Parent, mount_id: Box<Id> }

test "the three fields may have any types that reading allows" {
  mounts = read_table<Wrapped>(table_of(["1 0 /", `2 1 /a\040b`]))
  expect make_tree(mounts).holder("/a b/c") == mounts[1]
}
