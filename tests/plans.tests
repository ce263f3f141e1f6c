import mountinfo { PathError }
import ./sample_tables { buried_root, chroot, host, ids_of, tree_of }

fn has_plan(rows: [Str], folder: Str, steps: [Int], left: [Int]) -> Bool {
  plan = tree_of(rows).unmount_plan(folder)
  ids_of(plan.steps) == steps and ids_of(plan.left) == left
}

test "a mount goes after those that cover it, and after its descendants" {
  expect has_plan(host, each("/mnt", "//mnt/"), steps: [43, 42, 41, 40], left: [])
  expect has_plan(host, "/mnt/my disk", steps: [42, 41, 40], left: [])
  expect has_plan(host, "/", steps: [35, 30, 28, 26, 43, 42, 41, 40], left: [32])
  expect has_plan(chroot, "/", steps: [9, 8, 7], left: [])
}

test "a folder with no mounts has an empty plan" {
  expect has_plan(host, "/srv", steps: [], left: []) and has_plan([], "/", steps: [], left: [])
}

test "a mount is left if one outside the folder covers it" {
  expect has_plan(host, "/mnt/my disk/old", steps: [], left: [40])
}

test "a mount on / is left, and so is all that's inside one which the walk never takes" {
  expect has_plan(buried_root, "/proc", steps: [26], left: [51])

  // 9 has its turn before 7 is gone, so it's never the only top.
  expect has_plan(["7 5 /proc", "9 5 /", "10 9 /a"], "/", steps: [7], left: [9, 10])
}

test "a folder that's relative or has a dot name is refused" {
  tree = tree_of(host)
  expect tree.unmount_plan(each("", "dev")) fails PathError { problem: :not_absolute, .. }
  expect tree.unmount_plan("/dev/../proc") fails PathError { problem: :dot_name, .. }
}
