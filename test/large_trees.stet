// Asks every question of trees with as many mounts as Linux allows by default, and of one with
// huge paths. Work that grew with the square of either would take minutes.

import mountinfo

data Mount { mount_id: Int, parent_id: Int, mount_point: Text }

const default_mount_max = 100_000

// Mount 1 is on `/`, and the others are made by `mount_for`.
fn tree_of(mount_for: fn(Int) -> Mount) -> mountinfo.Tree<Mount> {
  root = Mount { mount_id: 1, parent_id: 0, mount_point: "/" }
  mounts = List.filled_by(default_mount_max, at => if at == 0 { root } else { mount_for(at + 1) })
  mountinfo.make_tree(mountinfo.read_table<Mount>(mountinfo.write_table(mounts)))
}

fn ids_of(mounts: [Mount]) -> List<Int> { mounts.map(mount => mount.mount_id) }
fn ids_up_to(last: Size) -> List<Int> { List.filled_by(last - 1, at => at + 2) }

fn goes_from_last_to_second(tree: mountinfo.Tree<Mount>) -> Bool {
  plan = tree.unmount_plan("/m")
  ids_of(plan.steps) == ids_up_to(default_mount_max).reversed() and plan.left.is_empty()
}

fn stacked() -> Bool {
  tree = tree_of(id => Mount { mount_id: id, parent_id: id - 1, mount_point: "/m" })
  ids_up_to(default_mount_max).all(_ => tree.holder("/m/x")?.mount_id == default_mount_max)
    and ids_of(tree.hidden()) == ids_up_to(default_mount_max - 1)
    and goes_from_last_to_second(tree)
}

fn side_by_side() -> Bool {
  tree = tree_of(id => Mount { mount_id: id, parent_id: 1, mount_point: "/m/{id}" })
  ids_up_to(default_mount_max).all(id => tree.holder("/m/{id}/x")?.mount_id == id)
    and tree.hidden().is_empty()
    and goes_from_last_to_second(tree)
}

fn deep_and_apart() -> Bool {
  names = "/a".repeat(100)
  tree = tree_of(id => Mount { mount_id: id, parent_id: 1, mount_point: "/m/{id}{names}" })
  tree.hidden().is_empty() and goes_from_last_to_second(tree)
}

fn siblings_on_one_point() -> Bool {
  tree = tree_of(id => Mount { mount_id: id, parent_id: 1, mount_point: "/m" })
  ids_of(tree.hidden()) == ids_up_to(default_mount_max - 1) and goes_from_last_to_second(tree)
}

fn one_long_cycle() -> Bool {
  _ = tree_of(id => {
    Mount {
      mount_id: id,
      parent_id: if id == 2 { default_mount_max } else { id - 1 },
      mount_point: "/m",
    }
  }) catch mountinfo.TreeError(error) {
    return error.line_number == 2 and error.problem == :parent_cycle
  }

  false
}

fn huge_paths() -> Bool {
  deep = "/a".repeat(1_000_000)
  tree = mountinfo.make_tree([
    Mount { mount_id: 1, parent_id: 0, mount_point: deep },
    Mount { mount_id: 2, parent_id: 1, mount_point: deep + deep },
  ])
  tree.holder("{deep}/a")?.mount_id == 1
    and tree.hidden().is_empty()
    and ids_of(tree.unmount_plan(deep).steps) == [2, 1]
}

data Shared {
  mount_id: Int,
  parent_id: Int,
  root: Text = "/",
  mount_point: Text,
  shared: Int? = 2,
  master: Int? = none,
  propagate_from: Int? = none,
}

const top = Shared { mount_id: 1, parent_id: 0, mount_point: "/", shared: none }

// Returns the new mount's id.
fn add(edit mounts: List<Shared>, parent_id: Int, mount_point: Str, root: Str = "/") -> Int {
  mounts.push(Shared { mount_id: mounts.size + 1, parent_id, root, mount_point })
  mounts.size
}

fn at_risk_for_a(mounts: [Shared]) -> List<Text> {
  tree = mountinfo.make_tree(mountinfo.read_table<Shared>(mountinfo.write_table(mounts)))
  tree.at_risk("/a").map(mount => mount.mount_point)
}

fn many_peers() -> Bool {
  var mounts: List<Shared> = [top]
  for folder in ["/a", "/b"] {
    for number in 1..=25_000 {
      parent_id = add(edit mounts, 1, "{folder}/{number}")
      _ = add(edit mounts, parent_id, "{folder}/{number}/x")
    }
  }

  at_risk_for_a(mounts) == List.filled_by(25_000, at => "/b/{at + 1}/x")
}

fn two_shared_stacks() -> Bool {
  var mounts: List<Shared> = [top]
  for folder in ["/a", "/b"] {
    var below = 1
    for _ in 0..50_000 { below = add(edit mounts, below, folder) }
  }

  at_risk_for_a(mounts) == List.filled(49_999, "/b")
}

// Each child's place has a million names, though its line is short. The two parents' roots differ,
// and only the children's own mount points make up for that.
fn huge_roots() -> Bool {
  deep = "/r".repeat(1_000_000)
  var mounts: List<Shared> = [top]
  inside = add(edit mounts, 1, "/a", root: deep)
  outside = add(edit mounts, 1, "/b", root: "{deep}/x")
  for number in 1..=50_000 {
    _ = add(edit mounts, inside, "/a/x/{number * 2}")
    _ = add(edit mounts, outside, "/b/{number}")
  }

  at_risk_for_a(mounts) == List.filled_by(25_000, at => "/b/{(at + 1) * 2}")
}

fn passes<E>(name: Str, check: fn() -> Bool fails E) -> Bool {
  start = Clock.monotonic()
  is_right = check()
  taken = Clock.monotonic() - start
  if is_right and taken < 10s { return true }
  Log.line("{name} was {if is_right { "right" } else { "wrong" }}, and took {taken}")
  false
}

fn main() -> u8 {
  results = [
    passes("stacked", stacked),
    passes("side by side", side_by_side),
    passes("deep and apart", deep_and_apart),
    passes("siblings on one point", siblings_on_one_point),
    passes("one long cycle", one_long_cycle),
    passes("huge paths", huge_paths),
    passes("many peers", many_peers),
    passes("two shared stacks", two_shared_stacks),
    passes("huge roots", huge_roots),
  ]
  if results.has(false) { 1 } else { 0 }
}
