// Compares trees with a slow model that follows the rules word for word. It really walks down, and
// really takes each step's record out of the list.

import mountinfo { TreeError, make_tree }
import random
import ./sample_tables { Mount, Shared }

fn names(path: Str) -> List<Str> { path.split('/').filter(name => name != "") }
fn is_within(path: Str, folder: Str) -> Bool { names(path).starts_with(names(folder)) }
fn is_on_root(mount: Mount) -> Bool { names(mount.mount_point).is_empty() }

fn parent_of(list: [Mount], mount: Mount) -> Mount? {
  list.first_where(other => other.mount_id == mount.parent_id and other != mount)
}

// Returns the children of a mount, or the tops, in the order that the walk prefers.
fn children(list: [Mount], parent: Mount?) -> List<Mount> {
  found = list.filter(mount => parent_of(list, mount) == parent)
  found.reversed().sorted_by(mount => names(mount.mount_point).size)
}

fn walk(list: [Mount], path: Str) -> Mount? {
  tops = children(list, none)
  var holder: Mount? = none
  loop {
    choices = children(list, holder).filter(mount => {
      is_within(path, mount.mount_point) and (not is_on_root(mount) or tops == [mount])
    })

    holder = choices.first() else return holder
  }
}

fn turns(list: [Mount], parent: Mount?) -> List<Mount> {
  children(list, parent).flat_map(child => turns(list, child) + [child])
}

fn steps_for(list: [Mount], folder: Str) -> List<Mount> {
  var rest = copy list, steps = List<Mount>()
  for mount in turns(list, none) {
    if not is_within(mount.mount_point, folder) or is_on_root(mount) { continue }
    if walk(rest, mount.mount_point) != mount { continue }

    // The rules don't ask for this of a step, but it has to follow from them.
    expect children(rest, mount).is_empty()
    rest.retain(other => other != mount)
    steps.push(mount)
  }

  steps
}

fn leads_to_top(list: [Mount], mount: Mount) -> Bool {
  var ancestor = copy mount
  for _ in list { ancestor = parent_of(list, ancestor) else return true }
  false
}

// Returns the position of the record to blame, and the field.
fn flaw_in(list: [Mount]) -> (Int, Str)? {
  for at, Mount { mount_point, .. } in list {
    has_dots = names(mount_point).any(name => name == "." or name == "..")
    if has_dots or not mount_point.starts_with("/") { return (at, "mount_point") }
  }

  for at, mount in list {
    if list[..at].any(other => other.mount_id == mount.mount_id) { return (at, "mount_id") }
  }

  tops = list.filter(mount => parent_of(list, mount) is none)
  for at, mount in list {
    if tops.has(mount) and mount.parent_id != tops[0].parent_id { return (at, "parent_id") }
  }

  if list.find_where(mount => not leads_to_top(list, mount)) is some(at) {
    return (at, "parent_id")
  }

  for at, mount in list {
    parent = parent_of(list, mount) else continue
    if not is_within(mount.mount_point, parent.mount_point) { return (at, "mount_point") }
  }

  none
}

fn compare(list: [Mount]) {
  if flaw_in(list) is some((at, field)) {
    expect make_tree(list) fails TreeError(error)
      and error.line_number == at + 1
      and error.field == field
    return
  }

  tree = make_tree(list)
  expect tree.hidden() == list.filter(mount => walk(list, mount.mount_point) != mount)

  for path in list.flat_map(mount => [mount.mount_point, "{mount.mount_point}/a"].list()) + ["/"] {
    expect tree.holder(path) == walk(list, path)

    plan = tree.unmount_plan(path)
    steps = steps_for(list, path)
    expect plan.steps == steps
    expect plan.left
      == list.filter(mount => is_within(mount.mount_point, path) and not steps.has(mount))
  }
}

// It has few names, so that mounts often cover one another.
fn random_tree(edit rng: random.Rng) -> List<Mount> {
  suffixes: [Str] = ["", "/", "/a", "/a", "/ab", "/a/a", "//a/ab", "/ab/a"]
  var list = List<Mount>()
  for id in 1..=rng.below(13) {
    parent_id = rng.below(id)
    above = if parent_id == 0 { "/" } else { list[parent_id - 1].mount_point }
    list.push(Mount {
      mount_id: id,
      parent_id,
      mount_point: above + suffixes[rng.below(suffixes.size)],
    })
  }

  rng.shuffle(edit list)
  list
}

test "any tree gives the model's answers" (seed: u64) {
  var rng = random.new(seed)
  list = random_tree(edit rng)
  expect flaw_in(list) is none
  compare(list)
}

test "a damaged list is refused just as the model refuses it" (seed: u64) {
  points: [Str] = ["/", "/a", "/a/a", "/ab", "/b", "a", "/a/.."]
  var rng = random.new(seed)
  var list = random_tree(edit rng)
  for edit mount in list {
    match rng.below(24) {
      0 => mount.mount_id = rng.below(13)
      1..=3 => mount.parent_id = rng.below(13)
      4..=5 => mount.mount_point = points[rng.below(points.size)]
      else => {}
    }
  }

  compare(list)
}

test "every list of three mounts, on a few paths, agrees with the model" {
  points: [Str] = ["/", "/a", "/a/a", "/ab"]
  all = List.filled_by(16, n => Mount { mount_id: 1, parent_id: n / 4, mount_point: points[n % 4] })
  for first in all {
    for second in all {
      for third in all {
        compare([first, Mount { ..second, mount_id: 2 }, Mount { ..third, mount_id: 3 }])
      }
    }
  }
}

fn parent_in(list: [Shared], mount: Shared) -> Shared? {
  list.first_where(other => other.mount_id == mount.parent_id and other != mount)
}

fn place(mount: Shared, parent: Shared) -> List<Str> {
  names(parent.root) + names(mount.mount_point)[names(parent.mount_point).size..]
}

fn endangers(list: [Shared], step: Shared, mount: Shared) -> Bool {
  sender = parent_in(list, step) else return false
  receiver = parent_in(list, mount) else return false
  place(step, sender) == place(mount, receiver)
    and sender.shared is not none
    and [receiver.shared, receiver.master, receiver.propagate_from].has(sender.shared)
}

fn random_group(edit rng: random.Rng) -> Int? {
  if rng.below(3) == 0 { none } else { rng.below(2) }
}

// `name` stands for each `a` in a path.
fn with_sharing(edit rng: random.Rng, mount: Mount, name: Str) -> Shared {
  roots: [Str] = ["/", "/", "/a", "a//", "/a/a", "/ab", "/../a"]
  Shared {
    mount_id: mount.mount_id,
    parent_id: mount.parent_id,
    root: roots[rng.below(roots.size)].replace("a", name),
    mount_point: mount.mount_point.replace("a", name),
    shared: random_group(edit rng),
    master: random_group(edit rng),
    propagate_from: random_group(edit rng),
  }
}

test "any tree has the model's mounts at risk, however long its names are" (seed: u64, extra: u8) {
  var rng = random.new(seed)
  name = "a".repeat(1 + Int(extra))
  list = random_tree(edit rng).map(mount => with_sharing(edit rng, mount, name))
  tree = make_tree(list)
  for folder in list.map(mount => mount.mount_point) + ["/{name}", "/"] {
    steps = tree.unmount_plan(folder).steps
    expect tree.at_risk(folder) == list.filter(mount => {
      not is_within(mount.mount_point, folder) and steps.any(step => endangers(list, step, mount))
    })
  }
}
