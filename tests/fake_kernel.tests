// Mounts as the kernel keeps them, for tests of what an unmount reaches. It shares no code with the
// package, and knows nothing of places: a mount is attached to a folder of its parent's filesystem.

import random

// No path here ends in a slash, so the outermost folder is "".
pub data FakeMount {
  id: Int,
  parent: Int,
  root: Text,
  attached_to: Text,
  point: Text,
  shared: Int?,
  master: Int?,
}

pub type FakeKernel { pub readonly mounts: List<FakeMount> }

pub const scratch = "/mnt/scratch"

fn is_within(path: Str, folder: Str) -> Bool { "{path}/".starts_with("{folder}/") }

pub fn FakeKernel.new() -> FakeKernel {
  top = FakeMount {
    id: 1,
    parent: 0,
    root: "",
    attached_to: "",
    point: "",
    shared: 1,
    master: none,
  }

  FakeKernel { mounts: [top] }
}

// Returns the mount that a path leads to, and the folder that it leads to in that filesystem.
fn FakeKernel.resolve(self, path: Str) -> (FakeMount, Text) {
  var mount = copy @mounts[0], folder = ""
  for name in path.split('/').filter(name => name != "") {
    folder.add("/{name}")
    while @mounts.last_where(child => child.parent == mount.id and child.attached_to == folder)
        is some(child) {
      mount = copy child
      folder = copy mount.root
    }
  }

  (mount, folder)
}

// Returns the new mount's id.
fn FakeKernel.attach(edit self, take mount: FakeMount) -> Int {
  id = @mounts.size + 1
  @mounts.push(FakeMount { ..mount, id })
  id
}

pub fn FakeKernel.mount(edit self, point: Str, is_shared: Bool) {
  (parent, attached_to) = @resolve(point)
  shared = if is_shared { some(@mounts.size + 1) } else { none }
  _ = @attach(FakeMount {
    id: 0,
    parent: parent.id,
    root: "",
    attached_to,
    point,
    shared,
    master: none,
  })
}

pub type Binding = peer | slave | private

// As `mount --rbind` does, and then `--make-rslave` or `--make-rprivate` for those kinds of copy.
// No slave is shared too, since README.md's Limits leave out longer chains of masters.
pub fn FakeKernel.bind(edit self, from: Str, to: Str, kind: Binding) {
  (source, root) = @resolve(from)
  (parent, attached_to) = @resolve(to)
  var copies = Map<Int, Int>()
  for original in copy @mounts {
    var mount = copy original
    if original.id == source.id {
      mount = FakeMount { ..original, parent: parent.id, root, attached_to, point: to }
    } else {
      if not is_within(original.point, from) { continue }
      mount.parent = copies.get(original.parent) else continue
      mount.point = "{to}{original.point.trim_prefix(from)}"
    }

    if kind != :peer {
      mount.master = if kind == :slave { original.shared else original.master } else { none }
      mount.shared = none
    }

    copies[original.id] = @attach(mount)
  }
}

// It also removes what's attached to the same folder in each peer and slave of the parent, unless
// that has children. It does nothing if the path leads to no mount point, or to a busy one.
pub fn FakeKernel.unmount(edit self, path: Str) {
  (target, _) = @resolve(path)
  before = copy @mounts
  if target.point != path or before.any(child => child.parent == target.id) { return }

  group = before.first_where(parent => parent.id == target.parent)?.shared
  receivers = before
    .filter(mount => group is not none and (mount.shared == group or mount.master == group))
    .map(mount => mount.id)
  @mounts.retain(mount => {
    is_reached = receivers.has(mount.parent)
      and mount.attached_to == target.attached_to
      and not before.any(child => child.parent == mount.id)
    mount.id != target.id and not is_reached
  })
}

pub fn FakeKernel.ids_outside(self, folder: Str) -> List<Int> {
  @mounts.filter(mount => not is_within(mount.point, folder)).map(mount => mount.id)
}

fn printed(path: Str) -> Str {
  if path == "" { "/" } else { path }
}

pub fn FakeKernel.mountinfo(self) -> Text {
  var text = ""
  for FakeMount { id, parent, root, point, shared, master, .. } in @mounts {
    text.add("{id} {parent} 0:1 {printed(root)} {printed(point)} rw")
    if shared is some(group) { text.add(" shared:{group}") }
    if master is some(group) { text.add(" master:{group}") }
    text.add(" - tmpfs tmpfs rw\n")
  }

  text
}

// It has few folders, so that mounts are often bound into the scratch folder and out of it.
pub fn random_kernel(seed: u64) -> FakeKernel {
  folders: [Str] = ["/a", "/b", scratch, "{scratch}/a"]
  suffixes: [Str] = ["", "/a", "/a/a", "/b"]
  var rng = random.new(seed)
  var kernel = FakeKernel()
  for _ in 0..3 {
    for _ in 0..rng.below(4) {
      point = folders[rng.below(folders.size)] + suffixes[rng.below(suffixes.size)]
      kernel.mount(point, is_shared: rng.below(4) > 0)
    }

    from = folders[rng.below(folders.size)]
    kernel.bind(from, to: folders[rng.below(folders.size)], kind: Binding.all[rng.below(3)])
  }

  kernel
}

test "an unmount reaches the original from a peer, and not from any other copy" {
  kind = each(Binding.all)
  var kernel = FakeKernel()
  kernel.mount("/dev", is_shared: true)
  kernel.mount("/dev/pts", is_shared: true)
  kernel.bind("/dev", "{scratch}/dev", kind)
  kernel.unmount("{scratch}/dev/pts")
  expect kernel.mounts.map(mount => mount.id)
    == if kind == :peer { [1, 2, 4].list() } else { [1, 2, 3, 4].list() }
}
