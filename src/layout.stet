// How a list's mounts cover one another.
//
// Walking down takes a step for each mount in a stack, so no call here walks. The walk always ends
// at the mount with the earliest turn, among the open ones on the path or above it.

import ./links { Entry, Flaw, Mount }
import ./path_map { PathMap }
import ./turns { Turns }

pub type Layout {
  mounts: List<Mount>,
  turns: Turns,
  is_open: List<Bool>,
  holders: PathMap,  // This has the mounts that aren't hidden, by mount point.
}

pub fn Layout.new(entries: [Entry]) -> Layout fails Flaw {
  mounts = links.link(entries)
  in_turn = turns.assign(mounts)
  if in_turn.turn_of.find(turns.no_turn) is some(at) { fail Flaw { at, problem: :parent_cycle } }
  for at, mount in mounts {
    if mount.parent is some(parent) and not mount.point.starts_with(mounts[parent].point) {
      fail Flaw { at, problem: :outside_parent }
    }
  }

  is_open = find_open(mounts, in_turn)
  holders = find_holders(mounts, in_turn, is_open)
  Layout { mounts, turns: in_turn, is_open, holders }
}

// A mount is open if the walk may take it and all of its ancestors, when nothing covers them.
fn find_open(mounts: [Mount], in_turn: Turns) -> List<Bool> {
  has_one_top = mounts.count(mount => mount.parent is none) == 1
  var is_open = List.filled(mounts.size, false)
  for at in reverse in_turn.order {
    is_on_root = mounts[at].point.is_empty()
    is_open[at] = match mounts[at].parent {
      some(parent) => is_open[parent] and not is_on_root
      none => has_one_top or not is_on_root
    }
  }

  is_open
}

fn find_holders(mounts: [Mount], in_turn: Turns, is_open: [Bool]) -> PathMap {
  var holders = PathMap()
  for at in in_turn.order {
    point = mounts[at].point
    if is_open[at] and holders.nearest(point) is none { holders.put(point, at) }
  }

  holders
}

pub fn Layout.holder(self, path: [List<u8>]) -> Int? { @holders.nearest(path) }

pub fn Layout.hidden(self) -> List<Int> {
  @positions().filter(at => @holder(@mounts[at].point) != at)
}

pub data Plan { steps: List<Int>, left: List<Int> }

pub fn Layout.plan(self, folder: [List<u8>]) -> Plan {
  // What holds the folder above is never unmounted, so it goes on covering every later turn.
  base = if folder.is_empty() { none } else { @holder(folder[..folder.size - 1]) }
  end = if base is some(at) { @turns.turn_of[at] } else { @mounts.size }

  Plan {
    steps: @turns.order.filter(at => @is_inside(at, folder) and @can_go(at, end)),
    left: @positions().filter(at => @is_inside(at, folder) and not @can_go(at, end)),
  }
}

fn Layout.is_inside(self, at: Int, folder: [List<u8>]) -> Bool {
  @mounts[at].point.starts_with(folder)
}

fn Layout.can_go(self, at: Int, end: Int) -> Bool {
  @is_open[at] and @turns.turn_of[at] < end and not @mounts[at].point.is_empty()
}

fn Layout.positions(self) -> List<Int> { List.filled_by(@mounts.size, at => at) }
