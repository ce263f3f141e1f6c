// How a list's mounts cover one another.
//
// Walking down takes a step for each mount in a stack, so no call here walks. The walk always ends
// at the mount with the earliest turn, among the open ones on the path or above it.

import ./flaw { Flaw }
import ./links
import ./mount { Entry, Mount, are_nested }
import ./path { Path, keys_begin_alike }
import ./path_map { PathMap, first_among }
import ./positions { positions_in }
import ./specs/plans { is_in_turn, parents_turn }
import ./specs/refusals { are_linked, is_first_flaw, is_tree }
import ./specs/walk { holder_of, is_choice, may_take, next_taken, walk_from }
import ./turns { Turns }

part proofs/holders, proofs/plans

pub type Hierarchy {
  pub readonly mounts: List<Mount>,
  pub readonly turns: Turns,
  is_open: List<Bool>,
  open_in_turn: List<Int>,
  points: PathMap,  // This has the mount point of each of those.
}
  claim is_in_turn(@mounts, @turns.order, @turns.turn_of)
  claim are_nested(@mounts) and are_open(@mounts, @is_open)
  claim @open_in_turn == @turns.order.filter(at => @is_open[at])
  claim every key: [u8] {
    @points.first(key) == first_among(@open_in_turn.map(at => @mounts[at].point.key[..]), key)
  }

pub fn Hierarchy.new(entries: [Entry]) -> Hierarchy fails Flaw {
  claim if succeeds { are_linked(entries, result.mounts) and is_tree(entries) }

  claim if fails flaw { is_first_flaw(entries, flaw.at, flaw.problem) }

  (mounts, in_turn) = links.link(entries)
  is_open = find_open(mounts, in_turn)
  open_in_turn = in_turn.order.filter(at => is_open[at])
  points = PathMap(open_in_turn.map(at => mounts[at].point.key[..]))
  Hierarchy { mounts, turns: in_turn, is_open, open_in_turn, points }
}

// A mount is open if the walk may take it and all of its ancestors, when nothing covers them.
fn find_open(mounts: [Mount], in_turn: Turns) -> List<Bool> {
  proved require is_in_turn(mounts, in_turn.order, in_turn.turn_of)
  claim are_open(mounts, result)

  has_one_top = mounts.count(mount => mount.parent is none) == 1
  var is_open = List.filled(mounts.size, false)
  for turn, at in reverse in_turn.order {
    invariant every done in 0..mounts.size {
      if in_turn.turn_of[done] >= turn { is_open[done] == opens(mounts, is_open, done) }
    }

    is_on_root = mounts[at].point.depth == 0
    is_open[at] = match mounts[at].parent {
      some(parent) => is_open[parent] and not is_on_root
      none => has_one_top or not is_on_root
    }
  }

  is_open
}

pub fn Hierarchy.holder(self, path: Path) -> Int? {
  claim result == holder_of(@mounts, [], path.names) and result == @earliest([], path.names)
  claim if result is some(at) { 0 <= at < @mounts.size }

  proof walk_ends_at_earliest(self, [], path.names)
  proof keys_find_earliest(self, path)
  @open_in_turn[try @points.find(path.key)]
}

pub fn Hierarchy.hidden(self) -> List<Int> {
  claim result == walk.hidden_of(@mounts)

  positions_in(@mounts.size).filter(at => @holder(@mounts[at].point) != at)
}

pub data Plan { steps: List<Int>, left: List<Int> }

pub fn Hierarchy.plan(self, folder: Path) -> Plan {
  claim result.steps == plans.steps_of(@mounts, folder.names, @turns.order)
  claim result.left == plans.left_of(@mounts, folder.names, result.steps)
  claim plans.are_safe(@mounts, folder.names, result.steps)

  // What holds the folder above is never unmounted, so it goes on covering every later turn.
  base = if folder.above() is some(above) { @holder(above) } else { none }
  end = if base is some(at) { @turns.turn_of[at] } else { @mounts.size }
  proof plans_so_far(self, folder.names, end, @mounts.size)

  steps = @turns.order.filter(at => @mounts[at].point.is_within(folder) and @can_go(at, end))
  prove steps == @steps_before(folder.names, end, @mounts.size)
  proof has_earlier_steps(self, folder.names, end, @mounts.size)
  Plan {
    steps,
    left: positions_in(@mounts.size)
      .filter(at => @mounts[at].point.is_within(folder) and not @can_go(at, end)),
  }
}

fn Hierarchy.can_go(self, at: Int, end: Int) -> Bool {
  proved require 0 <= at < @mounts.size

  @is_open[at] and @turns.turn_of[at] < end and @mounts[at].point.depth > 0
}
