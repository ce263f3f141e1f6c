// How a list's mounts cover one another.

import ./links { Entry, Flaw, Mount }
import ./turns { Turns }

pub type Layout { mounts: List<Mount>, turns: Turns }

pub fn Layout.new(entries: [Entry]) -> Layout fails Flaw {
  mounts = links.link(entries)
  in_turn = turns.assign(mounts)
  for at, mount in mounts {
    if mount.parent is some(parent) and not mount.point.starts_with(mounts[parent].point) {
      fail Flaw { at, problem: :outside_parent }
    }
  }

  Layout { mounts, turns: in_turn }
}
