// The rules for the mounts that a plan puts at risk, as README.md words them.

import ../mount { Mount, Sharing }
import ../path { names_of }
import ./plans { is_within }

pub spec fn place_of(mounts: [Mount], sharing: [Sharing], at: Int) -> [[u8]]? {
  parent = try (try mounts.get(at)).parent
  names = mounts[at].point.names
  above = (try mounts.get(parent)).point.names
  names_of((try sharing.get(parent)).root) + names[min(above.size, names.size)..]
}

pub spec fn endangers(mounts: [Mount], sharing: [Sharing], step: Int, at: Int) -> Bool {
  sender = sharing.get(mounts.get(step)?.parent else -1) else return false
  receiver = sharing.get(mounts.get(at)?.parent else -1) else return false
  place_of(mounts, sharing, step) == place_of(mounts, sharing, at)
    and sender.shared is some(group)
    and (receiver.shared == group or receiver.master == group or receiver.propagate_from == group)
}

pub spec fn at_risk_of(mounts: [Mount], sharing: [Sharing], folder: [[u8]], steps: [Int]) -> [Int] {
  opaque

  claim every at in result { 0 <= at < mounts.size and not is_within(mounts, folder, at) }
  claim result.size == 0 or any mount in sharing { mount.shared is not none }

  range_list(0, mounts.size).filter(at => {
    not is_within(mounts, folder, at) and any step in steps { endangers(mounts, sharing, step, at) }
  })
}
