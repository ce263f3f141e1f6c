// What a tree knows of each mount. A mount is known by its position in the caller's list.

import ./path { Path }

// What a tree needs of a record. Two ids have the same bytes just if they're the same number.
pub data Entry { id: List<u8>, parent_id: List<u8>, mount_point: List<u8> }

// What `at_risk` needs of a record, besides an Entry. Two groups have the same bytes just if
// they're the same number.
pub data Sharing { root: List<u8>, shared: List<u8>?, master: List<u8>?, propagate_from: List<u8>? }

// A top has no parent.
pub data Mount { parent: Int?, point: Path }

pub spec fn has_parents(mounts: [Mount]) -> Bool {
  every mount in mounts {
    if mount.parent is some(parent) { 0 <= parent < mounts.size }
  }
}

pub spec fn are_nested(mounts: [Mount]) -> Bool {
  every mount in mounts {
    if mount.parent is some(parent) {
      mounts.get(parent) is some(above) and above.point.names.is_prefix_of(mount.point.names)
    }
  }
}
