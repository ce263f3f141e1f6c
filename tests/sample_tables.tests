// Tables for the tests of trees.

import mountinfo { Record, Tree, make_tree, read_table }

pub data Mount { mount_id: Int, parent_id: Int, mount_point: Text }

pub data Shared {
  mount_id: Int,
  parent_id: Int,
  root: Text,
  mount_point: Text,
  shared: Int?,
  master: Int?,
  propagate_from: Int?,
}

// Each row is `ID PARENT POINT`.
pub fn table_of(rows: [Str]) -> Text {
  var text = ""
  for row in rows {
    (ids, point) = row.cut_last(' ')
    text.add("{ids} 0:1 / {point else ""} rw - tmpfs tmpfs rw\n")
  }

  text
}

pub fn tree_of(rows: [Str]) -> Tree<Mount> { make_tree(read_table<Mount>(table_of(rows))) }

pub fn ids_of(mounts: [Mount]) -> List<Int> { mounts.map(mount => mount.mount_id) }

pub const host: [Str] = [
  "26 32 /proc",
  "28 32 /dev",
  "30 28 /dev/shm",
  "32 2 /",
  "35 30 /dev/shm",
  `40 32 /mnt/my\040disk/old`,
  `41 32 /mnt/my\040disk`,
  `42 41 /mnt/my\040disk/new`,
  `43 32 /mnt/my\040disk2`,
]

pub const buried_root: List<Str> = host + ["50 32 /", "51 50 /proc"]

pub const chroot: [Str] = ["7 5 /proc", "8 5 /dev", "9 5 /dev"]

pub data Renamed { id: u64, up: i8, target: List<u8>, fs_type: Text }
pub Renamed is Record { id as :mount_id, up as :parent_id, target as :mount_point }
