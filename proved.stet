// This file is only here for its proofs. Generic code is proved for the records that it's given, so
// these have every column and every type of field between them.

import ./mountinfo { Record, read_line, write_line }

pub type Id = Int where 1 <= it <= 999_999
pub type Major = u16 where it <= 4095
pub type Absolute = Text where it.starts_with("/")

pub data Whole {
  mount_id: Id,
  parent_id: u64,
  major: Major,
  minor: u8,
  root: List<u8>,
  mount_point: Absolute,
  options: Text,
  shared: Id?,
  master: Int?,
  propagate_from: u32?,
  unbindable: Bool,
  fs_type: Text,
  source: Text,
  super_options: List<u8>,
}

pub data Partial { target: Text, master: i8?, minor: i16, id: i32 } where id != minor
Partial is Record { target as :mount_point, id as :mount_id }

pub proof fn records_read_back(whole: Whole, partial: Partial) {
  claim read_line<Whole>(write_line(whole)) == whole
  claim read_line<Partial>(write_line(partial)) == partial
}
