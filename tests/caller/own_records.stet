// A caller's records, in shapes that proved.stet has none of. test/own_records.sh proves this file.

import linux/mountinfo

type MountId = Int where 0 <= it <= 999_999

pub type Group = MountId where it >= 10
pub type Parent = distinct u8
pub type Options = List<Text> where it.size <= 8
pub type ByteOptions = List<List<u8>> where it.size <= 8

pub data Ranged { parent_id: Parent, shared: Group?, options: Options, super_options: ByteOptions }
pub data Child { mount_id: Int, parent_id: Int } where mount_id != parent_id, parent_id <= 99
pub type Private { id: u8, target: List<u8> }

pub Private is mountinfo.Record {
  may read, build
  id as :mount_id, target as :mount_point
}

pub proof fn others_read_back(ranged: Ranged, child: Child, private: Private) {
  claim mountinfo.read_line<Ranged>(mountinfo.write_line(ranged)) == ranged
  claim mountinfo.read_line<Child>(mountinfo.write_line(child)) == child
  claim mountinfo.read_line<Private>(mountinfo.write_line(private)) == private
}

pub fn table_read_back(mounts: [Ranged]) -> List<Ranged> {
  claim succeeds and result == mounts

  mountinfo.read_table<Ranged>(mountinfo.write_table(mounts))
}

pub type Placed { id: Group, up: Parent, target: Text }

pub Placed is mountinfo.Record {
  may read, build
  id as :mount_id, up as :parent_id, target as :mount_point
}

pub fn count_answers(mounts: [Placed], path: Str) -> (Bool, Int, Int) {
  tree = mountinfo.make_tree(mounts)
  (tree.holder(path) is none, tree.hidden().size, tree.unmount_plan(path).steps.size)
}

pub data Bound {
  mount_id: Group,
  parent_id: Parent,
  root: Text,
  mount_point: List<u8>,
  shared: Group?,
  master: Parent?,
  propagate_from: u64?,
}

pub fn count_at_risk(mounts: [Bound], path: Str) -> Int {
  mountinfo.make_tree(mounts).at_risk(path).size
}

fn main() {}
