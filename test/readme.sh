#!/bin/sh
# Follows README.md in a new project. The example has to print just what its comments say, and a
# caller has to get the round trip proved for records of their own.
set -eu

package=$PWD
caller=$(mktemp -d)
trap 'rm -rf "$caller"' EXIT
stet new "$caller" tool empty
cd "$caller"
stet add "$package" linux/mountinfo

awk '/^```/ { inside = ($0 == "```stet"); next } inside' "$package/README.md" > src/main.stet
sed -n 's|.*  // ||p' src/main.stet > expected
test -s expected
stet run src/main.stet > printed
diff expected printed

# The package's generic claims are proved again for each caller, so try shapes that it has none of.
cat >> src/main.stet <<'STET'

pub type Group = MountId where it >= 10
pub type Parent = distinct u8
pub type Options = List<Text> where it.size <= 8
pub type ByteOptions = List<List<u8>> where it.size <= 8

pub data Ranged { parent_id: Parent, shared: Group?, options: Options, super_options: ByteOptions }
pub data Child { mount_id: Int, parent_id: Int } where mount_id != parent_id, parent_id <= 99
pub type Private { id: u8, target: List<u8> }

pub Private is mountinfo.Record {
  may read, build
  id as :mount_id, target as :mount_point
}

pub proof fn others_read_back(ranged: Ranged, child: Child, private: Private) {
  claim mountinfo.read_line<Ranged>(mountinfo.write_line(ranged)) == ranged
  claim mountinfo.read_line<Child>(mountinfo.write_line(child)) == child
  claim mountinfo.read_line<Private>(mountinfo.write_line(private)) == private
}

pub fn table_read_back(mounts: [Ranged]) -> List<Ranged> {
  claim succeeds and result == mounts

  mountinfo.read_table<Ranged>(mountinfo.write_table(mounts))
}
STET
stet prove --thorough
