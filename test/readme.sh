#!/bin/sh
# Follows README.md in a new project. The example has to print just what its comments say, and a
# caller has to get the round trip proved for records of their own. The cleanup has to
# follow its plan, stop at a step that fails, and never remove a mount outside its folder.
set -eu

package=$PWD
caller=$(mktemp -d)
trap 'rm -rf "$caller"' EXIT
stet new "$caller" tool empty
cd "$caller"
stet add "$package" linux/mountinfo

# Prints the examples in the section on trees if $1 is 1, and the others if it's 0.
examples() {
  awk -v wanted="$1" '
    /^## / { in_trees = ($0 == "## Trees") }
    /^```/ { inside = ($0 == "```stet"); next }
    inside && in_trees == wanted' "$package/README.md"
}

# The cleanup gets a sample table, and a umount that only writes down its last argument.
examples 1 | sed 's|/proc/self/mountinfo|table|; s|"umount |"./umount |' > src/main.stet
grep -qF '"./umount ' src/main.stet
printf '%s - tmpfs tmpfs rw\n' '1 0 0:1 / / rw' '2 1 0:1 / /mnt/scratch/old rw' \
  '3 1 0:1 / /mnt/scratch rw' '4 3 0:1 / /mnt/scratch/caf\351\0402 rw' > table
printf '#!/bin/sh\necho "$3" >> unmounted\ntest ! -e busy\n' > umount
chmod +x umount
sed -i 's|may run nothing|may read table\n  may run ./umount --no-canonicalize -- *|' package.stet
stet build --dev src/main.stet -o cleanup
./cleanup
printf '/mnt/scratch/caf\351 2\n/mnt/scratch\n/mnt/scratch/old\n' | cmp - unmounted

rm unmounted
touch busy
if ./cleanup; then exit 1; fi
printf '/mnt/scratch/caf\351 2\n' | cmp - unmounted

# Writes the table that `mount --rbind /dev /mnt/scratch/dev` leaves, with the copy's tags as $1.
bind_dev() {
  printf '%s - tmpfs tmpfs rw\n' '1 0 8:1 / / rw shared:1' '2 1 0:5 / /dev rw shared:2' \
    '3 2 0:6 / /dev/pts rw shared:3' "4 1 0:5 / /mnt/scratch/dev rw $1:2" \
    "5 4 0:6 / /mnt/scratch/dev/pts rw $1:3" > table
}

rm unmounted busy
bind_dev shared
if ./cleanup > printed; then echo 'The cleanup went on, with /dev/pts at risk.'; exit 1; fi
echo 'at risk /dev/pts' | cmp - printed
test ! -e unmounted

bind_dev master
./cleanup
printf '/mnt/scratch/dev/pts\n/mnt/scratch/dev\n' | cmp - unmounted

# Whatever has been bound where, a kernel that runs the cleanup's commands keeps every mount that's
# outside the folder.
cp "$package/tests/fake_kernel.tests" src/
cat > src/main.tests <<'STET'
import exec { FakeExec, FakeStreams, Script, Scripts }
import system { FakeDisk, FakeLog, FakeStdout }
import ./fake_kernel { random_kernel, scratch }

with Exec, Scripts = FakeExec.new(), Net = FakeStreams.new(), Console = FakeStdout.new()
with Log = FakeLog.new(), Fs, Disk, FileInfo, FileControl = FakeDisk.new()

test "the cleanup removes no mount outside its folder" (seed: u64) {
  var kernel = random_kernel(seed)
  outside = kernel.ids_outside(scratch)
  Fs.files["table"] = kernel.mountinfo().into_bytes()
  Exec.register("./umount", Script {})
  code = main()

  for call in Exec.calls { kernel.unmount(call[3]) }
  expect kernel.ids_outside(scratch) == outside
  expect code == 0 or (Exec.calls.is_empty() and not Console.out.is_empty())
}
STET
stet test --thorough
rm src/*.tests

examples 0 > src/main.stet
sed -n 's|.*  // ||p' src/main.stet > expected
test -s expected
stet run src/main.stet > printed
diff expected printed

# The package's generic claims are proved again for each caller, so try shapes that it has none of.
cat >> src/main.stet <<'STET'

pub type Group = MountId where it >= 10
pub type Parent = distinct u8
pub type Options = List<Text> where it.size <= 8
pub type ByteOptions = List<List<u8>> where it.size <= 8

pub data Ranged { parent_id: Parent, shared: Group?, options: Options, super_options: ByteOptions }
pub data Child { mount_id: Int, parent_id: Int } where mount_id != parent_id, parent_id <= 99
pub type Private { id: u8, target: List<u8> }

pub Private is mountinfo.Record {
  may read, build
  id as :mount_id, target as :mount_point
}

pub proof fn others_read_back(ranged: Ranged, child: Child, private: Private) {
  claim mountinfo.read_line<Ranged>(mountinfo.write_line(ranged)) == ranged
  claim mountinfo.read_line<Child>(mountinfo.write_line(child)) == child
  claim mountinfo.read_line<Private>(mountinfo.write_line(private)) == private
}

pub fn table_read_back(mounts: [Ranged]) -> List<Ranged> {
  claim succeeds and result == mounts

  mountinfo.read_table<Ranged>(mountinfo.write_table(mounts))
}

pub type Placed { id: Group, up: Parent, target: Text }

pub Placed is mountinfo.Record {
  may read, build
  id as :mount_id, up as :parent_id, target as :mount_point
}

pub fn count_answers(mounts: [Placed], path: Str) -> (Bool, Int, Int) {
  tree = mountinfo.make_tree(mounts)
  (tree.holder(path) is none, tree.hidden().size, tree.unmount_plan(path).steps.size)
}

pub data Bound {
  mount_id: Group,
  parent_id: Parent,
  root: Text,
  mount_point: List<u8>,
  shared: Group?,
  master: Parent?,
  propagate_from: u64?,
}

pub fn count_at_risk(mounts: [Bound], path: Str) -> Int {
  mountinfo.make_tree(mounts).at_risk(path).size
}
STET
stet prove --thorough
