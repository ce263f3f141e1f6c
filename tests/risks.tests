import mountinfo { PathError, Record, make_tree, read_table }
import ./sample_tables { Mount, Shared, ids_of }

data Renamed { id: u8, up: Int, top: List<u8>, at: Text, peers: u8?, leader: Int?, origin: u64? }

Renamed is Record {
  id as :mount_id, up as :parent_id, top as :root, at as :mount_point
  peers as :shared, leader as :master, origin as :propagate_from
}

// Both records have to get the same answer.
fn at_risk(text: Str, folder: Str) -> List<Int> {
  ids = make_tree(read_table<Shared>(text)).at_risk(folder).map(mount => mount.mount_id)
  expect make_tree(read_table<Renamed>(text)).at_risk(folder).map(mount => Int(mount.id)) == ids
  ids
}

// This is what `mount --rbind /dev /mnt/scratch/dev` leaves, with these tags on the two copies.
fn bound_dev(dev_tags: Str = "shared:2", pts_tags: Str = "shared:3") -> Text {
  """
    1 0 8:1 / / rw shared:1 - ext4 a rw
    2 1 0:5 / /dev rw shared:2 - devtmpfs u rw
    3 2 0:6 / /dev/pts rw shared:3 - devpts d rw
    4 1 0:5 / /mnt/scratch/dev rw {dev_tags} - devtmpfs u rw
    5 4 0:6 / /mnt/scratch/dev/pts rw {pts_tags} - devpts d rw
    """
}

test "a peer's child is at risk, if it's outside the folder" {
  expect at_risk(bound_dev(), each("/mnt/scratch", "/mnt/scratch/dev/pts")) == [3]
  expect at_risk(bound_dev(), "/dev") == [5]
  expect at_risk(bound_dev(), each("/", "/srv")).is_empty()
}

test "the plan is the same, and needs no more fields" {
  expect ids_of(make_tree(read_table<Mount>(bound_dev())).unmount_plan("/mnt/scratch").steps)
    == [5, 4]
}

test "a bad folder is refused as it is for a plan" {
  expect at_risk(bound_dev(), "/mnt/..") fails PathError { problem: :dot_name, .. }
  expect at_risk(bound_dev(), each("", "mnt")) fails PathError { problem: :not_absolute, .. }
}

test "an unmount reaches a slave, and not its master" {
  text = bound_dev(each("master:2", "master:9 propagate_from:2", "shared:7 master:+02"), "master:3")
  expect at_risk(text, "/mnt/scratch").is_empty() and at_risk(text, "/dev") == [5]
}

test "with no tags, nothing is at risk" {
  var text = bound_dev()
  for group in 1..=3 { text = text.replace(" shared:{group}", "") }
  expect at_risk(text, each("/mnt/scratch", "/dev")).is_empty()
}

test "numbers that differ by a multiple of a type's range aren't the same group" {
  expect at_risk(bound_dev(each("master:258", "master:-254", "master:-2")), "/dev").is_empty()
}

fn bound_from(root: Str) -> Text {
  """
    1 0 8:1 / / rw shared:1 - ext4 a rw
    2 1 8:1 {root} /mnt/scratch rw shared:1 - ext4 a rw
    3 2 0:7 / /mnt/scratch/proc rw shared:4 - proc p rw
    4 1 0:7 / /srv/build/proc rw shared:4 - proc p rw
    5 1 0:8 / /proc rw shared:5 - proc p rw
    """
}

test "a place begins with the parent's root, which is never refused" {
  root = each("/srv/build", "/srv//build/", "srv/build", `/srv\057build`)
  expect at_risk(bound_from(root), "/mnt/scratch") == [4]
  expect at_risk(bound_from(each("/", "")), "/mnt/scratch") == [5]

  other = each("net:[7]", "/../build", "/srv/./build", "/srvbuild")
  expect at_risk(bound_from(other), "/mnt/scratch").is_empty()
}

test "a top has no place, so it's never at risk and puts nothing at risk" {
  text = """
    2 1 0:1 / /a rw shared:1 - t t rw
    3 1 0:1 / /b rw shared:1 - t t rw
    4 3 0:2 / /b rw shared:1 - t t rw
    """
  expect at_risk(text, each("/a", "/b")).is_empty()
}

test "a mount that the plan leaves puts nothing at risk" {
  covered = "{bound_dev()}\n6 1 0:9 / /mnt rw - tmpfs t rw"
  expect at_risk(covered, "/mnt/scratch").is_empty() and at_risk(covered, "/mnt") == [3]
}

test "the mounts at risk come once each in list order, even hidden ones that two steps reach" {
  text = """
    8 7 0:6 / /c/x rw - t s rw
    1 0 0:1 / / rw - t s rw
    2 1 0:5 / /a/1 rw shared:2 - t s rw
    3 2 0:6 / /a/1/x rw - t s rw
    4 1 0:5 / /a/2 rw shared:2 - t s rw
    5 4 0:6 / /a/2/x rw - t s rw
    7 1 0:5 / /c rw master:2 - t s rw
    9 7 0:9 / /c rw - t s rw
    10 1 0:5 /x /d rw shared:2 - t s rw
    6 10 0:6 / /d rw - t s rw
    """
  tree = make_tree(read_table<Mount>(text))
  expect ids_of(tree.hidden()) == [8, 7, 10]
  expect ids_of(tree.unmount_plan("/a").steps) == [5, 4, 3, 2]

  expect at_risk(text, "/a") == [8, 6]
  expect at_risk(text, "/d") == [8, 3, 5]
  expect at_risk(text, "/c").is_empty()
}

test "a tree of no mounts has none at risk, and still refuses a bad folder" {
  expect at_risk("", "/a").is_empty()
  expect at_risk("", "../a") fails PathError(error)
    and "{error}" == "the path doesn't begin with /: ../a"
  expect at_risk("", "/a\u{1b}/..") fails PathError(error)
    and "{error}" == "the path has . or .. as a name: /a\u{fffd}/.."
    and error.path == "/a\u{1b}/..".bytes
}
