// What a tree takes from a record. The claims on `make_tree` and its answers say the rest.

part of proved

pub data Linked { target: List<u8>, up: i8, id: u64 }
Linked is Record { id as :mount_id, up as :parent_id, target as :mount_point }

// Ids are compared as numbers, whatever their types, and a mount point is just the field's bytes.
pub proof fn wholes_are_linked_by_value(one: Whole, other: Whole) {
  claim if from_record.entry(one) returns mine and from_record.entry(other) returns theirs {
    (mine.id == theirs.id) == (one.mount_id == other.mount_id)
      and (mine.parent_id == theirs.id) == (i128(one.parent_id) == other.mount_id)
      and (mine.parent_id == theirs.parent_id) == (one.parent_id == other.parent_id)
      and mine.mount_point == one.mount_point.bytes
  }
}

pub proof fn renamed_are_linked_by_value(one: Linked, other: Linked) {
  claim if from_record.entry(one) returns mine and from_record.entry(other) returns theirs {
    (mine.id == theirs.id) == (one.id == other.id)
      and (mine.parent_id == theirs.id) == (i128(one.up) == other.id)
      and (mine.parent_id == theirs.parent_id) == (one.up == other.up)
      and mine.mount_point == one.target
  }
}

pub data Propagated {
  mount_id: Int,
  parent_id: Int,
  mount_point: Text,
  top: Text,
  peers: u8?,
  leader: Int?,
  origin: i16?,
}

Propagated is Record {
  top as :root, peers as :shared, leader as :master, origin as :propagate_from
}

// A tag is there just if the field has a number, and matches a `shared` just if that's the same.
spec fn is_group(tag: [u8]?, number: Int?, shared: [u8]?, shared_number: Int?) -> Bool {
  (tag is none) == (number is none) and (tag == shared) == (number == shared_number)
}

// Groups are compared as numbers, whatever their types, and a root is just the field's bytes.
pub proof fn wholes_share_by_value(one: Whole, other: Whole) {
  claim if from_record.sharing(one) returns mine and from_record.sharing(other) returns theirs {
    mine.root == one.root
      and is_group(mine.shared, one.shared, theirs.shared, other.shared)
      and is_group(mine.master, one.master, theirs.shared, other.shared)
      and is_group(mine.propagate_from, one.propagate_from, theirs.shared, other.shared)
  }
}

pub proof fn renamed_share_by_value(one: Propagated, other: Propagated) {
  claim if from_record.sharing(one) returns mine and from_record.sharing(other) returns theirs {
    mine.root == one.top.bytes
      and is_group(mine.shared, one.peers, theirs.shared, other.peers)
      and is_group(mine.master, one.leader, theirs.shared, other.peers)
      and is_group(mine.propagate_from, one.origin, theirs.shared, other.peers)
  }
}

pub proof fn tree_errors_name_my_field(mounts: List<Linked>) {
  claim if mountinfo.make_tree(mounts) fails error {
    error.field == match error.problem {
      :bad_path(_) | :outside_parent => "target"
      :repeated_id => "id"
      :missing_parent | :parent_cycle => "up"
    }
  }
}

// A cleanup is never stopped where no mount is shared, or by a mount that it was asked to remove.
pub fn raises_no_false_alarm(mounts: [Whole], folder: [u8]) -> List<Whole> {
  claim if succeeds and mounts.all(mount => mount.shared is none) { result.is_empty() }
  claim if succeeds {
    every mount in result {
      not names_of(folder).is_prefix_of(names_of(mount.mount_point))
    }
  }

  prove every mount in mounts {
    if from_record.entry(mount) returns entry { entry.mount_point == mount.mount_point.bytes }
  } by {
    wholes_are_linked_by_value(mount, mount)
  }

  prove every mount in mounts {
    if from_record.sharing(mount) returns sharing {
      (sharing.shared is none) == (mount.shared is none)
    }
  } by {
    wholes_share_by_value(mount, mount)
  }

  mountinfo.make_tree(mounts).at_risk(folder)
}

// No list or path can crash or hang a call, or the printing of its error.
pub fn ask_every_question(wholes: [Whole], renamed: [Linked], shared: [Propagated], path: [u8]) {
  claim never panics
  claim terminates

  ask_questions(wholes, path)
  ask_questions(renamed, path)
  _ = mountinfo.make_tree(wholes).at_risk(path) catch _ {}
  _ = mountinfo.make_tree(shared).at_risk(path) catch _ {}
}

fn ask_questions<R: Record + Copy>(mounts: [R], path: [u8]) {
  tree = mountinfo.make_tree(mounts) catch error {
    _ = "{error}"
    return
  }

  _ = tree.holder(path) catch error { _ = "{error}" }
  _ = tree.hidden()
  _ = tree.unmount_plan(path) catch error { _ = "{error}" }
}
