// What a tree takes from a record. The claims on `make_tree` and its answers say the rest.

part of proved

pub data Linked { target: List<u8>, up: i8, id: u64 }
Linked is Record { id as :mount_id, up as :parent_id, target as :mount_point }

// Ids are compared as numbers, whatever their types, and a mount point is just the field's bytes.
pub proof fn wholes_are_linked_by_value(one: Whole, other: Whole) {
  claim if record.entry(one) returns mine and record.entry(other) returns theirs {
    (mine.id == theirs.id) == (one.mount_id == other.mount_id)
      and (mine.parent_id == theirs.id) == (i128(one.parent_id) == other.mount_id)
      and (mine.parent_id == theirs.parent_id) == (one.parent_id == other.parent_id)
      and mine.mount_point == one.mount_point.bytes
  }
}

pub proof fn renamed_are_linked_by_value(one: Linked, other: Linked) {
  claim if record.entry(one) returns mine and record.entry(other) returns theirs {
    (mine.id == theirs.id) == (one.id == other.id)
      and (mine.parent_id == theirs.id) == (i128(one.up) == other.id)
      and (mine.parent_id == theirs.parent_id) == (one.up == other.up)
      and mine.mount_point == one.target
  }
}

pub proof fn tree_errors_name_my_field(mounts: List<Linked>) {
  claim if mountinfo.make_tree(mounts) fails error {
    error.field == match error.problem {
      :bad_path(_) | :outside_parent => "target"
      :repeated_id => "id"
      :missing_parent | :parent_cycle => "up"
    }
  }
}

// No list or path can crash or hang a call, or the printing of its error.
pub fn ask_every_question(wholes: [Whole], renamed: [Linked], path: [u8]) {
  claim never panics
  claim terminates

  ask_questions(wholes, path)
  ask_questions(renamed, path)
  _ = mountinfo.make_tree(wholes).at_risk(path) catch _ {}
}

fn ask_questions<R: Record + Copy>(mounts: [R], path: [u8]) {
  tree = mountinfo.make_tree(mounts) catch error {
    _ = "{error}"
    return
  }

  _ = tree.holder(path) catch error { _ = "{error}" }
  _ = tree.hidden()
  _ = tree.unmount_plan(path) catch error { _ = "{error}" }
}
