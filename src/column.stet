// The columns of a line, in the kernel's order:
//
//     36 35 98:0 /mnt1 /mnt2 rw,noatime shared:2 master:1 - ext3 /dev/root rw,errors=continue

// What a column holds. A tag is a number that a line may lack, and a flag is a tag with no value.
// `types` says what a field needs in order to hold it.
pub table Kind | types: Str {
  number       | "an integer type"
  text         | "Text or List<u8>"
  options      | "List<Text> or List<List<u8>>"
  tag          | "an optional integer type, such as Int?"
  flag         | "Bool"
}

pub table Column | kind: Kind {
  mount_id       | :number
  parent_id      | :number
  major          | :number
  minor          | :number
  root           | :text
  mount_point    | :text
  options        | :options
  shared         | :tag
  master         | :tag
  propagate_from | :tag
  unbindable     | :flag
  fs_type        | :text
  source         | :text
  super_options  | :options
}

// The columns that may stand between the options and the lone dash.
pub const tag_columns: [Column] = [:shared, :master, :propagate_from, :unbindable]
