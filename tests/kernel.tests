// Checks the reader against lines that are printed as the kernel prints them. The printer here
// shares no code with the package.

import mountinfo { ReadError, read_table }

data Mount {
  mount_id: u16,
  parent_id: u32,
  major: u16,
  minor: u32,
  root: List<u8>,
  mount_point: Text,
  options: List<Text>,
  shared: u32?,
  master: u32?,
  propagate_from: u32?,
  unbindable: Bool,
  fs_type: Text,
  source: Text,
  super_options: List<Text>,
}

// With so few pieces, a text often looks like an escape, a tag or the dash.
table Piece | text: Str {
  space     | " "
  tab       | "\t"
  newline   | "\n"
  carriage  | "\r"
  backslash | `\`
  digits    | "040"
  dash      | "-"
  hash      | "#"
  comma     | ","
  quote     | `"`
  tag       | "shared:7"
  accent    | "é"
}

table Mode | text: Str {
  bind     | "bind"
  many     | "prefer (many)"
  weighted | "weighted interleave=relative"
  balanced | "bind=static|balancing"
}

// Each range is a first node, and how many more follow it.
data Policy { mode: Mode, range: (u8, u8), more_ranges: List<(u8, u8)> }

data Sample {
  ids: (u16, u32, u16, u32),
  groups: (u32?, u32?, u32?),
  unbindable: Bool,
  path: List<Piece>,
  source: List<Piece>,
  has_label: Bool,
  policy: Policy?,
  has_unknown_tag: Bool,
}

fn spelled(pieces: [Piece]) -> Text { pieces.map(piece => piece.text).join("") }

fn option_of(policy: Policy) -> Text {
  ranges = ([policy.range] + policy.more_ranges).map(((first, more)) => if more == 0 {
    "{first}"
  } else {
    "{first}-{Int(first) + more}"
  })

  "mpol={policy.mode.text}:{ranges.join(",")}"
}

fn mount_of(sample: Sample) -> Mount {
  (mount_id, parent_id, major, minor) = sample.ids
  (shared, master, propagate_from) = sample.groups
  path = "/{spelled(sample.path)}"
  var super_options: List<Text> = ["rw", "lowerdir={path}", "ro"]
  if sample.policy is some(policy) { super_options.insert(2, option_of(policy)) }
  if sample.has_label { super_options.insert(1, `context="u:r:t:s0:c1,c2"`) }
  Mount {
    mount_id,
    parent_id,
    major,
    minor,
    root: "{path}//deleted".into_bytes(),
    mount_point: path,
    options: ["rw", "relatime"],
    shared,
    master,
    propagate_from,
    unbindable: sample.unbindable,
    fs_type: "fuse.{spelled(sample.source)}",
    source: spelled(sample.source),
    super_options,
  }
}

fn mangled(text: Str, also: Str = "") -> Text {
  var word = ""
  for char in text.chars {
    is_special = " \t\n\\{also}".contains("{char}")
    word.add(if is_special { "\\{Int(char).to_radix(8, 3)}" } else { "{char}" })
  }

  word
}

fn printed_option(option: Str) -> Text {
  if option.starts_with("mpol=") { return option }
  mangled(option, also: if option.starts_with("context=") { "" } else { "," })
}

// The id is given apart, so that it can be one that Mount refuses.
fn printed(sample: Sample, id: Int) -> Text {
  mount = mount_of(sample)
  var line = "{id} {mount.parent_id} {mount.major}:{mount.minor}"
  line.add(" {mangled(mount.root.utf8_lossy())} {mangled(mount.mount_point)} rw,relatime")
  if mount.shared is some(group) { line.add(" shared:{group}") }
  if sample.has_unknown_tag { line.add(" shared_later:x") }
  if mount.master is some(group) { line.add(" master:{group}") }
  if mount.propagate_from is some(group) { line.add(" propagate_from:{group}") }
  if mount.unbindable { line.add(" unbindable") }
  options = mount.super_options.map(option => printed_option(option))
  "{line} - {mangled(mount.fs_type, "#")} {mangled(mount.source, "#")} {options.join(",")}"
}

fn table_of(samples: [Sample]) -> Text {
  samples.map(sample => "{printed(sample, sample.ids.0)}\n").join("")
}

test "a table from the kernel reads as the mounts that it was printed from" (
  samples: List<Sample>,
) {
  expect read_table<Mount>(table_of(samples)) == samples.map(sample => mount_of(sample))
}

test "so does its capture through a terminal" (samples: List<Sample>) {
  captured = table_of(samples).replace("\n", "\r\n")
  expect read_table<Mount>(captured) == samples.map(sample => mount_of(sample))
}

test "a bad line is reported wherever it stands" (before: List<Sample>, bad: Sample) {
  line = printed(bad, 65_536)
  expect read_table<Mount>("{table_of(before)}{line}\nnonsense\n") fails ReadError(error)
    and error.line_number == before.size + 1
    and error.line == line.bytes
    and error.field == "mount_id"
}
