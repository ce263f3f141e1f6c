// Audits a mount table. It lists the mounts that pass mount events to or from others, and those
// whose files were deleted beneath them.

import io
import mountinfo
import system

type MountId = Int where 0 <= it <= 0xffff_ffff

// The paths are bytes, so that a name which isn't UTF-8 doesn't stop the audit.
data Mount { mount_id: MountId, root: List<u8>, mount_point: List<u8>, shared: Int?, master: Int? }

fn findings(mount: Mount) -> List<LogLine> {
  var found = List<LogLine>()
  if mount.shared is some(group) { found.push("shares events with group {group}") }
  if mount.master is some(group) { found.push("gets events from group {group}") }
  if mount.root.ends_with("//deleted") { found.push("is stale") }
  found
}

fn main() {
  mounts = mountinfo.read_table<Mount>(io.read("/proc/self/mountinfo"))
  for mount in mounts {
    // A path may hold newlines and terminal escapes, and `Console.line` quotes one that does.
    path = system.decode_file_name(mount.mount_point)
    for finding in findings(mount) { Console.line("{mount.mount_id} {path} {finding}") }
  }

  Console.print("{mounts.size.with_noun("mount", "mounts")} checked")
}
