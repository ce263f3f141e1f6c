// Writes and reads as many mounts as Linux allows by default, and then two with huge columns.

import mountinfo

data Mount {
  mount_id: Int,
  mount_point: Text,
  options: List<List<u8>>,
  shared: Int?,
  super_options: List<Text>,
}

const default_mount_max = 100_000

fn reads_back(mounts: [Mount]) -> Bool {
  mountinfo.read_table<Mount>(mountinfo.write_table(mounts)) == mounts
}

fn main() -> u8 {
  many = List.filled_by(default_mount_max, id => Mount {
    mount_id: id,
    mount_point: "/var/lib/containers/my pod\t{id}/merged",
    options: ["ro".bytes, concat(["id={id},", [0xe9]])],
    shared: if id % 2 == 0 { id } else { none },
    super_options: ["rw", "lowerdir=/layers/{id},old"],
  })

  huge = Mount {
    mount_id: 1,
    mount_point: "/ \\\n".repeat(1_000_000),
    options: List.filled(1_000_000, concat(["a=\"b,", [0xe9]])),
    shared: none,
    super_options: List.filled(1_000_000, "a=\"b,c\""),
  }

  policies = Mount {
    mount_id: 2,
    mount_point: "/scratch",
    options: List.filled_by(1_000_000, at => concat([
      if at % 2 == 0 { "mpol=bind:0,2" } else { "3" },
    ])),
    shared: none,
    super_options: ["mpol=bind:0{",2-3".repeat(1_000_000)}", "4"],
  }

  if reads_back(many) and reads_back([huge, policies]) { return 0 }
  Log.line("a table didn't read back")
  1
}
