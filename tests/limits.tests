// Misreadings that the input can't settle, which README.md's Limits warn of.

import mountinfo { read_line }

data Mount { mount_point: Text, options: List<Text>, source: Text, super_options: List<Text> }

test "a space that wasn't escaped shifts the columns" {
  old_folder = read_line<Mount>("3 1 0:1 / /mnt/scratch old rw - t t rw")
  expect old_folder.mount_point == "/mnt/scratch" and old_folder.options == ["old"]

  share = read_line<Mount>("31 21 0:23 / /data rw - cifs //host/my share ro,sec=ntlm")
  expect share.source == "//host/my" and share.super_options == ["share ro", "sec=ntlm"]
}

test "a node list that was cut short isn't noticed" {
  mount = read_line<Mount>("3 1 0:1 / /s rw - tmpfs tmpfs rw,mpol=bind:0,2,12-,noswap")
  expect mount.super_options == ["rw", "mpol=bind:0,2", "12-", "noswap"]
}
