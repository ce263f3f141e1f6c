import system { FakeDisk, FakeLog, FakeStdout }

// Returns the lines that the audit prints for this table.
fn audit(mounts: [Str]) -> List<Text> {
  var disk = FakeDisk.new(), stdout = FakeStdout.new()
  disk.files["/proc/self/mountinfo"] = "{mounts.join("\n")}\n".into_bytes()
  code = with Console = edit stdout,
      Log = FakeLog.new(),
      Fs, Disk, FileInfo, FileControl = edit disk {
    main()
  }

  expect code == 0
  stdout.out.utf8_lossy().lines().map(line => "{line}")
}

test "the audit lists shared and stale mounts" {
  printed = audit([
    "20 1 8:1 / / rw shared:1 - ext4 /dev/sda1 rw",
    "21 20 0:5 / /proc rw - proc proc rw",
    `22 20 8:1 /old//deleted /my\040files rw master:1 - ext4 /dev/sda1 rw`,
  ])
  expect printed == [
    "20 / shares events with group 1",
    `22 "/my files" gets events from group 1`,
    `22 "/my files" is stale`,
    "3 mounts checked",
  ]
}

test "a mount's name can't add a finding, or erase one from the screen" {
  name = each(`/x\01220\040/\040is\040stale\012`, "/x\u{1b}[1A\u{1b}[2K", "/x\r")
  printed = audit(["22 20 8:1 / {name} rw shared:1 - ext4 /dev/sda1 rw"])
  expect printed.size == 2 and not printed[0].chars.any(char => char.is_unsafe_to_print())
}
