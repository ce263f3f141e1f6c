import system { FakeDisk, FakeLog, FakeStdout }

test "the audit lists shared and stale mounts" {
  var disk = FakeDisk.new(), stdout = FakeStdout.new()
  disk.files["/proc/self/mountinfo"] = concat([
    "20 1 8:1 / / rw shared:1 - ext4 /dev/sda1 rw\n",
    "21 20 0:5 / /proc rw - proc proc rw\n",
    "22 20 8:1 /old//deleted /my\\040files rw master:1 - ext4 /dev/sda1 rw\n",
  ])
  code = with Console = edit stdout,
      Log = FakeLog.new(),
      Fs, Disk, FileInfo, FileControl = edit disk {
    main()
  }

  expect code == 0
  expect stdout.out.utf8_lossy().lines() == [
    "20 / shares events with group 1",
    "22 /my files gets events from group 1",
    "22 /my files is stale",
    "3 mounts checked",
  ]
}
