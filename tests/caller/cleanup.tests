// Tests README.md's cleanup, which test/cleanup.sh puts beside this. Whatever has been bound where,
// a kernel that runs the cleanup's commands keeps every mount that's outside the folder.

import exec { FakeExec, FakeStreams, Script, Scripts }
import system { FakeDisk, FakeLog, FakeStdout }
import ./fake_kernel { random_kernel, scratch }

with Exec, Scripts = FakeExec.new(), Net = FakeStreams.new(), Console = FakeStdout.new()
with Log = FakeLog.new(), Fs, Disk, FileInfo, FileControl = FakeDisk.new()

test "the cleanup removes no mount outside its folder" (seed: u64) {
  var kernel = random_kernel(seed)
  outside = kernel.ids_outside(scratch)
  Fs.files["table"] = kernel.mountinfo().into_bytes()
  Exec.register("./umount", Script {})
  code = main()

  for call in Exec.calls { kernel.unmount(call[3]) }
  expect kernel.ids_outside(scratch) == outside
  expect code == 0 or (Exec.calls.is_empty() and not Console.out.is_empty())
}
