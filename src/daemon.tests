import system { FakeDisk, FakeStdout }
import ./output { Output }
import ./readers { Readers }

with Fs, Disk, FileInfo, FileControl = FakeDisk.new(),
  Console = FakeStdout.new(),
  Output = Readers {}

test "no stop file is written in a folder that was moved away or replaced" {
  folder = io.Folder.open_or_create("work")
  folder.save("a", "4: 2 2\n")
  io.rename("work", "elsewhere")
  if each(false, true) { io.make_folders("work") }

  var watcher = Watcher.new(1)
  expect try_update(edit watcher, "work", folder, :no_files) fails CannotWatch { .. }
  expect not folder.exists("STOP")
}
