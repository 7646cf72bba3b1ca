import system { FakeDisk, FakeStdout }
import ./output { Output }
import ./readers { Readers }

with Fs, Disk, FileInfo, FileControl = FakeDisk.new(),
  Console = FakeStdout.new(),
  Output = Readers {}

test "no stop file is written in a folder that was moved away or replaced" {
  io.make_folders("work")
  home = Home.open("work")
  home.folder.save("a", "4: 2 2\n")
  io.rename("work", "elsewhere")
  if each(false, true) { io.make_folders("work") }

  var watcher = Watcher.new(1)
  expect try_update(edit watcher, home, :no_files) fails CannotWatch { .. }
  expect not home.folder.exists("STOP")
}
