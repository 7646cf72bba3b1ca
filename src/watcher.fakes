// What the tests in watcher_tests/ share. They run the watcher on a fake disk, an update at a time.
import system { FakeDisk, FakeLog, FakeStdout }
import unix
import ./readers { Readers }
import ./work_folder { work }

with Fs, Disk, FileInfo, FileControl = FakeDisk.new(),
  Log = FakeLog.new(),
  Console = FakeStdout.new(),
  Output = Readers {}

// These have an excess of 0, and 1 with the fourth.
pub const three = "6: 2 3\n10: 2 5\n15: 3 5\n"
pub const fourth = "30: 2 3 5\n"

// A quick look at a file that has grown doesn't reach back past this.
pub const padding: Text = "#\n".repeat(200)

pub const older_core = "49: 7^2\n"

pub fn saving_watcher(needed_excess: Int) -> Watcher {
  io.make_folders("work")
  io.save("core.txt", older_core)
  Watcher.new(needed_excess, core_file: CoreFile.new("core.txt", "work"))
}

// Has the watcher update once, and returns true if there's a stop file then.
pub fn stops(edit watcher: Watcher) -> Bool {
  watcher.update(work(), :no_files)
  work().exists("STOP")
}

pub fn set_goal(edit watcher: Watcher, excess: Int) { watcher.needed_excess = excess }

pub fn printed() -> List<Text> { Console.out.utf8_lossy().lines().map(line => copy line) }

// Overwrites a file when a bad line is logged, which is in the middle of a look.
pub type Meddler { folder: io.Folder, name: Text, contents: Text }

pub Meddler is Log {
  forward record, is_enabled

  fn line(self, _line: LogLine) {
    {
      file = @folder.open_to_write(@name, durable: false)
      file.resize(0)
      file.add(@contents)
    } catch _ {
      panic("the disk works")
    }
  }
}

pub fn meddler(name: Str, contents: Str) -> Meddler { Meddler { folder: work(), name, contents } }

// Gives z a bad line that only an audit will find, after it has been through the other files.
pub fn spoil_z() {
  file = work().open_to_write("z")
  file.write_at(0, "?")
  file.add("#\n")
}
