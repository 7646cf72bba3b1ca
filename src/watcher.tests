import file_details
import system { FakeDisk, FakeLog, FakeStdout }

with Fs, Disk, FileInfo, FileControl = FakeDisk.new(),
  Log = FakeLog.new(),
  Console = FakeStdout.new()

// These have an excess of 0, and 1 with the fourth.
const three = "6: 2 3\n10: 2 5\n15: 3 5\n"
const fourth = "30: 2 3 5\n"

fn work() -> io.Folder { io.Folder.open_or_create("work") }
fn printed() -> List<Text> { Console.out.utf8_lossy().lines().map(line => copy line) }

fn Watcher.stops(edit self) -> Bool {
  @update(work(), :no_files)
  work().exists("STOP")
}

test "the stop file comes with the last relation that's needed, and goes with it" {
  var watcher = Watcher.new(1)
  work().save("a", three)
  expect not watcher.stops()

  work().save("b", fourth)
  expect watcher.stops() and watcher.stops()
  expect work().read_text("STOP")
    == "# enough relations to stop: files=2 rejected=0 relations=4 core=4 primes=3 excess=1\n"

  work().remove("b")
  expect not watcher.stops()
  expect printed() == [
    "files=1 rejected=0 relations=3 core=3 primes=3 excess=0",
    "files=2 rejected=0 relations=4 core=4 primes=3 excess=1",
    "enough: wrote STOP",
    "files=1 rejected=0 relations=3 core=3 primes=3 excess=0",
    "no longer enough: removed STOP",
  ]
}

test "a later run keeps the stop file only if its own goal is met" {
  work().save("a", three + fourth)
  var first = Watcher.new(1), same = Watcher.new(1), stricter = Watcher.new(2)
  expect first.stops() and same.stops() and not stricter.stops()
}

test "somebody else's stop file is left alone, and isn't read as relations" {
  contents = each("", "stop, please\n", fourth, "x".repeat(5000))
  work().save("STOP", contents)
  work().save("a", each(three, three + fourth))
  var watcher = Watcher.new(1)
  expect watcher.stops() and work().read_text("STOP") == contents
  expect printed().size == 1 and printed()[0].starts_with("files=1 rejected=0")
}

test "a link at the stop file's name isn't followed" {
  work().save("a", three + fourth)
  file_details.make_symlink_below(work(), "STOP", "a")
  var watcher = Watcher.new(each(1, 2))
  expect watcher.stops() and work().read_text("a") == three + fourth and Log.lines.is_empty()
}

test "an edit that a quick look misses doesn't stop the workers" {
  padding = "#\n".repeat(200)
  work().save("a", three + padding)
  var watcher = Watcher.new(1)
  expect not watcher.stops()

  file = work().open_to_write("a")
  file.write_at(0, "#")
  file.add(fourth)
  expect not watcher.stops()
}

test "a stop file that outlasts a power cut has its relations with it" {
  work().open_to_write("a", durable: false).add(three + fourth)
  var watcher = Watcher.new(1)
  Disk.power_loss_after = each(0..12)
  _ = watcher.update(io.Folder.open_to_edit("work"), :no_files) catch _ {}
  Disk.restart(each(0..10))
  if io.exists("work/STOP") {
    expect io.read_text("work/a") == three + fourth and stop_file.inspect(work()) == :ours
  }
}

test "a log that's kept in the folder doesn't feed itself" {
  var watcher = Watcher.new(1)
  for _ in 0..5 {
    work().save("log", Console.out)
    expect not watcher.stops()
  }

  expect printed().size == 1
}

test "a subfolder that can't be read doesn't hold up the stop file" {
  work().save("a", three + fourth)
  work().make_folders("lost+found")
  file_details.chmod("work/lost+found", 0)
  var watcher = Watcher.new(1)
  expect watcher.stops() and Log.lines.size == 1
}
