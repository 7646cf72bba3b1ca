import file_details
import random
import system { FakeDisk, FakeLog, FakeStdout }
import unix
import ./model
import ./mover { Move, Mover }
import ./quirks { Quirk }
import ./readers { Readers }
import ./work_folder { append_unsynced, work }

with Fs, Disk, FileInfo, FileControl = FakeDisk.new(),
  Log = FakeLog.new(),
  Console = FakeStdout.new(),
  Output = Readers {}

// These have an excess of 0, and 1 with the fourth.
const three = "6: 2 3\n10: 2 5\n15: 3 5\n"
const fourth = "30: 2 3 5\n"

// A quick look at a file that has grown doesn't reach back past this.
const padding: Text = "#\n".repeat(200)

const link_warning =
  "enough: STOP is a link, which workers may not see and the watcher won't replace"

fn printed() -> List<Text> { Console.out.utf8_lossy().lines().map(line => copy line) }

fn Watcher.stops(edit self) -> Bool {
  @update(work(), :no_files)
  work().exists("STOP")
}

test "the stop file comes with the last relation that's needed, and goes with it" {
  var watcher = Watcher.new(1)
  work().save("a", three)
  expect not watcher.stops()

  work().save("b", fourth)
  expect watcher.stops() and watcher.stops()
  expect work().read_text("STOP")
    == "# enough relations to stop: files=2 rejected=0 relations=4 core=4 primes=3 excess=1\n"

  work().remove("b")
  expect not watcher.stops()
  expect printed() == [
    "files=1 rejected=0 relations=3 core=3 primes=3 excess=0",
    "files=2 rejected=0 relations=4 core=4 primes=3 excess=1",
    "enough: wrote STOP",
    "files=1 rejected=0 relations=3 core=3 primes=3 excess=0",
    "no longer enough: removed STOP",
  ]
}

test "a later run keeps the stop file only if its own goal is met" {
  work().save("a", three + fourth)
  var first = Watcher.new(1), same = Watcher.new(1), stricter = Watcher.new(2)
  expect first.stops() and same.stops() and not stricter.stops()
}

test "somebody else's stop file is left alone, and isn't read as relations" {
  contents = each(
    "",
    "stop, please\n",
    fourth,
    "x".repeat(5000),
    "# stopped for the night\n",
    "# enough relations to stop:\n",
    "# it said: # enough relations to stop: files=1\n",
  )

  work().save("STOP", contents)
  work().save("a", each(three, three + fourth))
  var watcher = Watcher.new(1)
  expect watcher.stops() and work().read_text("STOP") == contents
  expect printed().size == 1 and printed()[0].starts_with("files=1 rejected=0")
}

test "a folder or an unreadable file at the stop file's name is left alone" {
  work().save("a", each(three, three + fourth))
  if each(false, true) {
    work().make_folders("STOP")
  } else {
    work().save("STOP", "stop, please\n", mode: 0o200)
  }

  var watcher = Watcher.new(1)
  expect watcher.stops()
}

test "somebody else's stop file outlasts a failure of any call" {
  work().save("a", each(three, three + fourth))
  work().save("STOP", "stop, please\n")
  folder = work()
  var watcher = Watcher.new(1)
  calls_before = each(0..=40)
  Fs.failing_calls = [calls_before]
  _ = watcher.update(folder, :no_files) catch _ {}
  if calls_before == 40 { expect not Fs.failing_calls.is_empty() }  // So no call was left out.

  Fs.failing_calls = []
  expect work().read_text("STOP") == "stop, please\n"
}

test "a link at the stop file's name isn't followed" {
  work().save("a", three + fourth)
  file_details.make_symlink_below(work(), "STOP", "a")
  var watcher = Watcher.new(each(1, 2))
  expect watcher.stops() and work().read_text("a") == three + fourth
  expect Log.lines == [link_warning]
}

test "a broken link at the stop file's name is warned of once, and left alone" {
  file_details.make_symlink_below(work(), "STOP", "nowhere")
  var watcher = Watcher.new(1)
  watcher.update(work(), :no_files)
  expect Log.lines == [link_warning]

  work().save("a", "4: 2 2\n")
  watcher.update(work(), :no_files)
  expect Log.lines == [link_warning] and file_details.link_target("work/STOP") == "nowhere".bytes

  work().remove("STOP")
  expect watcher.stops() and stop_file.inspect(work()) == :ours
}

table Target  | path: Str {
  missing     | "nowhere"
  itself      | "STOP"
  worker_file | "a"
  folder      | "."
  marked_file | ".marked"
}

type Meddling = put_link(Target) | put_file | clear | toggle_enough

test "any link at the stop file's name is warned of once while it stays, and nothing else is" (
  meddlings: List<Meddling>,
) {
  work().save(".marked", "# enough relations to stop: files=1\n")
  var watcher = Watcher.new(1), is_enough = false, link: Target? = none, has_file = false
  for meddling in meddlings {
    had_link = link is not none
    if meddling is not :toggle_enough {
      work().remove("STOP")
      link = none
      has_file = meddling is :put_file
    }

    match meddling {
      :put_link(target) => {
        file_details.make_symlink_below(work(), "STOP", target.path)
        link = target
      }
      :put_file => work().save("STOP", "stop, please\n")
      :clear => {}
      :toggle_enough => is_enough = not is_enough
    }

    work().save("a", if is_enough { three + fourth } else { three })
    Log.lines = []
    watcher.update(work(), :no_files)
    if link is some(target) {
      expect file_details.link_target("work/STOP") == target.path.bytes
      expect Log.lines == if had_link { [] } else { [link_warning] }
    } else {
      expect Log.lines.is_empty() and work().exists("STOP") == (is_enough or has_file)
    }
  }
}

test "an edit that a quick look misses doesn't stop the workers" {
  work().save("a", three + padding)
  var watcher = Watcher.new(1)
  expect not watcher.stops()

  file = work().open_to_write("a")
  file.write_at(0, "#")
  file.add(fourth)
  expect not watcher.stops()
}

test "an edit that a quick look misses doesn't start the workers again" {
  work().save("a", "#{fourth}{three}{padding}")
  work().save("b", fourth)
  var watcher = Watcher.new(1)
  expect watcher.stops()

  // The fourth relation moves from b to the top of a.
  file = work().open_to_write("a")
  file.write_at(0, " ")
  file.add("#\n")
  work().remove("b")
  expect watcher.stops()
}

test "a removed file's relations don't live on in a new file that gets its inode" {
  common = List.filled_by(101, n => model.line_for(1000 + n)).join("")
  work().save("a", "4: 2 2\n{common}")
  var watcher = Watcher.new(29)
  expect watcher.stops()

  // The fake disk never gives out an inode again, but this looks just the same.
  work().rename("a", "b")
  work().open_to_write("b").write_at(0, "# none\n{common}# end\n")
  expect not watcher.stops()
  expect printed().last_items(2) == [
    "files=1 rejected=0 relations=101 core=48 primes=20 excess=28",
    "no longer enough: removed STOP",
  ]
}

// Overwrites a file when a bad line is logged, which is in the middle of a look.
type Meddler { folder: io.Folder, name: Text, contents: Text }

Meddler is Log {
  forward record, is_enabled

  fn line(self, _line: LogLine) {
    {
      file = @folder.open_to_write(@name, durable: false)
      file.resize(0)
      file.add(@contents)
    } catch _ {
      panic("the disk works")
    }
  }
}

fn meddler(name: Str, contents: Str) -> Meddler { Meddler { folder: work(), name, contents } }

// Gives z a bad line that only an audit will find, after it has been through the other files.
fn spoil_z() {
  file = work().open_to_write("z")
  file.write_at(0, "?")
  file.add("#\n")
}

test "a file that's emptied during the audit doesn't stop the workers" {
  work().save("z", "#\n{three}{padding}")
  var watcher = Watcher.new(1)
  expect not watcher.stops()

  work().save("a", fourth)
  spoil_z()
  with Log = meddler("a", "") { expect not watcher.stops() }
}

test "a file that comes back during the audit keeps the workers stopped" {
  work().save("z", "#\n{three}{padding}")
  work().save("a", fourth)
  var watcher = Watcher.new(1)
  expect watcher.stops()

  work().remove("a")
  spoil_z()
  with Log = meddler("a", fourth) { expect watcher.stops() }
}

test "a stop file that somebody writes during the audit is left alone" {
  work().save("z", "#\n{three}{padding}")
  was_stopped = each(false, true)
  if was_stopped { work().save("a", fourth) }
  var watcher = Watcher.new(1)
  expect watcher.stops() == was_stopped

  if was_stopped { work().remove("a") } else { work().save("a", fourth) }
  spoil_z()
  with Log = meddler("STOP", "stop, please\n") { expect watcher.stops() }
  expect work().read_text("STOP") == "stop, please\n"
}

test "the stop file has the counts that the audit found" {
  work().save("z", "#\n{three}{padding}")
  var watcher = Watcher.new(1)
  expect not watcher.stops()

  work().save("a", fourth)
  spoil_z()
  expect watcher.stops() and work().read_text("STOP").contains(" rejected=1 ")
}

test "a stop file that outlasts a power cut has its relations with it" {
  work().open_to_write("a", durable: false).add(three + fourth)
  var watcher = Watcher.new(1)
  Disk.power_loss_after = each(0..12)
  _ = watcher.update(io.Folder.open_to_edit("work"), :no_files) catch _ {}
  Disk.restart(each(0..10))
  if io.exists("work/STOP") {
    expect io.read_text("work/a") == three + fourth and stop_file.inspect(work()) == :ours
  }
}

test "a copy is reported as one more file, and nothing else" {
  work().save("a", three)
  var watcher = Watcher.new(1)
  expect not watcher.stops()

  work().save("b", three)
  expect not watcher.stops()
  expect printed().last() == "files=2 rejected=0 relations=3 core=3 primes=3 excess=0"
}

test "a log that's kept in the folder doesn't feed itself" {
  var watcher = Watcher.new(1)
  for _ in 0..5 {
    work().save("log", Console.out)
    expect not watcher.stops()
  }

  expect printed().size == 1
}

test "a reader that's behind ends up with the present number of bad lines" {
  work().save("a", three)
  var watcher = Watcher.new(1)
  expect not watcher.stops()

  work().open_to_write("a").add("rubbish\n")
  with Output = Readers { are_behind: true } { expect not watcher.stops() and not watcher.stops() }
  expect printed()[1..] == ["files=1 rejected=1 relations=3 core=3 primes=3 excess=0"]
}

test "a subfolder that can't be read doesn't hold up the stop file" {
  work().save("a", three + fourth)
  work().make_folders("lost+found")
  file_details.chmod("work/lost+found", 0)
  var watcher = Watcher.new(1)
  expect watcher.stops() and Log.lines.size == 1
}

test "the stop file stays while the files are tidied into another folder" {
  work().make_folders("done")
  work().make_folders("todo")
  for n in 1..=40 { work().save("todo/{n}", "{1 << n}: 2^{n}\n") }
  var watcher = Watcher.new(39)
  expect watcher.stops()

  mover = Mover.new(List.filled_by(40, n => {
    Move { call: 12 * n, from: "work/todo/{40 - n}", to: "work/done/{40 - n}" }
  }))

  with FileInfo = Quirk.moving(mover) {
    while work().exists("todo/1") { expect watcher.stops() }
  }
}

test "moving files within the folder is no news, wherever and whenever it's done" (seed: u64) {
  mover = Mover.drawn(seed, calls: each(20, 150))
  var watcher = Watcher.new(8)
  expect watcher.stops()

  before = printed()
  with FileInfo = Quirk.moving(mover) {
    for _ in 0..6 { expect watcher.stops() }
  }

  expect printed() == before
}

test "another user's private file doesn't hold up the stop file" {
  work().save("a", three + fourth)
  work().save(each("b", ".b.swp"), "", mode: 0o200)
  var watcher = Watcher.new(1)
  with FileInfo = Quirk.other_owners { expect watcher.stops() }
}

type Clutter = private_file | private_folder | sealed_folder | link | broken_link | pipe

test "nothing else in the folder holds up the stop file" {
  // Many files are synced in another way than a few are, if the disk allows it.
  for n in 0..each(1, 40) { work().save("a{n}", three + fourth, mode: 0o444) }
  Fs.syncs_like_mac = each(false, true)

  work().make_folders("node/.old")
  name = each("b", ".b", "node/b", "node/.old/b")
  match each(Clutter.all) {
    :private_file => work().save(name, fourth, mode: 0o200)
    :private_folder => work().make_folders(name, mode: 0)
    :sealed_folder => {
      work().make_folders(name)
      work().save("{name}/c", fourth)
      file_details.chmod(system.any_path("work/{name}"), 0o400)
    }
    :link => file_details.make_symlink_below(work(), name, ".")
    :broken_link => file_details.make_symlink_below(work(), name, "nowhere")
    :pipe => file_details.make_pipe(system.any_path("work/{name}"), 0o644)
  }

  var watcher = Watcher.new(1)
  with FileInfo = Quirk.other_owners { expect watcher.stops() }
}

test "relations that arrive during the audit don't stop the workers until they're synced" {
  work().save("b", "")
  work().save("z", "#\n{fourth}{three}{padding}")
  var watcher = Watcher.new(2)
  expect not watcher.stops()

  // A quick look misses that z has lost its fourth relation, which then arrives in b.
  work().save("a", "4: 2 2\n")
  work().open_to_write("z").write_at(2, "?")
  work().open_to_write("z").add("#\n")
  with Log = meddler("b", fourth) { watcher.update(work(), :no_files) }
  expect watcher.stops()

  Disk.restart(each(0..10))
  expect work().exists("STOP") and work().read_text("b") == fourth
}

test "relations on a second disk outlast a power cut too" {
  work().make_folders("disk")
  Fs.mount("work/disk")
  for n in 0..40 { work().save("disk/empty{n}", "") }
  work().open_to_write("disk/a", durable: false).add(three + fourth)
  var watcher = Watcher.new(1)
  expect watcher.stops()

  Disk.restart(each(0..10))
  expect work().read_text("disk/a") == three + fourth
}

test "a count after a power cut agrees with the stop file, wherever the files are" {
  work().make_folders("disk")
  Fs.mount("work/disk")
  Fs.syncs_like_mac = each(false, true)

  // Each file has one relation, and all are needed. Nothing has been synced, not even a folder.
  places = each("work", "work/a/b", "work/disk", "work work/a work/disk/a/b").words().list()
  needed = each(3, 40, 120)
  for n in 1..=needed {
    place = system.any_path(places[n % places.size])
    io.make_folders(place, durable: false)
    io.open_to_write("{place}/{n}", durable: false).add(model.line_for(n * n))
  }

  var watcher = Watcher.new(needed), next_run = Follower.new()
  expect watcher.stops()

  Disk.restart(each(0..4))
  expect work().exists("STOP") and next_run.survey(work()).counts.excess() == needed
}

test "a file with a bad line outlasts a power cut too" {
  append_unsynced("a", "4: 2 2\n12: 2 2 5\n")
  var watcher = Watcher.new(1)
  expect watcher.stops()

  Disk.restart(each(0..10))
  expect work().exists("STOP") and work().read_text("a") == "4: 2 2\n12: 2 2 5\n"
}

test "a file that was moved after it was read outlasts a power cut where it is now" {
  append_unsynced("a", "4: 2 2\n")
  var watcher = Watcher.new(2)
  expect not watcher.stops()

  io.make_folders("work/done", durable: false)
  io.rename("work/a", "work/done/a", durable: false)
  append_unsynced("b", "9: 3 3\n")
  expect watcher.stops()

  Disk.restart(each(0..10))
  expect work().exists("STOP") and work().read_text("done/a") == "4: 2 2\n"
}

// What a worker or a person may do to a file, or the watcher to the folder, before the last stop.
type Happening =
  | add_square
  | add_bad_lines
  | add_unfinished_line
  | rewrite
  | copy_file
  | link_file
  | move_file
  | move_folder
  | remove_file
  | hide_file
  | look(Audit)
  | stop_and_take_back

// The squares that the folder has, found without the program's help.
fn squares_on_disk(last_root: Int) -> List<Int> {
  names = Fs.files.keys().filter(name => name.starts_with("work/") and not name.contains("/."))
  lines = names.flat_map(name => Fs.files[name].split('\n').map(line => concat([line, "\n"])))
  List
    .filled_by(last_root, n => (n + 1) * (n + 1))
    .filter(square => lines.has(model.line_for(square).bytes))
}

test "whatever became of the files, a power cut can't keep the stop file and lose a relation" (
  history: List<Happening>,
  seed: u64,
) {
  var rng = random.new(seed), root = 1, deep = "work/node/0"
  var watcher = Watcher.new(1000), folder = work()
  for at, happening in history {
    io.make_folders(system.any_path(deep), durable: false)
    places = ["work", "work/node", deep[..]]
    file = system.any_path("{places[rng.below(3)]}/{rng.below(2)}.rels")
    other = system.any_path("{places[rng.below(3)]}/{rng.below(2)}.rels")

    // Only the watcher syncs, and most files have a relation that no other has.
    root += 1
    square = model.line_for(root * root)
    if not io.exists(file) { io.open_to_write(file, durable: false).add(square) }
    writer = io.open_to_write(file, durable: false)
    match happening {
      :add_square => writer.add("\n{square}")
      :add_bad_lines => writer.add("12: 2 2 5\n".repeat(1 + rng.below(5)))
      :add_unfinished_line => writer.add("12: 2")
      :rewrite => {
        writer.resize(0)
        writer.add(square)
      }
      :copy_file => io.save(other, io.read(file), durable: false)
      :link_file => if not io.exists(other) { file_details.make_hard_link(file, other) }
      :move_file => io.rename(file, other, durable: false)
      :move_folder => {
        moved = "work/{["", "node/"][rng.below(2)]}{at + 1}"
        io.rename(system.any_path(deep), system.any_path(moved), durable: false)
        deep = moved
      }
      :remove_file => io.remove(file, durable: false)
      :hide_file => io.rename(file, "work/.hidden", durable: false)
      :look(audit) => watcher.update(folder, audit)
      :stop_and_take_back => for goal in [0, 1000] {
        watcher.needed_excess = goal
        expect watcher.stops() == (goal == 0)
      }
    }

    if rng.below(3) == 0 { watcher.update(folder, :no_files) }
  }

  // The goal is set so that the last file meets it, and every relation is needed.
  append_unsynced("last", model.line_for(1))
  squares = squares_on_disk(root)
  watcher.needed_excess = squares.size
  expect watcher.stops()

  Disk.restart(each(0, 1 + rng.below(1000)))
  expect work().exists("STOP") and Set.of(squares_on_disk(root)).has_all(Set.of(squares))
}

const older_core = "49: 7^2\n"

fn saving_watcher(needed_excess: Int) -> Watcher {
  io.make_folders("work")
  io.save("core.txt", older_core)
  Watcher.new(needed_excess, core_file: CoreFile.new("core.txt", "work"))
}

test "a stop file that outlasts a power cut has the whole core with it" {
  var watcher = saving_watcher(1)
  append_unsynced("a", three + fourth)
  changes = each(0..=30)
  Disk.power_loss_after = changes
  _ = watcher.update(io.Folder.open_to_edit("work"), :no_files) catch _ {}
  Disk.restart(each(0..10))
  if changes == 30 { expect io.exists("work/STOP") }  // So no change was left out.

  saved = io.read_text("core.txt")
  expect saved == three + fourth or saved == older_core and not io.exists("work/STOP")
}

test "a disk that fills during the save keeps the older core, and has room for the stop file" {
  var watcher = saving_watcher(1)
  work().save("a", List.filled_by(300, n => model.line_for((n + 1) * (n + 1))).join(""))
  Fs.free_bytes = each(100, 1000, 4096)
  expect watcher.stops() and io.read_text("core.txt") == older_core
  expect Log.lines == ["enough: can't save core.txt: the disk is full"]
}

test "a save whose sync keeps failing is reported once, and made when the disk works" {
  var watcher = saving_watcher(1)
  work().save("a", three + fourth)
  folder = work()
  Fs.syncs_before_failure = 2  // The folder and its file.
  expect watcher.update(folder, :no_files) fails io.Error { path: "work/STOP", .. }

  // This leaves things as they'd be if only the core's disk had failed.
  Fs.syncs_before_failure = none
  work().save("STOP", "# enough relations to stop: files=1\n")
  for _ in 0..3 {
    Fs.failing_syncs = 1
    watcher.update(folder, :no_files)
    expect io.read_text("core.txt") == older_core
  }

  expect watcher.stops() and io.read_text("core.txt") == three + fourth
  expect Log.lines == ["enough: can't save core.txt: the system reported an error"]
}

test "whatever call fails at first, the save beside an earlier stop file is still tried" {
  var watcher = saving_watcher(1)
  work().save("STOP", "# enough relations to stop: earlier\n")
  work().save("a", three + fourth)
  folder = work()
  calls_before = each(0..=100)
  Fs.failing_calls = [calls_before]
  _ = watcher.update(folder, :no_files) catch _ {}
  if calls_before == 100 { expect not Fs.failing_calls.is_empty() }  // So no call was left out.

  Fs.failing_calls = []
  expect watcher.stops()
  expect io.read_text("core.txt") == three + fourth
    or Log.lines.any(line => line.contains("can't save"))
}

test "a file that's emptied during the audit isn't saved" {
  var watcher = saving_watcher(1)
  work().save("z", "#\n{three}{padding}")
  expect not watcher.stops()

  work().save("a", fourth)
  spoil_z()
  with Log = meddler("a", "") { expect not watcher.stops() }
  expect io.read_text("core.txt") == older_core
}

type SmallValue = Int where 1 <= it <= 40
type Delivery = append(List<SmallValue>) | withdraw

test "each stop comes with the model's core, in the order first seen, and nothing else is saved" (
  history: List<(Bool, Delivery)>,
) {
  needed = each(1, 3)
  var watcher = saving_watcher(needed), held = Map<Text, List<Int>>(), seen = Set<Int>()
  var expected: List<Int> = [49], was_enough = false
  for (is_first, delivery) in history {
    name = if is_first { "a" } else { "b" }
    match delivery {
      :append(values) => for value in values {
        append_unsynced(name, model.line_for(value))
        held.get_or_insert(name, []).push(value)
        seen.add(value)
      }
      :withdraw => {
        work().remove(name)
        held[name] = []
      }
    }

    core = model.core_of(held.values().flat_map(values => values))
    is_enough = core.size - model.count_primes(core) >= needed
    if is_enough and not was_enough { expected = seen.keys().filter(value => core.has(value)) }
    was_enough = is_enough
    expect watcher.stops() == is_enough
    expect io.read_text("core.txt").lines().map(line => line.cut(':').0.to_int())
      == expected.map(value => some(value))
  }
}

type Goal = Int where 1 <= it <= 4
type Turn = find_square | lose_square | restart(Goal, saves: Bool) | clear_stop | stop_by_hand

// Each run begins as README.md's script does, by removing the older core.
test "whatever earlier runs left, a script goes on when it has enough, and with its own core" (
  turns: List<Turn>,
) {
  var watcher = Watcher.new(1), squares = List<Int>(), is_by_hand = false
  var expected: List<Int>? = none, has_saved = false
  for at, turn in turns {
    match turn {
      :find_square => {
        work().save("{at.zero_pad(4)}", model.line_for((at + 2) * (at + 2)))
        squares.push((at + 2) * (at + 2))
      }
      :lose_square => if squares.pop() is some(square) {
        work().remove((square.isqrt() - 2).zero_pad(4))
      }
      :restart(goal, saves) => {
        watcher = if saves { saving_watcher(goal) } else { Watcher.new(goal) }
        io.remove("core.txt")
        expected = none
        has_saved = false
      }
      :clear_stop => {
        work().remove("STOP")
        is_by_hand = false
        has_saved = false
      }
      :stop_by_hand => {
        work().save("STOP", "stop, please\n")
        is_by_hand = true
      }
    }

    is_enough = squares.size >= watcher.needed_excess
    if is_enough and not is_by_hand and not has_saved and watcher.saver is not none {
      expected = squares
    }

    has_saved = is_enough
    stop = Fs.files.get("work/STOP").map(bytes => copy bytes)
    expect watcher.stops() == (is_enough or is_by_hand)
    if is_enough and stop is some(bytes) { expect work().read("STOP") == bytes }

    saved = Fs.files.get("core.txt").map(bytes => bytes.utf8_lossy())
    expect saved.map(text => text.lines().filter_map(line => line.cut(':').0.to_int())) == expected
  }
}
