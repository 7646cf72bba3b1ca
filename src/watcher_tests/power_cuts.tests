// A stop file that outlasts a power cut has its relations with it, and any saved core.
import file_details
import io
import random
import system
import ../follower { Audit, Follower }
import ../model
import ../stop_file
import ../watcher {
  Watcher, fourth, meddler, older_core, padding, saving_watcher, set_goal, stops, three,
}
import ../work_folder { append_unsynced, work }

with watcher

test "a stop file that outlasts a power cut has its relations with it" {
  work().open_to_write("a", durable: false).add(three + fourth)
  var watcher = Watcher.new(1)
  Disk.power_loss_after = each(0..12)
  _ = watcher.update(io.Folder.open_to_edit("work"), :no_files) catch _ {}
  Disk.restart(each(0..10))
  if io.exists("work/STOP") {
    expect io.read_text("work/a") == three + fourth and stop_file.inspect(work()) == :ours
  }
}

test "a stop file that outlasts a power cut has the whole core with it" {
  var watcher = saving_watcher(1)
  append_unsynced("a", three + fourth)
  changes = each(0..=30)
  Disk.power_loss_after = changes
  _ = watcher.update(io.Folder.open_to_edit("work"), :no_files) catch _ {}
  Disk.restart(each(0..10))
  if changes == 30 { expect io.exists("work/STOP") }  // So no change was left out.

  saved = io.read_text("core.txt")
  expect saved == three + fourth or saved == older_core and not io.exists("work/STOP")
}

test "relations that arrive during the audit don't stop the workers until they're synced" {
  work().save("b", "")
  work().save("z", "#\n{fourth}{three}{padding}")
  var watcher = Watcher.new(2)
  expect not stops(edit watcher)

  // A quick look misses that z has lost its fourth relation, which then arrives in b.
  work().save("a", "4: 2 2\n")
  work().open_to_write("z").write_at(2, "?")
  work().open_to_write("z").add("#\n")
  with Log = meddler("b", fourth) { watcher.update(work(), :no_files) }
  expect stops(edit watcher)

  Disk.restart(each(0..10))
  expect work().exists("STOP") and work().read_text("b") == fourth
}

test "relations on a second disk outlast a power cut too" {
  work().make_folders("disk")
  Fs.mount("work/disk")
  for n in 0..40 { work().save("disk/empty{n}", "") }
  work().open_to_write("disk/a", durable: false).add(three + fourth)
  var watcher = Watcher.new(1)
  expect stops(edit watcher)

  Disk.restart(each(0..10))
  expect work().read_text("disk/a") == three + fourth
}

test "a count after a power cut agrees with the stop file, wherever the files are" {
  work().make_folders("disk")
  Fs.mount("work/disk")
  Fs.syncs_like_mac = each(false, true)

  // Each file has one relation, and all are needed. Nothing has been synced, not even a folder.
  places = each("work", "work/a/b", "work/disk", "work work/a work/disk/a/b").words().list()
  needed = each(3, 40, 120)
  for n in 1..=needed {
    place = system.any_path(places[n % places.size])
    io.make_folders(place, durable: false)
    io.open_to_write("{place}/{n}", durable: false).add(model.line_for(n * n))
  }

  var watcher = Watcher.new(needed), next_run = Follower.new()
  expect stops(edit watcher)

  Disk.restart(each(0..4))
  expect work().exists("STOP") and next_run.survey(work()).counts.excess() == needed
}

test "a file with a bad line outlasts a power cut too" {
  append_unsynced("a", "4: 2 2\n12: 2 2 5\n")
  var watcher = Watcher.new(1)
  expect stops(edit watcher)

  Disk.restart(each(0..10))
  expect work().exists("STOP") and work().read_text("a") == "4: 2 2\n12: 2 2 5\n"
}

test "a file that was moved after it was read outlasts a power cut where it is now" {
  append_unsynced("a", "4: 2 2\n")
  var watcher = Watcher.new(2)
  expect not stops(edit watcher)

  io.make_folders("work/done", durable: false)
  io.rename("work/a", "work/done/a", durable: false)
  append_unsynced("b", "9: 3 3\n")
  expect stops(edit watcher)

  Disk.restart(each(0..10))
  expect work().exists("STOP") and work().read_text("done/a") == "4: 2 2\n"
}

// What a worker or a person may do to a file, or the watcher to the folder, before the last stop.
type Happening =
  | add_square
  | add_bad_lines
  | add_unfinished_line
  | rewrite
  | copy_file
  | link_file
  | move_file
  | move_folder
  | remove_file
  | hide_file
  | look(Audit)
  | stop_and_take_back

// The squares that the folder has, found without the program's help.
fn squares_on_disk(last_root: Int) -> List<Int> {
  names = Fs.files.keys().filter(name => name.starts_with("work/") and not name.contains("/."))
  lines = names.flat_map(name => Fs.files[name].split('\n').map(line => concat([line, "\n"])))
  List
    .filled_by(last_root, n => (n + 1) * (n + 1))
    .filter(square => lines.has(model.line_for(square).bytes))
}

test "whatever became of the files, a power cut can't keep the stop file and lose a relation" (
  history: List<Happening>,
  seed: u64,
) {
  var rng = random.new(seed), root = 1, deep = "work/node/0"
  var watcher = Watcher.new(1000), folder = work()
  for at, happening in history {
    io.make_folders(system.any_path(deep), durable: false)
    places = ["work", "work/node", deep[..]]
    file = system.any_path("{places[rng.below(3)]}/{rng.below(2)}.rels")
    other = system.any_path("{places[rng.below(3)]}/{rng.below(2)}.rels")

    // Only the watcher syncs, and most files have a relation that no other has.
    root += 1
    square = model.line_for(root * root)
    if not io.exists(file) { io.open_to_write(file, durable: false).add(square) }
    writer = io.open_to_write(file, durable: false)
    match happening {
      :add_square => writer.add("\n{square}")
      :add_bad_lines => writer.add("12: 2 2 5\n".repeat(1 + rng.below(5)))
      :add_unfinished_line => writer.add("12: 2")
      :rewrite => {
        writer.resize(0)
        writer.add(square)
      }
      :copy_file => io.save(other, io.read(file), durable: false)
      :link_file => if not io.exists(other) { file_details.make_hard_link(file, other) }
      :move_file => io.rename(file, other, durable: false)
      :move_folder => {
        moved = "work/{["", "node/"][rng.below(2)]}{at + 1}"
        io.rename(system.any_path(deep), system.any_path(moved), durable: false)
        deep = moved
      }
      :remove_file => io.remove(file, durable: false)
      :hide_file => io.rename(file, "work/.hidden", durable: false)
      :look(audit) => watcher.update(folder, audit)
      :stop_and_take_back => for goal in [0, 1000] {
        set_goal(edit watcher, goal)
        expect stops(edit watcher) == (goal == 0)
      }
    }

    if rng.below(3) == 0 { watcher.update(folder, :no_files) }
  }

  // The goal is set so that the last file meets it, and every relation is needed.
  append_unsynced("last", model.line_for(1))
  squares = squares_on_disk(root)
  set_goal(edit watcher, squares.size)
  expect stops(edit watcher)

  Disk.restart(each(0, 1 + rng.below(1000)))
  expect work().exists("STOP") and Set.of(squares_on_disk(root)).has_all(Set.of(squares))
}
