// What the watcher saves, and when.
import io
import ../model
import ../watcher {
  Watcher, fourth, meddler, older_core, padding, saving_watcher, spoil_z, stops, three,
}
import ../work_folder { append_unsynced, work }

with watcher

type SmallValue = Int where 1 <= it <= 40
type Delivery = append(List<SmallValue>) | withdraw

test "each stop comes with the model's core, in the order first seen, and nothing else is saved" (
  history: List<(Bool, Delivery)>,
) {
  needed = each(1, 3)
  var watcher = saving_watcher(needed), held = Map<Text, List<Int>>(), seen = Set<Int>()
  var expected: List<Int> = [49], was_enough = false
  for (is_first, delivery) in history {
    name = if is_first { "a" } else { "b" }
    match delivery {
      :append(values) => for value in values {
        append_unsynced(name, model.line_for(value))
        held.get_or_insert(name, []).push(value)
        seen.add(value)
      }
      :withdraw => {
        work().remove(name)
        held[name] = []
      }
    }

    core = model.core_of(held.values().flat_map(values => values))
    is_enough = core.size - model.count_primes(core) >= needed
    if is_enough and not was_enough { expected = seen.keys().filter(value => core.has(value)) }
    was_enough = is_enough
    expect stops(edit watcher) == is_enough
    expect io.read_text("core.txt").lines().map(line => line.cut(':').0.to_int())
      == expected.map(value => some(value))
  }
}

type Goal = Int where 1 <= it <= 4
type Turn = find_square | lose_square | restart(Goal, saves: Bool) | clear_stop | stop_by_hand

// Each run begins as README.md's script does, by removing the older core.
test "whatever earlier runs left, a script goes on when it has enough, and with its own core" (
  turns: List<Turn>,
) {
  var watcher = Watcher.new(1), squares = List<Int>(), is_by_hand = false
  var expected: List<Int>? = none, has_saved = false
  for at, turn in turns {
    match turn {
      :find_square => {
        work().save("{at.zero_pad(4)}", model.line_for((at + 2) * (at + 2)))
        squares.push((at + 2) * (at + 2))
      }
      :lose_square => if squares.pop() is some(square) {
        work().remove((square.isqrt() - 2).zero_pad(4))
      }
      :restart(goal, saves) => {
        watcher = if saves { saving_watcher(goal) } else { Watcher.new(goal) }
        io.remove("core.txt")
        expected = none
        has_saved = false
      }
      :clear_stop => {
        work().remove("STOP")
        is_by_hand = false
        has_saved = false
      }
      :stop_by_hand => {
        work().save("STOP", "stop, please\n")
        is_by_hand = true
      }
    }

    is_enough = squares.size >= watcher.needed_excess
    if is_enough and not is_by_hand and not has_saved and watcher.saver is not none {
      expected = squares
    }

    has_saved = is_enough
    stop = Fs.files.get("work/STOP").map(bytes => copy bytes)
    expect stops(edit watcher) == (is_enough or is_by_hand)
    if is_enough and stop is some(bytes) { expect work().read("STOP") == bytes }

    saved = Fs.files.get("core.txt").map(bytes => bytes.utf8_lossy())
    expect saved.map(text => text.lines().filter_map(line => line.cut(':').0.to_int())) == expected
  }
}

test "a file that's emptied during the audit isn't saved" {
  var watcher = saving_watcher(1)
  work().save("z", "#\n{three}{padding}")
  expect not stops(edit watcher)

  work().save("a", fourth)
  spoil_z()
  with Log = meddler("a", "") { expect not stops(edit watcher) }
  expect io.read_text("core.txt") == older_core
}

test "a disk that fills during the save keeps the older core, and has room for the stop file" {
  var watcher = saving_watcher(1)
  work().save("a", List.filled_by(300, n => model.line_for((n + 1) * (n + 1))).join(""))
  Fs.free_bytes = each(100, 1000, 4096)
  expect stops(edit watcher) and io.read_text("core.txt") == older_core
  expect Log.lines == ["enough: can't save core.txt: the disk is full"]
}

test "a save whose sync keeps failing is reported once, and made when the disk works" {
  var watcher = saving_watcher(1)
  work().save("a", three + fourth)
  folder = work()
  Fs.syncs_before_failure = 2  // The folder and its file.
  expect watcher.update(folder, :no_files) fails io.Error { path: "work/STOP", .. }

  // This leaves things as they'd be if only the core's disk had failed.
  Fs.syncs_before_failure = none
  work().save("STOP", "# enough relations to stop: files=1\n")
  for _ in 0..3 {
    Fs.failing_syncs = 1
    watcher.update(folder, :no_files)
    expect io.read_text("core.txt") == older_core
  }

  expect stops(edit watcher) and io.read_text("core.txt") == three + fourth
  expect Log.lines == ["enough: can't save core.txt: the system reported an error"]
}

test "whatever call fails at first, the save beside an earlier stop file is still tried" {
  var watcher = saving_watcher(1)
  work().save("STOP", "# enough relations to stop: earlier\n")
  work().save("a", three + fourth)
  folder = work()
  calls_before = each(0..=100)
  Fs.failing_calls = [calls_before]
  _ = watcher.update(folder, :no_files) catch _ {}
  if calls_before == 100 { expect not Fs.failing_calls.is_empty() }  // So no call was left out.

  Fs.failing_calls = []
  expect stops(edit watcher)
  expect io.read_text("core.txt") == three + fourth
    or Log.lines.any(line => line.contains("can't save"))
}
