// The audit that comes before any change to the stop file, and what may happen during it.
import ../watcher { Watcher, fourth, meddler, padding, spoil_z, stops, three }
import ../work_folder { work }

with watcher

test "an edit that a quick look misses doesn't stop the workers" {
  work().save("a", three + padding)
  var watcher = Watcher.new(1)
  expect not stops(edit watcher)

  file = work().open_to_write("a")
  file.write_at(0, "#")
  file.add(fourth)
  expect not stops(edit watcher)
}

test "an edit that a quick look misses doesn't start the workers again" {
  work().save("a", "#{fourth}{three}{padding}")
  work().save("b", fourth)
  var watcher = Watcher.new(1)
  expect stops(edit watcher)

  // The fourth relation moves from b to the top of a.
  file = work().open_to_write("a")
  file.write_at(0, " ")
  file.add("#\n")
  work().remove("b")
  expect stops(edit watcher)
}

test "a file that's emptied during the audit doesn't stop the workers" {
  work().save("z", "#\n{three}{padding}")
  var watcher = Watcher.new(1)
  expect not stops(edit watcher)

  work().save("a", fourth)
  spoil_z()
  with Log = meddler("a", "") { expect not stops(edit watcher) }
}

test "a file that comes back during the audit keeps the workers stopped" {
  work().save("z", "#\n{three}{padding}")
  work().save("a", fourth)
  var watcher = Watcher.new(1)
  expect stops(edit watcher)

  work().remove("a")
  spoil_z()
  with Log = meddler("a", fourth) { expect stops(edit watcher) }
}

test "a stop file that somebody writes during the audit is left alone" {
  work().save("z", "#\n{three}{padding}")
  was_stopped = each(false, true)
  if was_stopped { work().save("a", fourth) }
  var watcher = Watcher.new(1)
  expect stops(edit watcher) == was_stopped

  if was_stopped { work().remove("a") } else { work().save("a", fourth) }
  spoil_z()
  with Log = meddler("STOP", "stop, please\n") { expect stops(edit watcher) }
  expect work().read_text("STOP") == "stop, please\n"
}

test "the stop file has the counts that the audit found" {
  work().save("z", "#\n{three}{padding}")
  var watcher = Watcher.new(1)
  expect not stops(edit watcher)

  work().save("a", fourth)
  spoil_z()
  expect stops(edit watcher) and work().read_text("STOP").contains(" rejected=1 ")
}
