// The stop file is right while files move about, and whatever else is in the folder.
import file_details
import system
import ../model
import ../mover { Move, Mover }
import ../quirks { Quirk }
import ../watcher { Watcher, fourth, printed, stops, three }
import ../work_folder { work }

with watcher

test "a removed file's relations don't live on in a new file that gets its inode" {
  common = List.filled_by(101, n => model.line_for(1000 + n)).join("")
  work().save("a", "4: 2 2\n{common}")
  var watcher = Watcher.new(29)
  expect stops(edit watcher)

  // The fake disk never gives out an inode again, but this looks just the same.
  work().rename("a", "b")
  work().open_to_write("b").write_at(0, "# none\n{common}# end\n")
  expect not stops(edit watcher)
  expect printed().last_items(2) == [
    "files=1 rejected=0 relations=101 core=48 primes=20 excess=28",
    "no longer enough: removed STOP",
  ]
}

test "the stop file stays while the files are tidied into another folder" {
  work().make_folders("done")
  work().make_folders("todo")
  for n in 1..=40 { work().save("todo/{n}", "{1 << n}: 2^{n}\n") }
  var watcher = Watcher.new(39)
  expect stops(edit watcher)

  mover = Mover.new(List.filled_by(40, n => {
    Move { call: 12 * n, from: "work/todo/{40 - n}", to: "work/done/{40 - n}" }
  }))

  with FileInfo = Quirk.moving(mover) {
    while work().exists("todo/1") { expect stops(edit watcher) }
  }
}

test "moving files within the folder is no news, wherever and whenever it's done" (seed: u64) {
  mover = Mover.drawn(seed, calls: each(20, 150))
  var watcher = Watcher.new(8)
  expect stops(edit watcher)

  before = printed()
  with FileInfo = Quirk.moving(mover) {
    for _ in 0..6 { expect stops(edit watcher) }
  }

  expect printed() == before
}

test "a subfolder that can't be read doesn't hold up the stop file" {
  work().save("a", three + fourth)
  work().make_folders("lost+found")
  file_details.chmod("work/lost+found", 0)
  var watcher = Watcher.new(1)
  expect stops(edit watcher) and Log.lines.size == 1
}

test "another user's private file doesn't hold up the stop file" {
  work().save("a", three + fourth)
  work().save(each("b", ".b.swp"), "", mode: 0o200)
  var watcher = Watcher.new(1)
  with FileInfo = Quirk.other_owners { expect stops(edit watcher) }
}

type Clutter = private_file | private_folder | sealed_folder | link | broken_link | pipe

test "nothing else in the folder holds up the stop file" {
  // Many files are synced in another way than a few are, if the disk allows it.
  for n in 0..each(1, 40) { work().save("a{n}", three + fourth, mode: 0o444) }
  Fs.syncs_like_mac = each(false, true)

  work().make_folders("node/.old")
  name = each("b", ".b", "node/b", "node/.old/b")
  match each(Clutter.all) {
    :private_file => work().save(name, fourth, mode: 0o200)
    :private_folder => work().make_folders(name, mode: 0)
    :sealed_folder => {
      work().make_folders(name)
      work().save("{name}/c", fourth)
      file_details.chmod(system.any_path("work/{name}"), 0o400)
    }
    :link => file_details.make_symlink_below(work(), name, ".")
    :broken_link => file_details.make_symlink_below(work(), name, "nowhere")
    :pipe => file_details.make_pipe(system.any_path("work/{name}"), 0o644)
  }

  var watcher = Watcher.new(1)
  with FileInfo = Quirk.other_owners { expect stops(edit watcher) }
}
