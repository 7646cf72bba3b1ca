import system { FakeDisk }

with Fs, Disk, FileInfo, FileControl = FakeDisk.new()

// The workers' folder is below a hidden one, which hides nothing from the watcher.
const work: Path = ".job/work"

// Returns a follower that has read the workers' one relation.
fn set_up() -> Follower {
  for folder in ["work/node", "work/.out", "work2", "out"] {
    io.make_folders(system.any_path(".job/{folder}"))
  }

  io.save("{work}/a", "4: 2 2\n")
  file_details.make_symlink("work", ".job/alias")
  var follower = Follower.new()
  _ = follower.survey(io.Folder.open_to_read(work))
  follower
}

// Returns a path that leads to .job/`name`, by that many links.
fn path_to(name: Str, links: Int) -> Path {
  var path: Text = name
  for n in 0..links {
    file_details.make_symlink(system.any_path(path), ".job/.link{n}")
    path = ".link{n}"
  }

  system.any_path(".job/{path}")
}

test "a name among the workers' files is refused, however it's spelled" {
  _ = set_up()
  name = each("work/a", "work/core", "work/STOP", "work/node/core", "alias/a", "work/.out/../core")
  path = path_to(name, links: each(0..=2))
  expect CoreFile.new(path, each(work, ".job/alias", ".job/out/../work/")) fails CannotSave { .. }
}

test "any other name is saved to, and doesn't count as a copy" {
  var follower = set_up()
  name = each("work/.core", "work/.out/core", "work/node/.core", "work2/core", "work/../out/core")
  CoreFile.new(path_to(name, links: each(0..=2)), work).save(edit follower)
  expect io.read_text(system.any_path(".job/{name}")) == "4: 2^2\n"

  io.remove("{work}/a")
  expect follower.survey(io.Folder.open_to_read(work)).counts.relations == 0
}

test "a link into a missing folder is refused" {
  _ = set_up()
  expect CoreFile.new(path_to("missing/core", links: 1), work) fails CannotSave { .. }
}

test "a name that comes to lead to a worker's file isn't saved to" {
  var follower = set_up()
  file = CoreFile.new(".job/core", work)
  file_details.make_symlink("work/a", ".job/core")
  expect file.save(edit follower) fails CannotSave { .. }
  expect io.read_text("{work}/a") == "4: 2 2\n"
}
