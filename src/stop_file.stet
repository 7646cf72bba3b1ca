// The file whose presence tells the workers to stop. A person may make it too, so the watcher marks
// its own, and leaves any other alone.
import io

pub const name = "STOP"

// It's a comment, so a copy of the file does no harm among the relations.
const mark = "# enough relations to stop: "
const max_bytes = 1024

pub type Found = missing | ours | link | foreign

pub fn inspect(folder: io.Folder) -> Found {
  claim io.Folder.read called
  claim before io.Folder.read(_, path, _) { path == "STOP" }
  claim if fails { io.Folder.read failed _ }
  claim (succeeds and result is :missing) == io.Folder.read failed io.Error { reason: :missing, .. }
  claim (succeeds and result is :link) == io.Folder.read failed io.Error { reason: :link, .. }
  claim if succeeds {
    (result is :ours)
      == (last io.Folder.read returned contents
        and contents.starts_with("# enough relations to stop: "))
  }

  contents = folder.read(name, max_bytes) catch failure {
    return match failure.reason {
      :missing => :missing
      :link => :link
      :too_large | :is_folder | :not_file | :denied => :foreign
      else => fail failure
    }
  }

  if contents.starts_with(mark) { :ours } else { :foreign }
}

// The file appears whole, and never in place of another.
pub fn write(folder: io.Folder, summary: Str) {
  claim if succeeds { io.Folder.save_new returned _ }

  // It will be recognized later.
  claim before io.Folder.save_new(_, _, contents, _, _) {
    contents.starts_with("# enough relations to stop: ")
  }

  folder.save_new(name, "{mark}{summary}\n")
}

pub fn take_back(folder: io.Folder) {
  claim if succeeds { io.Folder.remove returned _ }

  folder.remove(name)
}
