// Somebody who moves files about while the program looks at them.
import system

// It's made just before the program's call number `call` that lists a folder or looks a file up.
pub data Move { call: Int, from: Text, to: Text }

pub type Mover { moves: List<Move>, calls: Int = 0 }

pub fn Mover.new(take moves: List<Move>) -> Mover { Mover { moves } }

fn Mover.count_call(edit self) {
  for move in @moves {
    if move.call == @calls {
      outcome = Fs.rename(:path(system.any_path(move.from)), :path(system.any_path(move.to)))
      if outcome is not :done { panic("{move.from} can be moved") }
    }
  }

  @calls += 1
}

pub Mover is FileInfo {
  forward id_of,
    open_parent,
    read_folder,
    read_link_in,
    disk_space,
    get_attribute,
    read_attributes,
    check_access,
    has_writer_in,
    real_path_of,
    take_cause,
    forget_causes,
    are_new_files_private

  fn stat(edit self, at: system.At, follow: Bool) -> FileInfo.stat {
    @count_call()
    FileInfo.stat(at, follow)
  }

  fn stat_of(edit self, file: system.OpenFile) -> FileInfo.stat_of {
    @count_call()
    FileInfo.stat_of(file)
  }

  fn read_names(edit self, folder: system.OpenFile, start: Bool) -> FileInfo.read_names {
    @count_call()
    FileInfo.read_names(folder, start)
  }
}
