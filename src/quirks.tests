// What happens on real disks, and not on the fake one.
import system { FileTime }
import unix
import ./mover { Mover }

pub type Quirk =
  | same_inode     // every open file has one inode number
  | stopped_clock  // every open file has one time
  | other_owners   // a file that we can't read looks like one that its owner can
  | moving(Mover)

pub Quirk is FileInfo {
  forward id_of,
    open_parent,
    read_folder,
    read_link_in,
    disk_space,
    get_attribute,
    read_attributes,
    check_access,
    has_writer_in,
    real_path_of,
    take_cause,
    forget_causes,
    are_new_files_private

  fn stat(edit self, at: system.At, follow: Bool) -> FileInfo.stat {
    @count_call()
    answer = FileInfo.stat(at, follow)
    :ok(metadata) = answer else return answer
    if self is not :other_owners { return answer }
    :ok(unix.Metadata { ..metadata, mode: metadata.mode | 0o400 })
  }

  fn stat_of(edit self, file: system.OpenFile) -> FileInfo.stat_of {
    @count_call()
    answer = FileInfo.stat_of(file)
    :ok(metadata) = answer else return answer
    if metadata.kind is not :file { return answer }

    tick = FileTime.from_seconds(0)
    match self {
      :same_inode => :ok(unix.Metadata { ..metadata, inode: 12 })
      :stopped_clock => :ok(unix.Metadata { ..metadata, modified: tick, changed: tick })
      :other_owners | :moving(_) => answer
    }
  }

  fn read_names(edit self, folder: system.OpenFile, start: Bool) -> FileInfo.read_names {
    @count_call()
    FileInfo.read_names(folder, start)
  }
}

fn Quirk.count_call(edit self) {
  if edit self is :moving(mover) { mover.count_call() }
}
