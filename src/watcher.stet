// Keeps the stop file in step with the relations in a folder.
import io
import ./follower { Audit, Follower, Status }
import ./stop_file

pub type Watcher { needed_excess: Int, follower: Follower, printed: Status? = none }

pub fn Watcher.new(needed_excess: Int) -> Watcher {
  Watcher { needed_excess, follower: Follower.new() }
}

pub fn Watcher.update(edit self, folder: io.Folder, audit: Audit) {
  claim before stop_file.write(_, _) {
    last Follower.catch_up returned seen
      and seen.counts.core_relations - seen.counts.core_primes >= old @needed_excess
  }

  claim before stop_file.take_back(_) {
    last Follower.catch_up returned seen
      and seen.counts.core_relations - seen.counts.core_primes < old @needed_excess
  }

  claim before stop_file.take_back(_) { last stop_file.inspect returned :ours }

  glance = @look(folder, audit)
  step = @next_step(folder, glance)
  if step is :leave { return }

  // Workers that have stopped may be hard to start again. So their relations have to outlast a
  // power cut if the stop file does, and every file is audited. That can take a while, so a quick
  // look has the last word.
  if step is :write { folder.sync_tree() }
  _ = @look(folder, :all_files)
  status = @look(folder, :no_files)
  if @next_step(folder, status) != step { return }

  if step is :write {
    stop_file.write(folder, status.summary())
    Console.print("enough: wrote {stop_file.name}")
  } else {
    stop_file.take_back(folder)
    Console.print("no longer enough: removed {stop_file.name}")
  }
}

fn Watcher.look(edit self, folder: io.Folder, audit: Audit) -> Status {
  status = @follower.catch_up(folder, audit)

  // Bad lines alone aren't news. If this output goes to a file in the folder, each line of it is
  // one.
  if @printed?.counts != status.counts or @printed?.files != status.files {
    Console.print(status.summary())
    @printed = status
  }

  status
}

fn Watcher.next_step(self, folder: io.Folder, status: Status) -> stop_file.Step {
  stop_file.next_step(stop_file.inspect(folder), status.counts.is_enough(@needed_excess))
}
