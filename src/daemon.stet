// The loop that keeps a watcher running. Each save is atomic, so a signal may just end it.
import file_watch { TreeWatch }
import io
import tasks
import unix
import ./complaints
import ./core_file { CoreFile }
import ./follower { Audit }
import ./polynomials { Polynomials }
import ./watcher { Watcher }

// Busy workers write all the time, so their lines are gathered for this long.
const rest = 1s
const audit_interval = 10m

pub data CannotWatch { message: Text }

// The folder that's followed, with the full path that it had at the start.
type Home { path: Path, folder: io.Folder, full_path: Text? }

pub fn run(
  path: Path,
  needed_excess: Int,
  poll: Duration,
  take job: Polynomials?,
  take core_file: CoreFile?,
) {
  home = Home.open(path)
  _lock = home.folder.lock(0s) catch io.Error { reason: :busy, .. } {
    fail CannotWatch { message: "another watcher is following {home.folder.name}" }
  }

  // The watch starts before the first look, so that no change falls between them.
  var changes = start_watch(path), watcher = Watcher.new(needed_excess, job, core_file)
  var next_audit = Clock.monotonic() + audit_interval, last_failure: io.Error? = none
  loop {
    invariant identical(watcher.saver?.file, old core_file)

    var audit = Audit.no_files
    if Clock.monotonic() >= next_audit {
      audit = :changed_files
      next_audit = Clock.monotonic() + audit_interval
    }

    // If a full disk ended the watcher, the workers would never be told to stop.
    failure = try_update(edit watcher, home, audit)
    if failure is some(cause) and failure != last_failure {
      complaints.log(cause.unquoted(), lead: "will try again: ")
    }

    last_failure = failure
    if tasks.sleep(rest) is not :woke { return }
    until_audit = max(next_audit - Clock.monotonic(), 0s)
    wait_for_change(edit changes, min(poll - rest, until_audit))
  }
}

fn try_update(edit watcher: Watcher, home: Home, audit: Audit) -> io.Error? {
  claim if succeeds { (result is none) == Watcher.update returned _ }

  {
    // The workers would never see a stop file in a folder that has lost its name.
    folder = home.reopen()
      else fail CannotWatch { message: "{home.folder.name} was removed or replaced" }

    watcher.update(folder, audit) catch failure {
      // If it were just dropped after a failed sync, Stet would warn of that, bypassing `Output`.
      _ = Disk.close(folder.handle)
      fail failure
    }

    none
  } catch io.Error(failure) {
    failure
  }
}

fn Home.open(take path: Path) -> Home {
  folder = io.Folder.open_to_edit(path)
  full_path = full_path_of(folder)
  Home { path, folder, full_path }
}

// Returns none if the folder is no longer in its place. Each try needs a handle of its own, since
// once a sync through one has failed, every later one does.
fn Home.reopen(self) -> io.Folder? {
  // A name such as `.` goes along with the folder, so it isn't enough that it still leads there.
  if full_path_of(@folder) != @full_path { return none }

  named = io.Folder.open_to_edit(@path) catch io.Error { reason: :missing | :not_folder, .. } {
    return none
  }

  if (try named.stat()).is_same_file(try @folder.stat()) { named } else { none }
}

// Returns none if the folder has been removed, or its path is too long for the system to give, or
// there's no /proc to ask.
fn full_path_of(folder: io.Folder) -> Text? {
  match FileInfo.real_path_of(folder.handle) {
    :ok(path) => path
    :failed(:missing | :invalid | :unsupported) => none
    :failed(reason) => fail folder.error("", reason)
  }
}

fn start_watch(path: Path) -> TreeWatch? {
  some(file_watch.watch_tree(path, [])) catch failure {
    log_polling(failure)
    none
  }
}

// inotify only shortens the wait. It hears nothing of what other machines write to a shared disk.
fn wait_for_change(edit changes: TreeWatch?, limit: Duration) {
  if edit changes is some(watch) {
    _ = tasks.limit_waits(limit, () => watch.next()) catch failure {
      log_polling(failure)
      changes = none
    }
  } else {
    _ = tasks.sleep(limit)
  }
}

fn log_polling(failure: io.Error) {
  complaints.log(failure.unquoted(), lead: "only polling, as inotify failed: ")
}
