// The watcher's saves of the core. Each comes just before it writes the stop file, unless one is
// owed.
import ./complaints
import ./core_file { CannotSave, CoreFile }
import ./follower { Follower }

pub type Saver {
  pub readonly file: CoreFile,
  pub readonly owed: Owed = :first_save,
  reported: CannotSave? = none,  // the last failure, which isn't reported twice in a row
}

// The save that's to be made even though a watcher's stop file stands.
pub type Owed =
  | nothing
  | first_save   // the stop file may be an earlier run's
  | another_try  // the save for this run's stop file failed, perhaps only in a sync

pub fn Saver.new(take file: CoreFile) -> Saver { Saver { file } }

// For when no earlier run's stop file stands.
pub fn Saver.cancel_first_save(edit self) {
  if @owed is :first_save { @owed = :nothing }
}

// A failure is only logged, since the workers have to be told to stop all the same.
pub fn Saver.save(edit self, edit follower: Follower) {
  was_owed = replace(edit @owed, :nothing)
  @file.save(edit follower) catch failure {
    if failure.may_be_sync and was_owed is not :first_save { @owed = :another_try }
    if @reported != failure { complaints.log(failure.message) }
    @reported = failure
  }
}

// For when the stop file stands after a save. Unless that save is to be tried again, the next is
// for another stop, and is news even if it fails in the same way.
pub fn Saver.finish_stop(edit self) {
  if @owed is :nothing { @reported = none }
}
