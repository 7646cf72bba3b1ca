// Keeps the stop file in step with the relations in a folder.
import io
import ./core_file { CannotSave, CoreFile }
import ./follower { Audit, Follower, Status }
import ./output { Output }
import ./polynomials { Polynomials }
import ./saver { Owed, Saver }
import ./stop_file

pub type Watcher {
  pub readonly needed_excess: Int,
  pub readonly saver: Saver?,
  follower: Follower,
  printed: Status? = none,
  saw_link: Bool = false,
}
  // The goal and the file to save to never change.
  claim every method {
    @needed_excess == old @needed_excess and identical(@saver?.file, (old @saver)?.file)
  }

// What a look found.
data Findings { status: Status, stop_file: stop_file.Found }

type Step = leave | write | take_back | only_save

table step_for(found: stop_file.Found, is_enough: Bool, owes_save: Bool) -> Step {
  :missing | true  | _    => :write
  :ours    | false | _    => :take_back
  :ours    | true  | true => :only_save
  _        | _     | _    => :leave
}

pub fn Watcher.new(
  needed_excess: Int,
  take job: Polynomials? = none,
  take core_file: CoreFile? = none,
) -> Watcher {
  claim (result.owed() is :first_save) == (result.saver is not none)

  Watcher {
    needed_excess,
    saver: core_file.map(file => Saver.new(file)),
    follower: Follower.new(job),
  }
}

fn Watcher.owed(self) -> Owed { @saver?.owed else :nothing }

// Takes a look, and then the step that it calls for. Workers that have stopped may be hard to start
// again, so each step first has to be confirmed by an audit of every file. That can take a while,
// so a quick look has the last word.
pub fn Watcher.update(edit self, folder: io.Folder, audit: Audit) {
  // It always looks, and it has to take each step unless something that it saw says not to.
  claim if succeeds {
    Follower.catch_up returned _ and stop_file.inspect returned _
  }

  claim if succeeds {
    stop_file.write returned _ or saw_too_little(old @needed_excess) or not saw_only(:missing)
  }

  claim if succeeds {
    stop_file.take_back returned _ or saw_enough(old @needed_excess) or not saw_only(:ours)
  }

  claim if succeeds and (old self).owed() is not :nothing {
    CoreFile.save called or saw_too_little(old @needed_excess) or not saw_only(:ours)
  }

  // It saves no more than once, and remembers what's still owed.
  claim CoreFile.save.calls.size <= 1
  claim @owed() == still_owed((old self).owed())

  // It never gives up of its own accord.
  claim if fails {
    Follower.catch_up failed _
      or stop_file.inspect failed _
      or io.Folder.sync_all failed _
      or io.Folder.save_new failed _
      or io.Folder.remove failed _
  }

  glance = @look(folder, audit)
  match @next_step(glance) {
    :leave => {}
    :write => @write_stop(folder)
    :take_back => @take_back_stop(folder)
    :only_save => @save_beside_stop(folder)
  }
}

fn Watcher.write_stop(edit self, folder: io.Folder) {
  claim before stop_file.write(_, _) { was_confirmed() and last_saw_enough(old @needed_excess) }

  // The relations that have been made to outlast a power cut are enough by themselves.
  claim before stop_file.write(_, _) { Follower.sync returned _ }
  claim before Follower.sync(_, _) {
    last Follower.catch_up(audit: kind) returned seen
      and kind is :all_files
      and excess_in(seen) >= old @needed_excess
  }

  // A save is over before the stop file appears.
  claim before stop_file.write(_, _) {
    (old @saver) is none or CoreFile.save returned _ or CoreFile.save failed _
  }

  claim before CoreFile.save(_, follower) {
    is_fit_to_save(follower, old @needed_excess) and last stop_file.inspect returned :missing
  }

  if not @confirms(:write, folder, :all_files) { return }
  @follower.sync(folder)
  findings = @look(folder, :no_files)
  if @next_step(findings) is not :write { return }

  // Saving the core can take a while too, so it's followed by one more look.
  if edit @saver is some(saver) {
    saver.save(edit @follower)
    if not @confirms(:write, folder, :no_files) { return }
  }

  stop_file.write(folder, findings.status.summary())
  if edit @saver is some(saver) { saver.finish_stop() }
  Output.print(:stop_file, "enough: wrote {stop_file.name}")
}

fn Watcher.take_back_stop(edit self, folder: io.Folder) {
  claim before stop_file.take_back(_) {
    was_confirmed()
      and last stop_file.inspect returned :ours
      and last Follower.catch_up returned seen
      and excess_in(seen) < old @needed_excess
  }

  if not @confirms(:take_back, folder, :all_files) { return }
  if not @confirms(:take_back, folder, :no_files) { return }
  stop_file.take_back(folder)
  Output.print(:stop_file, "no longer enough: removed {stop_file.name}")
}

// The stop file is left untouched, so that no worker resumes.
fn Watcher.save_beside_stop(edit self, folder: io.Folder) {
  claim before CoreFile.save(_, follower) {
    is_fit_to_save(follower, old @needed_excess)
      and last stop_file.inspect returned :ours
      and (old self).owed() is not :nothing
  }

  if not @confirms(:only_save, folder, :all_files) { return }
  if not @confirms(:only_save, folder, :no_files) { return }
  edit saver = @saver else panic("only a saver owes a save")
  saver.save(edit @follower)
  saver.finish_stop()
}

// Takes another look, and returns true if that calls for the same step.
fn Watcher.confirms(edit self, step: Step, folder: io.Folder, audit: Audit) -> Bool {
  findings = @look(folder, audit)
  @next_step(findings) == step
}

fn Watcher.next_step(self, findings: Findings) -> Step {
  is_enough = findings.status.counts.is_enough(@needed_excess)
  step_for(findings.stop_file, is_enough, @owed() is not :nothing)
}

// Catches up with the workers' files and the stop file, and reports what's new.
fn Watcher.look(edit self, folder: io.Folder, audit: Audit) -> Findings {
  status = @follower.catch_up(folder, audit)
  @print_counts(status)

  found = stop_file.inspect(folder)
  @warn_of_link(found)
  if found is not :ours and edit @saver is some(saver) { saver.cancel_first_save() }
  Findings { status, stop_file: found }
}

// Bad lines alone aren't news. If this output goes to a file in the folder, each line of it is one.
// But a reader that's behind has to end up with the present counts.
fn Watcher.print_counts(edit self, status: Status) {
  is_news = @printed?.counts != status.counts or @printed?.files != status.files
  if is_news or @printed != status and Output.is_behind_on(:counts) {
    Output.print(:counts, status.summary())
    @printed = status
  }
}

fn Watcher.warn_of_link(edit self, found: stop_file.Found) {
  if found is :link and not @saw_link {
    Log.line("enough: STOP is a link, which workers may not see and the watcher won't replace")
  }

  @saw_link = found is :link
}

// The rest are the terms that the claims use. Most ask about the calls that have been made so far.

spec fn excess_in(seen: Status) -> Int { seen.counts.core_relations - seen.counts.core_primes }

spec fn saw_enough(goal: Int) -> Bool {
  any Follower.catch_up returned seen { excess_in(seen) >= goal }
}

spec fn saw_too_little(goal: Int) -> Bool {
  any Follower.catch_up returned seen { excess_in(seen) < goal }
}

spec fn last_saw_enough(goal: Int) -> Bool {
  last Follower.catch_up returned seen and excess_in(seen) >= goal
}

spec fn saw_only(expected: stop_file.Found) -> Bool {
  not any stop_file.inspect returned found { found != expected }
}

// Says that every file has been audited, and that a quick look came after that.
spec fn was_confirmed() -> Bool {
  Follower.catch_up(audit: :all_files) returned _
    and last Follower.catch_up(audit: kind) returned _
    and kind is :no_files
}

// Says that the follower has the latest look's core, which is confirmed to have enough, and that no
// stop file has been written ahead of it.
spec fn is_fit_to_save(follower: Follower, goal: Int) -> Bool {
  was_confirmed()
    and stop_file.write never called
    and last Follower.catch_up returned seen
    and follower.has_counts(seen.counts)
    and excess_in(seen) >= goal
}

// The first save is owed until it's been tried, or the earlier stop file has gone. Another is owed
// after a sync has failed, unless that was in the first.
spec fn still_owed(owed: Owed) -> Owed {
  if owed is :first_save and saw_only(:ours) {
    if CoreFile.save called { :nothing } else { :first_save }
  } else if CoreFile.save failed CannotSave { may_be_sync: true, .. }
      or owed is :another_try and CoreFile.save never called {
    :another_try
  } else {
    :nothing
  }
}
