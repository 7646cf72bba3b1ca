// Keeps the stop file in step with the relations in a folder.
import io
import ./core_file { CannotSave, CoreFile }
import ./follower { Audit, Follower, Status }
import ./output { Output }
import ./polynomials { Polynomials }
import ./saver { Owed, Saver }
import ./stop_file

pub type Watcher {
  pub readonly needed_excess: Int,
  pub readonly saver: Saver?,
  follower: Follower,
  printed: Status? = none,
  saw_link: Bool = false,
}

type Step = leave | write | take_back | only_save

table step_for(found: stop_file.Found, is_enough: Bool, owes_save: Bool) -> Step {
  :missing | true  | _    => :write
  :ours    | false | _    => :take_back
  :ours    | true  | true => :only_save
  _        | _     | _    => :leave
}

pub fn Watcher.new(
  needed_excess: Int,
  take job: Polynomials? = none,
  take core_file: CoreFile? = none,
) -> Watcher {
  claim (result.owed() is :first_save) == (result.saver is not none)

  Watcher {
    needed_excess,
    saver: core_file.map(file => Saver.new(file)),
    follower: Follower.new(job),
  }
}

fn Watcher.owed(self) -> Owed { @saver?.owed else :nothing }

spec fn excess_in(seen: Status) -> Int { seen.counts.core_relations - seen.counts.core_primes }

// Says that every file has been audited, and that a quick look came after that.
spec fn was_confirmed() -> Bool {
  Follower.catch_up(audit: :all_files) returned _
    and last Follower.catch_up(audit: kind) returned _
    and kind is :no_files
}

spec fn was_always_ours() -> Bool {
  not any stop_file.inspect returned found { found is not :ours }
}

pub fn Watcher.update(edit self, folder: io.Folder, audit: Audit) {
  claim @needed_excess == old @needed_excess and identical(@saver?.file, (old @saver)?.file)

  claim before stop_file.write(_, _) {
    last Follower.catch_up returned seen and excess_in(seen) >= old @needed_excess
  }

  claim before stop_file.take_back(_) {
    last Follower.catch_up returned seen and excess_in(seen) < old @needed_excess
  }

  // The relations that have been made to outlast a power cut are enough by themselves.
  claim before stop_file.write(_, _) { was_confirmed() and Follower.sync returned _ }
  claim before Follower.sync(_, _) {
    last Follower.catch_up(audit: kind) returned seen
      and kind is :all_files
      and excess_in(seen) >= old @needed_excess
  }

  claim before stop_file.take_back(_) { was_confirmed() and last stop_file.inspect returned :ours }

  // A save is over before the stop file appears. It's of a core that has enough, and it's only
  // begun beside a stop file if that's a watcher's, and a save is owed.
  claim before stop_file.write(_, _) {
    (old @saver) is none or CoreFile.save returned _ or CoreFile.save failed _
  }

  claim before CoreFile.save(_, follower) {
    last Follower.catch_up returned seen
      and follower.has_counts(seen.counts)
      and excess_in(seen) >= old @needed_excess
  }

  claim before CoreFile.save(_, _) {
    was_confirmed()
      and stop_file.write never called
      and (last stop_file.inspect returned :missing
        or last stop_file.inspect returned :ours and (old self).owed() is not :nothing)
  }

  claim CoreFile.save.calls.size <= 1

  // The first save is owed until it's been tried, or the earlier stop file has gone.
  claim (@owed() is :first_save)
    == ((old self).owed() is :first_save and CoreFile.save never called and was_always_ours())

  // Another is owed after a sync has failed, unless that was in the first.
  claim (@owed() is :another_try)
    == ((old self).owed() is :another_try and CoreFile.save never called
      or CoreFile.save failed CannotSave { may_be_sync: true, .. }
        and not ((old self).owed() is :first_save and was_always_ours()))

  // What's owed is tried as soon as there's enough.
  claim if succeeds and (old self).owed() is not :nothing {
    CoreFile.save called
      or (any Follower.catch_up returned seen { excess_in(seen) < old @needed_excess })
      or not was_always_ours()
  }

  // It always looks, and it has to change the stop file unless something that it saw says not to.
  claim if succeeds {
    Follower.catch_up returned _ and stop_file.inspect returned _
  }

  claim if succeeds {
    stop_file.write returned _
      or (any Follower.catch_up returned seen { excess_in(seen) < old @needed_excess })
      or (any stop_file.inspect returned found { found is not :missing })
  }

  claim if succeeds {
    stop_file.take_back returned _
      or (any Follower.catch_up returned seen { excess_in(seen) >= old @needed_excess })
      or (any stop_file.inspect returned found { found is not :ours })
  }

  // It never gives up of its own accord.
  claim if fails {
    Follower.catch_up failed _
      or stop_file.inspect failed _
      or io.Folder.sync_all failed _
      or io.Folder.save_new failed _
      or io.Folder.remove failed _
  }

  glance = @look(folder, audit)
  step = @next_step(folder, glance)
  if step is :leave { return }

  // Workers that have stopped may be hard to start again. So every file is audited, and what the
  // audit found has to outlast a power cut if the stop file does. Both can take a while, so a quick
  // look has the last word.
  audited = @look(folder, :all_files)
  if @next_step(folder, audited) != step { return }

  if step is :write { @follower.sync(folder) }
  status = @look(folder, :no_files)
  if @next_step(folder, status) != step { return }

  // The stop file is left untouched, so that no worker resumes.
  if step is :only_save {
    edit saver = @saver else panic("only a saver owes a save")
    saver.save(edit @follower)
    saver.finish_stop()
    return
  }

  // Saving the core can take a while too, so it's followed by one more look.
  if step is :write and edit @saver is some(saver) {
    saver.save(edit @follower)
    if @next_step(folder, @look(folder, :no_files)) != step { return }
  }

  if step is :write {
    stop_file.write(folder, status.summary())
    if edit @saver is some(saver) { saver.finish_stop() }
    Output.print(:stop_file, "enough: wrote {stop_file.name}")
  } else {
    stop_file.take_back(folder)
    Output.print(:stop_file, "no longer enough: removed {stop_file.name}")
  }
}

fn Watcher.look(edit self, folder: io.Folder, audit: Audit) -> Status {
  status = @follower.catch_up(folder, audit)

  // Bad lines alone aren't news. If this output goes to a file in the folder, each line of it is
  // one. But a reader that's behind has to end up with the present counts.
  is_news = @printed?.counts != status.counts or @printed?.files != status.files
  if is_news or @printed != status and Output.is_behind_on(:counts) {
    Output.print(:counts, status.summary())
    @printed = status
  }

  status
}

fn Watcher.next_step(edit self, folder: io.Folder, status: Status) -> Step {
  found = stop_file.inspect(folder)
  if found is :link and not @saw_link {
    Log.line("enough: STOP is a link, which workers may not see and the watcher won't replace")
  }

  @saw_link = found is :link
  if found is not :ours and edit @saver is some(saver) { saver.cancel_first_save() }
  step_for(found, status.counts.is_enough(@needed_excess), @owed() is not :nothing)
}
