import cli
import io
import ./complaints
import ./core_file { CannotSave, CoreFile }
import ./daemon { CannotWatch }
import ./follower { Follower }
import ./output { Logger, Outlets, Output }
import ./polynomials { Polynomials }
import ./standard_streams { RealStreams, Streams }
import ./stop_file
import ./watcher { Watcher }

// Follows the relations that workers write to a folder, and says when there are enough.
type Command =
  | watch(folder: cli.File, Watching)  // keep FOLDER/STOP in step with the relations
  | count(folder: cli.File, Goal)  // print the counts, and exit with 0 if there's enough, or else 1
  | core(folder: cli.File, Listing)  // print the useful relations

data Watching {
  excess: Excess = default_excess,  // how many more relations than primes the core needs
  poll: Poll = 10s,  // how often to look for changes that inotify doesn't report
  poly: cli.File? = none,  // read a number field siever's lines, for the polynomials in FILE
  save: cli.File? = none,  // save the core in FILE before each STOP, or beside an earlier one
}

data Goal {
  excess: Excess = default_excess,  // how many more relations than primes the core needs
  poly: cli.File? = none,  // read a number field siever's lines, for the polynomials in FILE
  save: cli.File? = none,  // save the core in FILE, if there's enough
}

data Listing {
  poly: cli.File? = none,  // read a number field siever's lines, for the polynomials in FILE
}

Command is cli.Cli

Watching is cli.Cli {
  excess as "--excess N", poll as "--poll DURATION", poly as "--poly FILE", save as "--save FILE"
}

Goal is cli.Cli {
  excess as "--excess N", poly as "--poly FILE", save as "--save FILE"
}

Listing is cli.Cli { poly as "--poly FILE" }

type Excess = Int where it >= 1
type Poll = Duration where it >= 1s

data BadPolynomials { message: Text }

const default_excess = 64
const not_enough: u8 = 1
const trouble: u8 = 2

// The stop file is all that's changed through the folder, and only the watcher's steps do that.
claim before io.Folder.save_new(_, name, _, _, _) { name == "STOP" }
claim before io.Folder.remove(_, name, _) { name == "STOP" }
claim never uses io.Folder.save_new except [stop_file.write]
claim never uses io.Folder.remove except [stop_file.take_back]
claim never uses stop_file.write except [Watcher.write_stop]
claim never uses stop_file.take_back except [Watcher.take_back_stop]

// Nothing is removed unless it has just been read, and had the watcher's mark.
claim before io.Folder.remove(_, _, _) {
  last io.Folder.read(path: name) returned contents
    and name == "STOP"
    and contents.starts_with("# enough relations to stop: ")
}

// The watcher goes by the command line, in each update and in each of its steps.
claim before Watcher.update(watcher, _, _) { is_as_asked(watcher) }
claim before Watcher.write_stop(watcher, _) { is_as_asked(watcher) }
claim before Watcher.take_back_stop(watcher, _) { is_as_asked(watcher) }
claim before Watcher.save_beside_stop(watcher, _) { is_as_asked(watcher) }

// The polynomials are the command line's. They're read once, and there's no look if they're
// refused.
claim before load_job(poly) {
  not load_job called
    and any cli.read<Command> returned command { identical(poly, poly_of(command)) }
}

claim before Follower.catch_up(follower, _, _) {
  last load_job returned job and follower.job == job
}

// The only other file that's changed is the one that `--save` names, and it's replaced all at once.
claim before io.save_with(path, _, _) {
  any cli.read<Command> returned command {
    save_of(command) is some(file) and identical(path, file.path())
  }
}

claim never uses io.save_with except [CoreFile.save]
claim never uses CoreFile.save except [count, Watcher.write_stop, Watcher.save_beside_stop]

// That file's name is checked before any look.
claim before Follower.catch_up(_, _, _) {
  any cli.read<Command> returned command { save_of(command) is none or CoreFile.new returned _ }
}

claim never uses files except [
  files.read,
  io.Folder.open_to_edit,
  io.Folder.lock,
  io.Folder.sync_all,
  io.Folder.save_new,
  io.Folder.remove,
  FileInfo.open_parent,
  io.save_with,
]

// The real Console, Log, Stdout and Stderr wait for their reader, and some die with it. They're
// left off this list, so that nothing that the watcher calls can reach them.
fn watch(path: Path, options: Watching) -> u8
    uses files, tasks, Clock, Random, Timer, Log.implement, Streams {
  with Output = Outlets.new(), Log = Logger {} {
    output.deliver_during(() => exit_code_of(() => {
      job = load_job(options.poly)
      core_file = choose_core_file(options.save, path, options.poly)
      daemon.run(path, options.excess, options.poll, job, core_file)
      0
    }))
  }
}

fn count(path: Path, goal: Goal) -> u8 {
  // A script that asks is told that there's enough just when there is, all could be read, and any
  // save worked.
  claim if succeeds {
    Follower.survey.calls.size == 1
      and any Follower.survey(follower, _) returned seen {
        follower.has_counts(seen.counts)
          and result
            == if not follower.problems.is_empty() or CoreFile.save failed _ {
              2
            } else if seen.counts.core_relations - seen.counts.core_primes >= goal.excess {
              0
            } else {
              1
            }
      }
  }

  // It saves if that would be the answer, and at no other time.
  claim if succeeds and result == 0 and goal.save is not none { CoreFile.save returned _ }
  claim before CoreFile.save(_, follower) {
    last Follower.survey returned seen
      and follower.has_counts(seen.counts)
      and follower.problems.is_empty()
      and seen.counts.core_relations - seen.counts.core_primes >= goal.excess
  }

  var follower = Follower.new(load_job(goal.poly))
  core_file = choose_core_file(goal.save, path, goal.poly)
  status = follower.survey(io.Folder.open_to_read(path))
  var exit_code: u8 = if status.counts.is_enough(goal.excess) { 0 } else { not_enough }
  if not follower.problems.is_empty() { exit_code = trouble }
  if exit_code == 0 and core_file is some(file) {
    file.save(edit follower) catch failure { exit_code = report_trouble(failure.message) }
  }

  Console.print(status.summary())
  exit_code
}

fn print_core(path: Path, options: Listing) -> u8 {
  claim if succeeds {
    Follower.survey.calls.size == 1
      and any Follower.survey(follower, _) returned _ {
        io.printed() == follower.core_texts().flat_map(text => "{text}\n".bytes)
      }
  }

  var follower = Follower.new(load_job(options.poly))
  _ = follower.survey(io.Folder.open_to_read(path))
  print_core_lines(edit follower)
  if follower.problems.is_empty() { 0 } else { trouble }
}

// This is apart from `print_core` for the sake of its claim, without which that one's isn't proved.
fn print_core_lines(edit follower: Follower) {
  claim io.printed() == (old follower).core_texts().flat_map(text => "{text}\n".bytes)

  follower.each_in_core(text => Console.print(text))
}

// Says that the watcher has the command line's goal, and saves just if that names a file.
spec fn is_as_asked(watcher: Watcher) -> Bool {
  any cli.read<Command> returned command {
    command is :watch(_, options)
      and watcher.needed_excess == options.excess
      and (watcher.saver is none) == (options.save is none)
  }
}

spec fn poly_of(command: Command) -> cli.File? {
  match command {
    :watch(_, options) => options.poly
    :count(_, goal) => goal.poly
    :core(_, options) => options.poly
  }
}

spec fn save_of(command: Command) -> cli.File? {
  match command {
    :watch(_, options) => options.save
    :count(_, goal) => goal.save
    :core(_, _) => none
  }
}

fn load_job(poly: cli.File?) -> Polynomials? {
  claim before io.read(path, _) { poly is some(file) and identical(path, file.path()) }
  claim if succeeds {
    match result {
      none => poly is none
      some(job) => last io.read returned contents and polynomials.parse(contents) == job
    }
  }

  path = (try poly).path()
  contents = io.read(path)
  polynomials.parse(contents) catch refusal {
    fail BadPolynomials { message: "{path.display()}: {refusal.message()}" }
  }
}

fn choose_core_file(save: cli.File?, folder: Path, poly: cli.File?) -> CoreFile? {
  CoreFile.new((try save).path(), folder, poly?.path())
}

fn run(command: Command) -> u8 {
  match command {
    :watch(folder, options) => watch(folder.path(), options)
    :count(folder, goal) => count(folder.path(), goal)
    :core(folder, options) => print_core(folder.path(), options)
  }
}

// Reports a failure of `work`. `watch` calls this itself, so that its last words don't wait for a
// reader either.
fn exit_code_of(work: fn() -> u8 fails io.Error | BadPolynomials | CannotSave | CannotWatch) -> u8 {
  work() catch failure {
    report_trouble(match failure {
      io.Error(cause) => cause.unquoted()
      BadPolynomials(reason) => reason.message
      CannotSave(reason) => reason.message
      CannotWatch(reason) => reason.message
    })
  }
}

fn report_trouble(reason: Str) -> u8 {
  complaints.log(reason)
  trouble
}

fn run_command_line() -> u8 {
  command = cli.read<Command>("enough") catch e { return cli.report(e) }
  exit_code_of(() => run(command))
}

fn main() -> u8 {
  with Streams = RealStreams {} { run_command_line() }
}
