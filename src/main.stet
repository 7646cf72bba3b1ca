import cli
import io
import system
import ./follower { Follower }

// Follows the relations that workers write to a folder, and says when there are enough.
type Command =
  | count(folder: cli.File, Goal)  // print the counts, and exit with 0 if there's enough, or else 1
  | core(folder: cli.File)         // print the useful relations

data Goal {
  excess: Excess = 64,  // how many more relations than primes the core needs
}

Command is cli.Cli
Goal is cli.Cli { excess as "--excess N" }

type Excess = Int where it >= 1

const not_enough: u8 = 1
const trouble: u8 = 2

fn count(path: Path, goal: Goal) -> u8 {
  var follower = Follower.new()
  status = follower.catch_up(io.Folder.open_to_read(path), :no_files)
  Console.print(status.summary())
  if not follower.problems.is_empty() { return trouble }
  if status.counts.is_enough(goal.excess) { 0 } else { not_enough }
}

fn print_core(path: Path) -> u8 {
  var follower = Follower.new()
  _ = follower.catch_up(io.Folder.open_to_read(path), :no_files)
  follower.each_in_core(text => Console.print(text))
  if follower.problems.is_empty() { 0 } else { trouble }
}

fn run(command: Command) -> u8 {
  match command {
    :count(folder, goal) => count(folder.path(), goal)
    :core(folder) => print_core(folder.path())
  }
}

fn main() -> u8 {
  command = cli.read<Command>("enough") catch e { return cli.report(e) }
  run(command) catch e {
    io.report(trouble, "enough: {system.unquoted_line(e.unquoted())}")
  }
}
