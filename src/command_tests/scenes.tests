// What this folder's tests share. They run the whole program on a simulated machine.
import sim
import server/scenarios { main_host, read_file, remove_file, start_command, wait, write_file }
import ../main { simulated_main }
import ../model

// Runs the scene on a machine that has the program and these files. A name that ends with a slash
// makes an empty folder.
pub fn with_files(files: [(Str, [u8])], scene: fn()) {
  folders = files.map(file => file.0).filter(name => name.ends_with("/"))
  scenarios.run(
    simulated_main,
    autostart: false,
    files: files.filter(file => not folders.has(file.0)),
    () => {
      for folder in folders {
        write_file("{folder}.keep", "")
        remove_file("{folder}.keep")
      }

      scene()
    },
  )
}

// The test is run again for each of the file operations that `work` makes, with `interrupt` just
// before that one. `work` has to make fewer than `limit`.
pub fn at_each_file_operation<T>(
  limit: Int,
  work: concurrent fn() -> T,
  interrupt: concurrent fn(Int),
) -> T {
  operation = each(1..=limit)
  (result, interrupted) = sim.pause_at_file_operation(operation, 1m, work, interrupt)
  if operation == limit { expect interrupted is none }  // So no operation was left out.
  result
}

// Returns a watcher that has had the time for its first update.
pub fn start_and_wait(command: Str) -> scenarios.HostProcess {
  started = start_command(command)
  wait(500ms)
  started
}

pub fn rename(from: Path, to: Path) {
  main_host().edit_disk(disk => {
    with Fs = edit disk { _ = Fs.rename(:path(from), :path(to)) }
  })
}

pub fn is_stopped() -> Bool { read_file("work/STOP") is not none }

pub fn saved_core() -> Text? { read_file("out/core.txt") }

// Each square is in the core and brings no prime, so these have an excess of `count`.
pub fn squares(count: Int) -> Text {
  List.filled_by(count, n => model.line_for((n + 1) * (n + 1))).join("")
}

// The core of these two has four relations and three primes. 77 has the only 11, and without it 14
// has the only 7.
pub const first = "6: 2 3\n10: 2 5\n14: 2 7\n77: 7 11\n"
pub const second = "15: 3 5\n24: 2 2 2 3\n6: 3 2\n"

pub const two_workers: List<(Str, [u8])> = [("work/a", first), ("work/b", second)]

// The small job's lines for these have an excess of 1.
pub const sieve_core = "0,1:3,3,3,3:5\n3,1:3,5,5:d,d\n-15,2:2,2,2,2,2,2,3:2,2,2,5,17,17\n"
  + "115,6:2,2,2,2,2,2,2,2:2,2,2,3,3,5,5,47,47\n"

// The core of these two has an excess of 1.
pub const mixed_a = "15: 5 3  # x=4\n77: 7 11\n6: 3 2\n10: 2 5\n"
pub const mixed_b = "10: 5 2\n4: 2 2\n8: 2 2\n9: 3"
pub const mixed_core = "15: 3 5\n6: 2 3\n10: 2 5\n4: 2^2\n"
pub const mixed_counts = "files=2 rejected=1 relations=5 core=4 primes=3 excess=1\n"
pub const mixed_complaint = "enough: work/b, line 3: the factors don't multiply to the value\n"
pub const older = "49: 7 7\nan older file, which is longer than the core that takes its place\n"

pub const beside_older_core: List<(Str, [u8])> = [
  ("work/a", mixed_a),
  ("work/b", mixed_b),
  ("out/core.txt", older),
]
