// These tests run the program on a simulated machine.
import sim
import server/scenarios {
  CommandResult, becomes_true, consistently, main_host, read_file, remove_file, run_command,
  set_disk_fault, start_command, wait, write_file,
}
import system { FakeDisk, FakeStdout }
import unix
import ./jobs
import ./model
import ./mover { Mover }
import ./quirks { Quirk }
import ./readers { FakeStreams }
import ./standard_streams { Stream }

// The core of these two has four relations and three primes. 77 has the only 11, and without it 14
// has the only 7.
const first = "6: 2 3\n10: 2 5\n14: 2 7\n77: 7 11\n"
const second = "15: 3 5\n24: 2 2 2 3\n6: 3 2\n"

// The simulated machine's streams never stall.
data SimulatedStreams {}

SimulatedStreams is Streams {
  fn are_one_place(self) -> Bool { false }

  fn write_some(self, stream: Stream, bytes: [u8]) -> Int {
    if stream is :output { Stdout.write(bytes) } else { _ = Stderr.write(bytes) }
    bytes.size
  }
}

fn simulated_main() -> u8 {
  with Streams = SimulatedStreams {} { run_command_line() }
}

const two_workers: List<(Str, [u8])> = [("work/a", first), ("work/b", second)]

// Runs the scene on a machine that has the program and these files. A name that ends with a slash
// makes an empty folder.
fn with_files(files: [(Str, [u8])], scene: fn()) {
  folders = files.map(file => file.0).filter(name => name.ends_with("/"))
  scenarios.run(
    simulated_main,
    autostart: false,
    files: files.filter(file => not folders.has(file.0)),
    () => {
      for folder in folders {
        write_file("{folder}.keep", "")
        remove_file("{folder}.keep")
      }

      scene()
    },
  )
}

// The test is run again for each of the file operations that `work` makes, with `interrupt` just
// before that one. `work` has to make fewer than `limit`.
fn at_each_file_operation<T>(
  limit: Int,
  work: concurrent fn() -> T,
  interrupt: concurrent fn(Int),
) -> T {
  operation = each(1..=limit)
  (result, interrupted) = sim.pause_at_file_operation(operation, 1m, work, interrupt)
  if operation == limit { expect interrupted is none }  // So no operation was left out.
  result
}

// Returns a watcher that has had the time for its first update.
fn start_and_wait(command: Str) -> scenarios.HostProcess {
  started = start_command(command)
  wait(500ms)
  started
}

test "count says whether there's enough" with scenarios {
  with_files(two_workers, () => {
    stdout = "files=2 rejected=0 relations=6 core=4 primes=3 excess=1\n"
    expect run_command("count work --excess 1") == CommandResult { stdout }
    expect run_command("count work --excess 2") == CommandResult { exit_code: 1, stdout }
    expect run_command("count work") == CommandResult { exit_code: 1, stdout }
  })
}

// Each square is useful and brings no prime, so these have an excess of `count`.
fn squares(count: Int) -> Text {
  List.filled_by(count, n => model.line_for((n + 1) * (n + 1))).join("")
}

test "an excess of 64 is enough by default, and 63 isn't" with scenarios {
  with_files([("work/a", squares(63))], () => {
    watch = start_command("watch work")
    expect consistently(5s, () => not is_stopped())
    expect run_command("count work") == CommandResult {
      exit_code: 1,
      stdout: "files=1 rejected=0 relations=63 core=63 primes=0 excess=63\n",
    }

    write_file("work/a", squares(64))
    expect becomes_true(2s, () => is_stopped())
    expect run_command("count work")
      == CommandResult { stdout: "files=1 rejected=0 relations=64 core=64 primes=0 excess=64\n" }
    watch.signal(:kill)
  })
}

test "a file with a bad line still counts" with scenarios {
  with_files([("work/a", "4: 2 2\n12: 2 2 5\n")], () => {
    expect run_command("count work --excess 1") == CommandResult {
      stdout: "files=1 rejected=1 relations=1 core=1 primes=0 excess=1\n",
      stderr: "enough: work/a, line 2: the factors don't multiply to the value\n",
    }
  })
}

test "a file in a subfolder counts" with scenarios {
  stdout = "files=2 rejected=0 relations=2 core=2 primes=0 excess=2\n"
  with_files([("work/done/a", "4: 2 2\n"), ("work/b", "9: 3 3\n")], () => {
    expect run_command("count work --excess 2") == CommandResult { stdout }
  })
}

test "an even power dooms nothing" with scenarios {
  stdout = "files=1 rejected=0 relations=3 core=2 primes=1 excess=1\n"
  with_files([("work/a", "147: 3 7^2\n3: 3\n22: 2 11\n")], () => {
    expect run_command("count work --excess 1") == CommandResult { stdout }
  })
}

test "a prime has to be below 2^63, and a line can have 4,096 bytes" with scenarios {
  lines = [
    "85070591730234615404675050015203263089: 9223372036854775783^2",
    "85070591730234616400799229995519050569: 9223372036854775837^2",
    "4: 2 2 #".pad_end(4096, 'x'),
    "9: 3 3 #".pad_end(4097, 'x'),
  ]

  with_files([("work/a", "{lines.join("\n")}\n")], () => {
    counted = run_command("count work --excess 2")
    expect counted.stdout == "files=1 rejected=2 relations=2 core=2 primes=0 excess=2\n"
    expect counted.exit_code == 0 and counted.stderr.contains("long")
  })
}

test "core doesn't read the stop file" with scenarios {
  with_files([("work/a", "4: 2 2\n6: 2 3\n"), ("work/STOP", "9: 3 3\n")], () => {
    expect run_command("core work") == CommandResult { stdout: "4: 2^2\n" }
  })
}

test "core prints each useful relation once" with scenarios {
  with_files(two_workers, () => {
    expect run_command("core work")
      == CommandResult { stdout: "6: 2 3\n10: 2 5\n15: 3 5\n24: 2^3 3\n" }
  })
}

test "a wrong line is reported, and neither it nor an unfinished one counts" with scenarios {
  with_files(two_workers, () => {
    write_file("work/c", "# worker c\n23: 2 11\n22: 2 11")
    expect run_command("count work --excess 1") == CommandResult {
      stdout: "files=3 rejected=1 relations=6 core=4 primes=3 excess=1\n",
      stderr: "enough: work/c, line 2: the factors don't multiply to the value\n",
    }
  })
}

test "a file that can't be read is trouble, and the rest are still counted" with scenarios {
  with_files(two_workers, () => {
    main_host().edit_disk(disk => { disk.denied = ["work/b"] })
    stderr = "enough: not counting work/b: access is denied\n"
    stdout = "files=1 rejected=0 relations=4 core=0 primes=0 excess=0\n"
    expect run_command("count work") == CommandResult { exit_code: 2, stdout, stderr }
    expect run_command("core work") == CommandResult { exit_code: 2, stderr }
  })
}

test "a wrong command line is refused" with scenarios {
  with_files(two_workers, () => {
    expect run_command("count nowhere")
      == CommandResult { exit_code: 2, stderr: "enough: nowhere: no such file or folder\n" }
    expect run_command("count work --excess 0").exit_code == 2
    expect run_command("count work/a").exit_code == 2
    expect run_command("watch work --poll 999ms").exit_code == 2
    expect run_command("--help").stdout.contains("usage")
  })
}

fn is_stopped() -> Bool { read_file("work/STOP") is not none }

test "watch answers a change at once, without waiting to poll" with scenarios {
  with_files(two_workers, () => {
    watch = start_command("watch work --excess 2 --poll 1h")
    expect consistently(5s, () => not is_stopped())

    write_file("work/copy", first + second)
    expect consistently(5s, () => not is_stopped())

    write_file("work/c", "30: 2 3 5\n")
    expect becomes_true(2s, () => is_stopped())

    remove_file("work/a")
    expect consistently(5s, () => is_stopped())

    remove_file("work/copy")
    expect becomes_true(2s, () => not is_stopped())
    expect watch.stderr() == "" and watch.exit_code() is none
    watch.signal(:kill)
  })
}

test "watch goes on once its reader has gone" with scenarios, Streams = FakeStreams {} {
  scenarios.run(run_command_line, autostart: false, files: [("work/a", first + second)], () => {
    Streams.allow(:output)
    watch = start_command("watch work --excess 2")
    wait(2s)
    Streams.allow(:output, 0)
    write_file("work/c", "30: 2 3 5\n")
    expect becomes_true(2s, () => is_stopped())

    remove_file("work/c")
    expect becomes_true(2s, () => not is_stopped()) and watch.exit_code() is none
    watch.signal(:kill)
  })
}

type Room = Int where 0 <= it <= 100
type Event = add_square | add_bad_line | remove_all | stall(Stream, after: Room) | read_on(Stream)
type Events = List<Event> where it.size <= 12

test "the stop file is on time whatever the readers do, and they catch up" (events: Events)
    with scenarios, Streams = FakeStreams { is_one_place: each(false, true) } {
  scenarios.run(run_command_line, autostart: false, files: [("work/empty", "")], () => {
    watch = start_command("watch work --excess 2 --poll 1h")
    var good = List<Text>(), complaints = List<Text>(), news: Text? = none
    for at, event in events {
      was_enough = good.size >= 2
      name = "work/{at}"
      match event {
        :add_square => {
          write_file(name, model.line_for((at + 2) * (at + 2)))
          good.push(name)
        }
        :add_bad_line => {
          write_file(name, "12: 2 2 5\n")
          complaints.push("enough: {name}, line 1: the factors don't multiply to the value")
        }
        :remove_all => while good.pop() is some(last) { remove_file(last) }
        :stall(stream, room) => Streams.allow(stream, room)
        :read_on(stream) => Streams.allow(stream)
      }

      wait(2s)
      expect is_stopped() == (good.size >= 2)
      if is_stopped() != was_enough {
        news = if was_enough { "no longer enough: removed STOP" } else { "enough: wrote STOP" }
      }
    }

    for stream in Stream.all { Streams.allow(stream) }
    wait(1s)
    printed = Streams.lines(:output)
    expect printed.last_where(line => line.contains("STOP")) == news
    expect printed.last_where(line => line.starts_with("files="))
      == run_command("count work").stdout.trim()
    expect Streams.lines(:error).filter(line => line.contains("factors")) == complaints
    watch.signal(:kill)
  })
}

test "without inotify, watch polls" with scenarios {
  with_files(two_workers, () => {
    main_host().edit_disk(disk => { disk.max_watches = 0 })
    watch = start_command("watch work --excess 2 --poll 5s")
    wait(2s)
    write_file("work/c", "30: 2 3 5\n")
    expect becomes_true(5s, () => is_stopped()) and watch.stderr().contains("only polling")
    watch.signal(:kill)
  })
}

test "it polls every ten seconds by default" with scenarios {
  with_files(two_workers, () => {
    main_host().edit_disk(disk => { disk.max_watches = 0 })
    watch = start_command("watch work --excess 2")
    wait(500ms)
    write_file("work/c", "30: 2 3 5\n")
    expect consistently(9s, () => not is_stopped()) and becomes_true(1s, () => is_stopped())
    watch.signal(:kill)
  })
}

test "a busy worker gets one look a second" with scenarios {
  with_files(two_workers, () => {
    watch = start_command("watch work")
    for count in 1..=45 {
      wait(100ms)
      write_file("work/c", squares(count))
    }

    expect watch.stdout().lines().size == 5
    watch.signal(:kill)
  })
}

test "a stop file that can't be written is reported once, and written later" with scenarios {
  with_files(two_workers, () => {
    set_disk_fault(:full)
    watch = start_command("watch work --excess 1")
    expect consistently(30s, () => not is_stopped())
    expect watch.stderr().count("will try again") == 1

    set_disk_fault(:ok)
    expect becomes_true(11s, () => is_stopped())

    // The same failure is news once it has been over.
    set_disk_fault(:full)
    remove_file("work/STOP")
    expect consistently(30s, () => not is_stopped())
    expect watch.stderr().count("will try again") == 2

    set_disk_fault(:ok)
    expect becomes_true(11s, () => is_stopped())
    watch.signal(:kill)
  })
}

test "a second watcher is refused, and count works beside the first" with scenarios {
  with_files(two_workers, () => {
    watch = start_command("watch work --excess 1")
    expect becomes_true(2s, () => is_stopped())
    expect run_command("watch work --excess 9")
      == CommandResult { exit_code: 2, stderr: "enough: another watcher is following work\n" }
    expect run_command("count work --excess 1").exit_code == 0 and is_stopped()
    watch.signal(:kill)
  })
}

test "whatever fails, the next run stops the workers and their files are whole" with scenarios {
  with_files(two_workers, () => {
    simulate(() => {
      interrupted = start_command("watch work --excess 1")
      wait(500ms)
      interrupted.signal(:kill)
    })

    watch = start_command("watch work --excess 1")
    expect becomes_true(2s, () => {
      read_file("work/STOP")
        == "# enough relations to stop: files=2 rejected=0 relations=6 core=4 primes=3 excess=1\n"
    })

    expect read_file("work/a") == first and read_file("work/b") == second
    watch.signal(:kill)
  })
}

test "an edit that a quick look misses is found within ten minutes" with scenarios {
  with_files(two_workers, () => {
    padding = "#\n".repeat(200)
    write_file("work/c", "30: 2 3 5\n{padding}")
    watch = start_command("watch work --excess 2{each("", " --poll 9m", " --poll 1h")}")
    expect becomes_true(2s, () => is_stopped())

    write_file("work/c", "31: 2 3 5\n{padding}{padding}")
    expect consistently(20s, () => is_stopped())
    wait(10m)
    expect not is_stopped()

    // Audits go on, and the looks between them are still quick.
    write_file("work/c", "30: 2 3 5\n{padding}{padding}{padding}")
    expect consistently(20s, () => not is_stopped())
    wait(10m)
    expect is_stopped()
    watch.signal(:kill)
  })
}

test "a file that's moved at any point of a look is counted in the end" with scenarios {
  with_files(two_workers, () => {
    watch = at_each_file_operation(
      120,
      () => start_and_wait("watch work --excess 1"),
      _ => {
        write_file("work/0", second)
        remove_file("work/b")
      },
    )

    wait(3s)
    expect is_stopped() and watch.stderr() == ""
    expect watch.stdout().lines().last_where(line => line.starts_with("files"))
      == "files=2 rejected=0 relations=6 core=4 primes=3 excess=1"
    watch.signal(:kill)
  })
}

fn rename(from: Path, to: Path) {
  main_host().edit_disk(disk => {
    with Fs = edit disk { _ = Fs.rename(:path(from), :path(to)) }
  })
}

test "count and core don't miss a file that's renamed while they read" with scenarios {
  with_files(two_workers, () => {
    command = each("count work --excess 1", "core work")
    undisturbed = run_command(command)
    disturbed =
      at_each_file_operation(100, () => run_command(command), _ => rename("work/b", "work/b.done"))
    expect disturbed == undisturbed
  })
}

test "count and core find every file, wherever and whenever it's moved" (seed: u64)
    with Fs, Disk, FileInfo, FileControl = FakeDisk.new(), Console = FakeStdout.new() {
  mover = Mover.drawn(seed, calls: each(20, 150))
  with FileInfo = Quirk.moving(mover) {
    if each(false, true) {
      expect count("work", Goal { excess: 8 }) == 0
      expect Console.out == "files=8 rejected=0 relations=8 core=8 primes=0 excess=8\n"
    } else {
      expect print_core("work", Listing {}) == 0 and Console.out.utf8_lossy().lines().size == 8
    }
  }
}

// The small job's lines for these have an excess of 1.
const sieve_core = "0,1:3,3,3,3:5\n3,1:3,5,5:d,d\n-15,2:2,2,2,2,2,2,3:2,2,2,5,17,17\n"
  + "115,6:2,2,2,2,2,2,2,2:2,2,2,3,3,5,5,47,47\n"

test "a pair counts once, however it's spelled or copied" with scenarios {
  with_files(
    [
      ("job.poly", jobs.small),
      ("work/a", "0,1:3,3,3,3:5\n3,1:3,5,5:d,d\n-13,2:2,2,2f:2,2,3b,3b\n-124,1:7,2f:13,93343\n"),
      ("work/b", "-15,2::\n115,6::\n"),
      ("work/old/a", "0,1:3:5\n3,1:5,3:D\n"),
    ],
    () => {
      ran = run_command("count work --excess 1 --poly job.poly")
      expect ran.exit_code == 0
        and ran.stdout == "files=3 rejected=0 relations=6 core=4 primes=3 excess=1\n"
    },
  )
}

test "core prints complete lines for the matrix step" with scenarios {
  lines = "# from the siever\n-124,1::93343\n0,1::\n3,1:5,3:D\n"
    + "-15,2:2,2,2,2,2,2,3:2,2,2,5,17,17  # a note\n115,6::\n0,1:3,3,3,3:5\n"
    + "-13,2:2,2,2f:2,2,3b,3b\n"
  with_files([("job.poly", jobs.small), ("work/a", lines)], () => {
    ran = run_command("core work --poly job.poly")
    expect ran.exit_code == 0 and ran.stdout == sieve_core
  })
}

test "ideals are counted, and not their primes" with scenarios {
  lines = "-1,2:2,2,29:2,2,13\n-1,3:5,7,7:3,3,17\n109,10:2,2,2,2,25:2,2,2,13,17,2f,2f\n"
    + "5,12:2,d,25:2,3,3,5,5,7\n41,62:2,2,5,d,13:2,2,7,7,7,7,17\n"
    + "43,78:2,2,2,13,29:2,2,2,2,3,3,3,3,7,17\n"
  stdout = "files=1 rejected=0 relations=6 core=6 primes=11 excess=-5\n"
  with_files([("job.poly", jobs.small), ("work/a", lines)], () => {
    ran = run_command("count work --excess 1 --poly job.poly")
    expect ran.exit_code == 1 and ran.stdout == stdout
  })
}

test "a siever's wrong or unfinished line doesn't count" with scenarios {
  lines = "26,1:1d:67\n26,1:1d:199fd\n26,1:1d:67,3fb,b\n26,1:67,3fb:1d\n26,1:1d:0x67,0x3fb\n"
    + "26,1:1d\n52,2:2,1d:2,2,2,67,3fb\n1,0:2:2,3\n-26,-1:1d:67,3fb\n81,2::\n4: 2 2\n"
    + "26,1::3FB\n29,1:17:7,d,641"
  with_files([("job.poly", jobs.small), ("work/a", lines)], () => {
    expect run_command("count work --poly job.poly") == CommandResult {
      exit_code: 1,
      stdout: "files=1 rejected=11 relations=1 core=0 primes=0 excess=0\n",
      stderr: "enough: work/a, line 1: a prime above 1,000 isn't listed\n"
        + "enough: work/a, line 2: a factor isn't a prime below 2^63\n"
        + "enough: work/a, line 3: a listed prime doesn't divide its side's value\n"
        + "enough: work/a has more bad lines, which are only counted\n",
    }
  })
}

test "a job of 100 digits takes its own lines, and not another's" with scenarios {
  a = "-76179,230:224a1b5896d,29b53b:107f27,1863d,2d27bcb,31139f,9d0736b\n"
    + "3003,445:601c8155,6f7def7,9d9:37c1a989,55faecff133,c0b480d5\n"
    + "-76259,1232:6916b17,a23aef3b:2648e3,2f03233d,58641822fd3,bf0aadc3\n"
  b = "26,1:1d:67,3fb\n-76179,230:224A1B5896D,29B53B:107F27,1863D,2D27BCB,31139F,9D0736B\n"
    + "3003,445:601c8155,6f7def7,9d9:37c1a989,55faecff133\n"
  stdout = "files=2 rejected=2 relations=3 core=0 primes=0 excess=0\n"
  with_files([("job.poly", jobs.large), ("work/a", a), ("work/b", b)], () => {
    ran = run_command("count work --poly job.poly")
    expect ran.exit_code == 1 and ran.stdout == stdout
  })
}

test "without polynomials, a siever's line is rejected" with scenarios {
  with_files([("work/a", "26,1:1d:67,3fb\n4: 2 2\n")], () => {
    expect run_command("count work --excess 1") == CommandResult {
      stdout: "files=1 rejected=1 relations=1 core=1 primes=0 excess=1\n",
      stderr: "enough: work/a, line 1: expected VALUE: PRIME PRIME^POWER ...\n",
    }
  })
}

test "watch follows the sievers, with the polynomials that it started with" with scenarios {
  with_files([("job.poly", jobs.small), ("work/a", "0,1::\n3,1::\n-15,2::\n")], () => {
    watch = start_command("watch work --poly job.poly --excess 1")
    expect consistently(5s, () => not is_stopped())

    write_file("job.poly", jobs.large)
    write_file("work/b", "115,6::\n")
    expect becomes_true(2s, () => is_stopped())

    remove_file("work/b")
    expect becomes_true(2s, () => not is_stopped()) and watch.stderr() == ""
    expect watch.stdout().lines() == [
      "files=1 rejected=0 relations=3 core=0 primes=0 excess=0",
      "files=2 rejected=0 relations=4 core=4 primes=3 excess=1",
      "enough: wrote STOP",
      "files=1 rejected=0 relations=3 core=0 primes=0 excess=0",
      "no longer enough: removed STOP",
    ]
    watch.signal(:kill)
  })
}

test "polynomials that are refused leave the stop file as it is" with scenarios {
  with_files([("job.poly", jobs.small), ("work/a", sieve_core)], () => {
    watch = start_command("watch work --poly job.poly --excess 1")
    expect becomes_true(2s, () => is_stopped())
    watch.signal(:kill)
    stop = read_file("work/STOP")

    (contents, reason) = each(
      (
        some(jobs.small.replace("c1: 7", "c1: 8")),
        "the algebraic value at a = -Y0, b = Y1 isn't a nonzero multiple of n",
      ),
      (some(jobs.small + "c3: 6\n"), "c3 is repeated"),
      (none, "no such file or folder"),
    )

    if contents is some(text) { write_file("job.poly", text) } else { remove_file("job.poly") }
    command = each("watch work --excess 1", "count work --excess 1", "core work")
    expect run_command("{command} --poly job.poly")
      == CommandResult { exit_code: 2, stderr: "enough: job.poly: {reason}\n" }
    expect read_file("work/STOP") == stop
  })
}

// The core of these two has an excess of 1.
const mixed_a = "15: 5 3  # x=4\n77: 7 11\n6: 3 2\n10: 2 5\n"
const mixed_b = "10: 5 2\n4: 2 2\n8: 2 2\n9: 3"
const mixed_core = "15: 3 5\n6: 2 3\n10: 2 5\n4: 2^2\n"
const mixed_counts = "files=2 rejected=1 relations=5 core=4 primes=3 excess=1\n"
const mixed_complaint = "enough: work/b, line 3: the factors don't multiply to the value\n"
const older = "49: 7 7\nan older file, which is longer than the core that takes its place\n"

const beside_older_core: List<(Str, [u8])> = [
  ("work/a", mixed_a),
  ("work/b", mixed_b),
  ("out/core.txt", older),
]

fn saved_core() -> Text? { read_file("out/core.txt") }

test "count saves what core prints, in place of an older file" with scenarios {
  with_files(beside_older_core, () => {
    expect run_command("count work --excess 1 --save out/core.txt")
      == CommandResult { stdout: mixed_counts, stderr: mixed_complaint }
    expect saved_core() == mixed_core and run_command("core work").stdout == mixed_core
    expect run_command("count out --excess 1")
      == CommandResult { stdout: "files=1 rejected=0 relations=4 core=4 primes=3 excess=1\n" }
  })
}

test "count saves nothing if there isn't enough" with scenarios {
  with_files(beside_older_core, () => {
    write_file("out/core.txt", "49: 7^2\n")
    expect run_command("count work --excess 2 --save out/core.txt")
      == CommandResult { exit_code: 1, stdout: mixed_counts, stderr: mixed_complaint }
    expect saved_core() == "49: 7^2\n"
    expect run_command("core out") == CommandResult { stdout: "49: 7^2\n" }
  })
}

const earlier_stop =
  "# enough relations to stop: files=1 rejected=0 relations=1 core=1 primes=0 excess=1\n"

test "count goes by its own goal, whatever an earlier watcher left" with scenarios {
  with_files(
    [
      ("work/a", "4: 2 2\n9: 3 3\n25: 5 5\n"),
      ("work/STOP", earlier_stop),
      ("out/core.txt", "4: 2^2\n"),
    ],
    () => {
      (goal, exit_code, core) = each(
        ("work --excess 3", 0, "4: 2^2\n9: 3^2\n25: 5^2\n"),
        ("./work/../work/. --excess 4", 1, "4: 2^2\n"),
      )

      stdout = "files=1 rejected=0 relations=3 core=3 primes=0 excess=3\n"
      expect run_command("count {goal} --save out/core.txt") == CommandResult { exit_code, stdout }
      expect run_command("core out") == CommandResult { stdout: core }
    },
  )
}

test "one square is all that 101 values in a row lack" with scenarios {
  common = List.filled_by(101, n => model.line_for(1000 + n)).join("")
  with_files([("work/a", "4: 2 2\n{common}")], () => {
    expect run_command("count work --excess 29")
      == CommandResult { stdout: "files=1 rejected=0 relations=102 core=49 primes=20 excess=29\n" }
  })

  with_files([("work/b", "# none\n{common}# end\n")], () => {
    expect run_command("count work --excess 29") == CommandResult {
      exit_code: 1,
      stdout: "files=1 rejected=0 relations=101 core=48 primes=20 excess=28\n",
    }
  })
}

test "an earlier stop file doesn't let the core in among the workers' files" with scenarios {
  with_files([("work/a", "4: 2 2\n"), ("work/STOP", earlier_stop)], () => {
    expect run_command("watch work --excess 1 --save work/core.txt") == CommandResult {
      exit_code: 2,
      stderr: "enough: can't save work/core.txt: it would count as a worker's file in work\n",
    }
  })
}

test "count saves nothing if a file can't be read, even with enough in the rest" with scenarios {
  with_files(beside_older_core, () => {
    write_file("work/c", "9: 3 3\n")
    main_host().edit_disk(disk => { disk.denied = ["work/c"] })
    counted = run_command("count work --excess 1 --save out/core.txt")
    expect counted.exit_code == 2 and counted.stdout == mixed_counts and saved_core() == older
  })
}

test "count saves a siever's lines in full" with scenarios {
  lines = "115,6::\n-124,1::93343\n0,1::\n3,1:5,3:D  # a note\n-15,2::\n0,1:3:5\n"
  with_files([("job.poly", jobs.small), ("work/a", lines), ("out/", "")], () => {
    expect run_command("count work --poly job.poly --excess 1 --save out/core.txt")
      == CommandResult { stdout: "files=1 rejected=0 relations=5 core=4 primes=3 excess=1\n" }

    stdout = "115,6:2,2,2,2,2,2,2,2:2,2,2,3,3,5,5,47,47\n0,1:3,3,3,3:5\n3,1:3,5,5:d,d\n"
      + "-15,2:2,2,2,2,2,2,3:2,2,2,5,17,17\n"
    expect saved_core() == stdout
    expect run_command("core out --poly job.poly") == CommandResult { stdout }
  })
}

test "a mistyped name for the core is refused at the start" with scenarios {
  with_files(beside_older_core, () => {
    write_file("results/.keep", "")
    (name, reason) = each(
      ("missing/core.txt", "no such file or folder"),
      ("out/missing/", "no such file or folder"),
      ("out/missing/.", "no such file or folder"),
      ("out/core.txt/core.txt", "it isn't a folder"),
      ("results", "it's a folder"),
      ("results/", "it's a folder"),
    )

    // A watcher that went on would write the stop file, or take it back.
    (excess, stop) = each((1, none), (2, some("# enough relations to stop: earlier\n")))
    if stop is some(text) { write_file("work/STOP", text) }
    expect run_command("{each("count", "watch")} work --excess {excess} --save {name}")
      == CommandResult { exit_code: 2, stderr: "enough: can't save {name}: {reason}\n" }
    expect read_file("work/STOP") == stop
  })
}

test "the core isn't saved over a worker's file or the polynomials" with scenarios {
  with_files(beside_older_core, () => {
    write_file("job.poly", jobs.small)
    write_file("work/a", sieve_core)
    (name, reason) = each(
      ("work/a", "it would count as a worker's file in work"),
      ("./job.poly", "it has the polynomials"),
    )

    expect run_command("{each("count", "watch")} work --poly job.poly --excess 1 --save {name}")
      == CommandResult { exit_code: 2, stderr: "enough: can't save {name}: {reason}\n" }
    expect read_file("work/a") == sieve_core and read_file("job.poly") == jobs.small
  })
}

test "count prints its counts and keeps the older core if the disk is full" with scenarios {
  with_files(beside_older_core, () => {
    set_disk_fault(:full)
    expect run_command("count work --excess 1 --save out/core.txt") == CommandResult {
      exit_code: 2,
      stdout: mixed_counts,
      stderr: "{mixed_complaint}enough: can't save out/core.txt: the disk is full\n",
    }

    expect saved_core() == older
  })
}

test "count saves the whole core or nothing, whatever fails" with scenarios {
  // With two files, a read that fails once would change which is seen first, and so the order.
  with_files([("work/a", mixed_a + mixed_b), ("out/core.txt", older)], () => {
    scenarios.check_all_or_nothing("count work --excess 1 --save out/core.txt")
  })
}

const saving_watch = "watch work --excess 1 --save out/core.txt"

const empty_folders: List<(Str, [u8])> = [("work/", ""), ("out/", "")]

test "watch saves the core each time that it writes the stop file, and not while it stands"
    with scenarios {
  with_files(empty_folders, () => {
    watch = start_command(saving_watch)
    write_file("work/a", "6: 3 2\n10: 2 5\n77: 7 11\n15: 3 5\n")
    expect consistently(5s, () => not is_stopped() and saved_core() is none)

    core = "6: 2 3\n10: 2 5\n15: 3 5\n4: 2^2\n"
    write_file("work/b", "4: 2 2\n")
    expect becomes_true(2s, () => is_stopped()) and saved_core() == core

    remove_file("work/b")
    expect becomes_true(2s, () => not is_stopped()) and saved_core() == core

    next_core = core.replace("4: 2^2", "9: 3^2")
    write_file("work/c", "9: 3 3\n")
    expect becomes_true(2s, () => is_stopped()) and saved_core() == next_core

    write_file("work/d", "25: 5 5\n")
    expect consistently(15s, () => saved_core() == next_core) and watch.stderr() == ""
    expect watch.stdout().lines().filter(line => not line.starts_with("files="))
      == ["enough: wrote STOP", "no longer enough: removed STOP", "enough: wrote STOP"]
    watch.signal(:kill)
  })
}

test "watch saves a siever's lines in full" with scenarios {
  with_files(empty_folders, () => {
    write_file("job.poly", jobs.small)
    write_file("work/a", "0,1::\n-124,1::93343\n3,1::\n-15,2::\n115,6::\n")
    watch = start_command("{saving_watch} --poly job.poly")
    expect becomes_true(2s, () => is_stopped()) and saved_core() == sieve_core
    watch.signal(:kill)
  })
}

test "a watcher that finds somebody else's stop file saves nothing while it stands" with scenarios {
  with_files(beside_older_core, () => {
    write_file("work/STOP", "stop, please\n")
    watch = start_command(saving_watch)
    expect consistently(15s, () => saved_core() == older)

    remove_file("work/STOP")
    expect becomes_true(2s, () => is_stopped()) and saved_core() == mixed_core
    watch.signal(:kill)
  })
}

test "a watcher that starts beside an earlier stop file saves the core once" with scenarios {
  with_files(empty_folders, () => {
    write_file("work/a", "4: 2 2\n")
    earlier = start_command(each(saving_watch, "watch work --excess 1"))
    expect becomes_true(2s, () => is_stopped())
    earlier.signal(:kill)
    stop = read_file("work/STOP")

    core = "4: 2^2\n9: 3^2\n25: 5^2\n"
    write_file("work/a", "4: 2 2\n9: 3 3\n25: 5 5\n")
    watch = start_command("watch work --excess 3 --save out/core.txt")
    expect consistently(2s, () => read_file("work/STOP") == stop) and saved_core() == core

    write_file("work/a", "4: 2 2\n9: 3 3\n25: 5 5\n49: 7 7\n")
    expect consistently(15s, () => read_file("work/STOP") == stop and saved_core() == core)
    expect not watch.stdout().contains("STOP") and watch.stderr() == ""
    watch.signal(:kill)
  })
}

test "a save that fails beside an earlier stop file is reported, and waits for the next"
    with scenarios {
  with_files(beside_older_core, () => {
    write_file("work/STOP", "# enough relations to stop: earlier\n")
    main_host().edit_disk(disk => {
      if each(false, true) { disk.failing_syncs = 1 } else { disk.free_bytes = 0 }
    })

    watch = start_command(saving_watch)
    expect becomes_true(2s, () => watch.stderr().contains("can't save out/core.txt: "))

    main_host().edit_disk(disk => { disk.free_bytes = 1_000_000 })
    expect consistently(30s, () => saved_core() == older)
    expect watch.stderr().count("can't save") == 1

    remove_file("work/STOP")
    expect becomes_true(2s, () => is_stopped()) and saved_core() == mixed_core
    watch.signal(:kill)
  })
}

test "a save that fails doesn't hold up the stop file, and waits for the next" with scenarios {
  with_files(empty_folders, () => {
    watch = start_command(saving_watch)
    expect becomes_true(2s, () => watch.stdout().starts_with("files=0"))

    complaint = "enough: can't save out/core.txt: no such file or folder\n"
    rename("out", "gone")
    write_file("work/a", "4: 2 2\n")
    expect becomes_true(2s, () => is_stopped()) and watch.stderr() == complaint

    remove_file("work/STOP")
    expect becomes_true(2s, () => is_stopped()) and watch.stderr() == complaint.repeat(2)

    write_file("out/.keep", "")
    write_file("work/b", "9: 3 3\n")
    expect consistently(30s, () => saved_core() is none) and watch.exit_code() is none

    remove_file("work/STOP")
    expect becomes_true(2s, () => is_stopped()) and saved_core() == "4: 2^2\n9: 3^2\n"
    watch.signal(:kill)
  })
}

test "a disk that's too full for the core and the stop file is reported once" with scenarios {
  with_files(beside_older_core, () => {
    set_disk_fault(:full)
    watch = start_command(saving_watch)
    expect consistently(30s, () => not is_stopped() and saved_core() == older)
    expect watch.stderr().count("can't save out/core.txt: the disk is full") == 1

    set_disk_fault(:ok)
    expect becomes_true(11s, () => is_stopped()) and saved_core() == mixed_core
    watch.signal(:kill)
  })
}

test "after one failed sync of the folder, the next look saves and stops the workers"
    with scenarios {
  with_files(empty_folders, () => {
    write_file("work/a", "4: 2 2\n")
    main_host().edit_disk(disk => { disk.failing_syncs = 1 })
    watch = start_command("{saving_watch} --poll 1s")
    expect becomes_true(500ms, () => watch.stderr().starts_with("enough: will try again: work: "))
    expect becomes_true(2s, () => is_stopped()) and saved_core() == "4: 2^2\n"
    watch.signal(:kill)
  })
}

test "whichever syncs fail, the same watcher saves and stops the workers once the disk works"
    with scenarios {
  set_time_limit(120s)
  with_files([("work/node/a", "4: 2 2\n"), ("out/core.txt", older)], () => {
    failures = each(1, 3)
    watch = at_each_file_operation(
      200,
      () => start_and_wait("{saving_watch} --poll 1s"),
      _ => {
        main_host().edit_disk(disk => { disk.failing_syncs = failures })
      },
    )

    // There's a look each second, and each gets past at least one failure.
    wait(1s * failures)
    expect is_stopped() and saved_core() == "4: 2^2\n"

    write_file("work/b", "9: 3 3\n")
    expect consistently(3s, () => saved_core() == "4: 2^2\n")
    watch.signal(:kill)
  })
}

test "whenever the watcher is killed, the core is whole, and comes before the stop file"
    with scenarios {
  with_files(beside_older_core, () => {
    watch =
      at_each_file_operation(200, () => start_and_wait(saving_watch), caller => sim.kill(caller))
    watch.signal(:kill)
    expect saved_core() == mixed_core or saved_core() == older and not is_stopped()

    next_run = start_command(saving_watch)
    expect becomes_true(2s, () => is_stopped()) and saved_core() == mixed_core
    next_run.signal(:kill)
  })
}

test "a file that's withdrawn during a slow save doesn't stop the workers" with scenarios {
  with_files(beside_older_core, () => {
    set_disk_fault(:slow(5s))
    watch = start_command(saving_watch)
    expect becomes_true(1m, () => saved_core() == mixed_core)

    remove_file("work/b")
    expect consistently(1m, () => not is_stopped())
    watch.signal(:kill)
  })
}

test "lines that arrive during a slow save don't hold up the stop file" with scenarios {
  with_files(beside_older_core, () => {
    set_disk_fault(:slow(5s))
    watch = start_command(saving_watch)
    expect becomes_true(1m, () => saved_core() == mixed_core)

    write_file("work/c", "9: 3 3\n")
    expect becomes_true(1m, () => is_stopped()) and saved_core() == mixed_core
    expect read_file("work/STOP") == "# enough relations to stop: {mixed_counts}"
    watch.signal(:kill)
  })
}

test "two runs can save to one file at the same time" with scenarios {
  with_files(beside_older_core, () => {
    write_file("other/a", "9: 3 3\n")
    scenarios.check_concurrent(
      "count work --excess 1 --save out/core.txt",
      "count other --excess 1 --save out/core.txt",
    )
  })
}
