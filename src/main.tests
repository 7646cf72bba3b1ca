// Most tests of the commands are in command_tests/. This file has what needs main's private names.
import system { FakeDisk, FakeStdout }
import unix
import ./mover { Mover }
import ./quirks { Quirk }
import ./standard_streams { Stream }

// The simulated machine's streams never stall.
data SimulatedStreams {}

SimulatedStreams is Streams {
  fn are_one_place(self) -> Bool { false }

  fn write_some(self, stream: Stream, bytes: [u8]) -> Int {
    if stream is :output { Stdout.write(bytes) } else { _ = Stderr.write(bytes) }
    bytes.size
  }
}

// These two are for command_tests/, which runs the program on a simulated machine.
pub fn simulated_main() -> u8 {
  with Streams = SimulatedStreams {} { run_command_line() }
}

pub fn main_without_streams() -> u8 { run_command_line() }

test "count and core find every file, wherever and whenever it's moved" (seed: u64)
    with Fs, Disk, FileInfo, FileControl = FakeDisk.new(), Console = FakeStdout.new() {
  mover = Mover.drawn(seed, calls: each(20, 150))
  with FileInfo = Quirk.moving(mover) {
    if each(false, true) {
      expect count("work", Goal { excess: 8 }) == 0
      expect Console.out == "files=8 rejected=0 relations=8 core=8 primes=0 excess=8\n"
    } else {
      expect print_core("work", Listing {}) == 0 and Console.out.utf8_lossy().lines().size == 8
    }
  }
}
