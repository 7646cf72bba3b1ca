// Writes to standard output and standard error without waiting. It's a port so that tests can play
// the readers, and since a simulated machine doesn't have `Exec.standard_stream`.
import exec
import io
import net
import unix

pub type Stream = output | error

pub port Streams {
  // Whether both lead to one terminal, pipe or file.
  are_one_place() -> Bool

  // Returns how many bytes were taken, which is 0 if the stream is stalled or closed, or if a write
  // would suspend the program. Even a closed one is worth another try, since a full disk looks the
  // same, and a named pipe may be reopened.
  write_some(stream: Stream, bytes: [u8]) -> Int
}

pub shared type RealStreams { pub opened: Map<Stream, net.ConnId> = Map() }

pub RealStreams is Streams {
  fn are_one_place(self) -> Bool {
    // A system that won't say is no reason not to watch.
    io.is_same_file("/dev/stdout", "/dev/stderr") catch _ { false }
  }

  fn write_some(edit self, stream: Stream, bytes: [u8]) -> Int {
    if not @opened.has(stream) {
      :ok(conn) =
        Exec.standard_stream(if stream is :output { :output } else { :error }) else return 0
      @opened[stream] = conn
    }

    if would_suspend(@opened[stream]) { return 0 }
    :sent(taken) = Net.write_some(@opened[stream], bytes) else return 0
    taken
  }
}

// With `stty tostop`, a write to our own terminal from the background gets us SIGTTOU, which Stet
// can't ignore. These calls fail for any other stream.
fn would_suspend(stream: net.Conn) -> Bool {
  Exec.modes(stream) is :ok(modes)
    and modes.has(:tostop)
    and Exec.foreground(stream) is :ok(group)
    and group != Process.identity().process_group
}
