// The watcher's standard output and standard error. It never waits for their readers: a line that
// can't be written at once is held, and offered again later.
import system
import tasks
import ./backlog { Backlog, Line, Topic }
import ./standard_streams { Stream, Streams }

// For each reader. It leaves room for a burst of messages about many thousands of files.
const max_held_bytes = 4 << 20

// A reader that's behind is tried again soon, and less and less often while it takes nothing.
const shortest_pause = 1ms
const longest_pause = 250ms

// How long the readers get for the last lines, when the watcher ends.
const last_wait = 2s

const dropped_notice = "enough: some messages were dropped, as they weren't being read"
const line_added = tasks.Notify.new()

pub shared port Output = Outlets { print, is_behind_on, send }

type Outlet { stream: Stream, backlog: Backlog }

// The first is for standard output, and the last for standard error. If those lead to one place
// they share an outlet, or a line on one could land in the middle of a line on the other.
pub type Outlets { all: List<Outlet> } where 1 <= all.size <= 2

pub fn Outlets.new() -> Outlets {
  if Streams.are_one_place() { return Outlets { all: [Outlet.new(:output)] } }
  Outlets { all: [Outlet.new(:output), Outlet.new(:error)] }
}

fn Outlet.new(stream: Stream) -> Outlet { Outlet { stream, backlog: Backlog.new(max_held_bytes) } }

fn Outlets.index_for(self, topic: Topic) -> Int {
  match topic {
    :counts | :stop_file => 0
    :message | :dropped_lines => @all.size - 1
  }
}

// Writes at once if it can, since no other task runs during most of a look.
fn Outlets.print(edit self, topic: Topic, text: Str) {
  if @all[@index_for(topic)].backlog.add(Line { topic, text }) {
    _ = @all[@index_for(:dropped_lines)].backlog.add(Line {
      topic: :dropped_lines,
      text: dropped_notice,
    })
  }

  _ = @send()
  line_added.wake_all()
}

fn Outlets.is_behind_on(self, topic: Topic) -> Bool {
  not @all[@index_for(topic)].backlog.is_empty()
}

// Returns true if a reader took anything.
fn Outlets.send(edit self) -> Bool {
  var has_sent = false
  for edit outlet in @all {
    outlet.backlog.send(bytes => {
      taken = Streams.write_some(outlet.stream, bytes)
      if taken > 0 { has_sent = true }
      taken
    })
  }

  has_sent
}

// Sends what's logged to `Output`.
pub data Logger {}

pub Logger is Log {
  fn line(self, line: LogLine) { Output.print(:message, line) }
  fn record(self, record: system.LogRecord) { Output.print(:message, record.text()) }
  fn is_enabled(self, _level: system.LogLevel) -> Bool { true }
}

// Passes on held lines while `work` runs, and for a moment afterward.
pub fn deliver_during(work: fn() -> u8) -> u8 {
  exit_code = tasks.cancel_when(work, () => {
    while not tasks.is_canceled() {
      if line_added.wait_until(forever, is_behind) { deliver_held_lines() }
    }
  })

  tasks.limit_waits(last_wait, deliver_held_lines)
  exit_code
}

fn is_behind() -> Bool { Topic.all.any(topic => Output.is_behind_on(topic)) }

fn deliver_held_lines() {
  var pause = shortest_pause
  while is_behind() and tasks.sleep(pause) is :woke {
    pause = if Output.send() { shortest_pause } else { min(pause * 2, longest_pause) }
  }
}
