// The lines that one reader hasn't taken yet.

// What a line is about. However far a reader falls behind, it gets the latest line on each topic.
pub type Topic = counts | stop_file | message | dropped_lines

pub data Line { topic: Topic, text: Text }

pub type Backlog {
  max_bytes: Size,
  lines: Deque<Line> = Deque(),
  bytes: Int = 0,             // in those lines
  unfinished: List<u8> = [],  // the rest of a line that's been begun, which is never dropped
}

pub fn Backlog.new(max_bytes: Size) -> Backlog { Backlog { max_bytes } }

pub fn Backlog.is_empty(self) -> Bool { @lines.is_empty() and @unfinished.is_empty() }

// Returns true if older lines were dropped to make room.
pub fn Backlog.add(edit self, take line: Line) -> Bool {
  @bytes += line.text.size
  @lines.push_back(line)
  if @bytes <= @max_bytes { return false }

  had = @lines.size
  @lines = latest_on_each_topic(@lines)
  @bytes = @lines.map(kept => kept.text.size).sum()
  @lines.size < had
}

fn latest_on_each_topic(lines: Deque<Line>) -> Deque<Line> {
  var latest = Deque<Line>()
  for line in lines {
    latest.retain(earlier => earlier.topic != line.topic)
    latest.push_back(line)
  }

  latest
}

// Offers the lines to `write`, which returns how many bytes it took, until it takes none. They go
// one at a time, since a pipe then keeps them apart from what other programs write to it.
pub fn Backlog.send(edit self, write: fn([u8]) -> Int) {
  loop {
    if @unfinished.is_empty() {
      line = @lines.pop_front() else return
      @bytes -= line.text.size
      @unfinished = concat([line.text, "\n"])
    }

    taken = write(@unfinished)
    if taken == 0 { return }
    @unfinished.remove_range(0, taken)
  }
}
