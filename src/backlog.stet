// The lines that one reader hasn't taken yet.

// What a line is about. However far a reader falls behind, it gets the latest line on each topic.
pub type Topic = counts | stop_file | message | dropped_lines

pub data Line { topic: Topic, text: Text }

pub type Backlog {
  max_bytes: Size,
  lines: Deque<Line> = Deque(),
  bytes: Int = 0,             // in those lines
  unfinished: List<u8> = [],  // the rest of a line that's been begun, which is never dropped
}
  // What's held is within the limit, unless it's down to one line on each topic.
  claim @bytes == @lines.map(line => line.text.size).sum()
  claim @bytes <= @max_bytes or has_one_on_each_topic(@lines)

spec fn has_one_on_each_topic(lines: Deque<Line>) -> Bool {
  every topic: Topic { lines.count(line => line.topic == topic) <= 1 }
}

spec fn latest_on(topic: Topic, lines: [Line]) -> Line? {
  lines.last_where(line => line.topic == topic)
}

pub fn Backlog.new(max_bytes: Size) -> Backlog { Backlog { max_bytes } }

pub fn Backlog.is_empty(self) -> Bool { @lines.is_empty() and @unfinished.is_empty() }

// Returns true if older lines were dropped to make room.
pub fn Backlog.add(edit self, take line: Line) -> Bool {
  spec offered = (old @lines).into_list() + [old line]
  claim if old @bytes + (old line).text.size <= @max_bytes { @lines.into_list() == offered }
  claim result == (@lines.size < offered.size)
  claim every topic: Topic {
    latest_on(topic, @lines.into_list()) == latest_on(topic, offered)
  }

  @bytes += line.text.size
  @lines.push_back(line)
  if @bytes <= @max_bytes { return false }

  had = @lines.size
  @lines = latest_on_each_topic(@lines)
  @bytes = @lines.map(kept => kept.text.size).sum()
  @lines.size < had
}

fn latest_on_each_topic(lines: Deque<Line>) -> Deque<Line> {
  claim has_one_on_each_topic(result)
  claim every topic: Topic {
    latest_on(topic, result.into_list()) == latest_on(topic, lines.into_list())
  }

  var latest = Deque<Line>()
  for at, line in lines {
    invariant every topic: Topic {
      latest_on(topic, latest.into_list()) == latest_on(topic, lines.into_list()[..at])
    }

    spec before = latest.into_list()
    latest.retain(earlier => earlier.topic != line.topic)
    prove every topic: Topic {
      if topic != line.topic {
        latest_on(topic, latest.into_list()) == latest_on(topic, before)
      }
    }

    latest.push_back(line)
  }

  latest
}

// Offers the lines to `write`, which returns how many bytes it took, until it takes none. They go
// one at a time, since a pipe then keeps them apart from what other programs write to it.
pub fn Backlog.send(edit self, write: fn([u8]) -> Int) {
  loop {
    invariant @bytes == @lines.map(line => line.text.size).sum()

    if @unfinished.is_empty() {
      line = @lines.pop_front() else return
      @bytes -= line.text.size
      @unfinished = concat([line.text, "\n"])
    }

    taken = write(@unfinished)
    if taken == 0 { return }
    @unfinished.remove_range(0, taken)
  }
}
