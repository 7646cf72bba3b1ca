import ./readers { FakeStreams }

test "a line isn't joined to the other stream's, even if they lead to one place"
    with Streams = FakeStreams { is_one_place: true }, Output = Outlets.new() {
  Streams.allow(:error, each(0..=12))
  Output.print(:message, "a bad line")
  Streams.allow(:output, each(0..=12))
  Output.print(:counts, "files=1")
  Streams.allow(:output)
  deliver_held_lines()
  expect Streams.lines(:output) == ["a bad line", "files=1"]
}

test "a stream that stalls in the middle of a line doesn't hold up the other"
    with Streams = FakeStreams {}, Output = Outlets.new() {
  (stalled, other) = each((Stream.output, Stream.error), (Stream.error, Stream.output))
  Streams.allow(stalled, 3)
  Streams.allow(other)
  for topic in Topic.all { Output.print(topic, topic.name) }
  expect Streams.lines(other).size == 2
  expect Output.is_behind_on(:counts) == (stalled is :output)
}

test "standard error says so if either stream drops lines"
    with Streams = FakeStreams {}, Output = Outlets.new() {
  topic = each(Topic.counts, Topic.message)
  count = each(3, 4, 5, 9)
  Output.print(:stop_file, "wrote")
  for _ in 0..count { Output.print(topic, "x".repeat(1_400_000)) }

  Streams.allow(:output)
  Streams.allow(:error)
  deliver_held_lines()
  received = Streams.lines(:output) + Streams.lines(:error)
  has_dropped = received.count(line => line.starts_with("x")) < count
  expect received[0] == "wrote" and (has_dropped or count < 5)
  expect Streams.lines(:error).has(dropped_notice) == has_dropped
}

test "the last lines wait a moment for their reader, and no longer"
    with Streams = FakeStreams {}, Output = Outlets.new() {
  reads_after = each(1s, 3s)
  (exit_code, _) = tasks.all(
    () => deliver_during(() => {
      Output.print(:message, "giving up")
      2
    }),
    () => {
      _ = tasks.sleep(reads_after)
      Streams.allow(:error)
    },
  )

  expect exit_code == 2 and Streams.lines(:error).has("giving up") == (reads_after == 1s)
}
