type Reader { received: List<u8> = [] }

fn Reader.read(edit self, edit backlog: Backlog, max_bytes: Int) {
  var room = max_bytes
  backlog.send(offered => {
    taken = offered.first_items(room)
    @received.extend(taken)
    room -= taken.size
    taken.size
  })
}

fn Reader.lines(self) -> List<Text> { @received.utf8_lossy().lines().map(line => copy line) }

test "a reader that keeps up gets every line, even one that's over the limit" {
  var backlog = Backlog.new(8), reader = Reader {}
  for text in ["one", "two", "a very long line", "four"] {
    expect not backlog.add(Line { topic: :message, text })
    reader.read(edit backlog, 100)
  }

  expect reader.received == "one\ntwo\na very long line\nfour\n".bytes and backlog.is_empty()
}

test "lines are only dropped once the limit is passed, and not one that's been begun" {
  var backlog = Backlog.new(6), reader = Reader {}
  expect not backlog.add(Line { topic: :counts, text: "one" })
  reader.read(edit backlog, 2)
  expect not backlog.is_empty()

  expect not backlog.add(Line { topic: :stop_file, text: "wrote" })
  expect not backlog.add(Line { topic: :counts, text: "2" })
  expect backlog.add(Line { topic: :counts, text: "3" })
  reader.read(edit backlog, 100)
  expect reader.lines() == ["one", "wrote", "3"]
}

type Room = Int where 0 <= it <= 30
type Event = print(Topic) | read(Room)

test "however it's read, the lines are whole and in order, and end with the latest" (
  events: List<Event>,
) {
  limit = each(0, 40, 100)
  var backlog = Backlog.new(limit), reader = Reader {}
  var printed = List<Text>(), has_dropped = false
  for at, event in events {
    match event {
      :print(topic) => {
        text = "{topic.name} {at}"
        printed.push(text)
        if backlog.add(Line { topic, text }) { has_dropped = true }
      }
      :read(room) => reader.read(edit backlog, room)
    }

    held = backlog.lines.map(line => line.text.size)
    expect held.sum() <= limit or held.size <= Topic.all.size
  }

  reader.read(edit backlog, Int.max_value())
  received = reader.lines()
  expect backlog.is_empty() and received == printed.filter(text => received.has(text))
  expect has_dropped == (received != printed)
  for topic in Topic.all {
    expect received.last_where(text => text.starts_with(topic.name))
      == printed.last_where(text => text.starts_with(topic.name))
  }
}
