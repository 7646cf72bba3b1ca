// `watch` with readers that stall or go away.
import server/scenarios { becomes_true, remove_file, run_command, start_command, wait, write_file }
import ../main { main_without_streams }
import ../model
import ../readers { FakeStreams }
import ../standard_streams { Stream, Streams }
import ./scenes { first, is_stopped, second }

test "watch goes on once its reader has gone" with scenarios, Streams = FakeStreams {} {
  scenarios.run(main_without_streams, autostart: false, files: [("work/a", first + second)], () => {
    Streams.allow(:output)
    watch = start_command("watch work --excess 2")
    wait(2s)
    Streams.allow(:output, 0)
    write_file("work/c", "30: 2 3 5\n")
    expect becomes_true(2s, () => is_stopped())

    remove_file("work/c")
    expect becomes_true(2s, () => not is_stopped()) and watch.exit_code() is none
    watch.signal(:kill)
  })
}

type Room = Int where 0 <= it <= 100
type Event = add_square | add_bad_line | remove_all | stall(Stream, after: Room) | read_on(Stream)
type Events = List<Event> where it.size <= 12

test "the stop file is on time whatever the readers do, and they catch up" (events: Events)
    with scenarios, Streams = FakeStreams { is_one_place: each(false, true) } {
  scenarios.run(main_without_streams, autostart: false, files: [("work/empty", "")], () => {
    watch = start_command("watch work --excess 2 --poll 1h")
    var good = List<Text>(), complaints = List<Text>(), news: Text? = none
    for at, event in events {
      was_enough = good.size >= 2
      name = "work/{at}"
      match event {
        :add_square => {
          write_file(name, model.line_for((at + 2) * (at + 2)))
          good.push(name)
        }
        :add_bad_line => {
          write_file(name, "12: 2 2 5\n")
          complaints.push("enough: {name}, line 1: the factors don't multiply to the value")
        }
        :remove_all => while good.pop() is some(last) { remove_file(last) }
        :stall(stream, room) => Streams.allow(stream, room)
        :read_on(stream) => Streams.allow(stream)
      }

      wait(2s)
      expect is_stopped() == (good.size >= 2)
      if is_stopped() != was_enough {
        news = if was_enough { "no longer enough: removed STOP" } else { "enough: wrote STOP" }
      }
    }

    for stream in Stream.all { Streams.allow(stream) }
    wait(1s)
    printed = Streams.lines(:output)
    expect printed.last_where(line => line.contains("STOP")) == news
    expect printed.last_where(line => line.starts_with("files="))
      == run_command("count work").stdout.trim()
    expect Streams.lines(:error).filter(line => line.contains("factors")) == complaints
    watch.signal(:kill)
  })
}
