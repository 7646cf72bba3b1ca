// Stand-ins for whoever reads the watcher's output.
import ./backlog { Topic }
import ./output { Output }
import ./standard_streams { Stream, Streams }

// Every line goes to `Console` at once, even if the readers are said to be behind.
pub data Readers { are_behind: Bool = false }

pub Readers is Output {
  fn print(self, _topic: Topic, text: Str) { Console.print(text) }
  fn is_behind_on(self, _topic: Topic) -> Bool { @are_behind }
  fn send(self) -> Bool { false }
}

// Each stream takes as many bytes as it has room for, which at first is none.
pub shared type FakeStreams {
  pub is_one_place: Bool = false,
  pub room: [Int; 2] = [0, 0],
  pub received: [List<u8>; 2] = [[], []],
}

fn FakeStreams.place_of(self, stream: Stream) -> Int {
  if @is_one_place { 0 } else { Int(stream) }
}

pub fn FakeStreams.allow(edit self, stream: Stream, bytes: Int = Int.max_value()) {
  @room[@place_of(stream)] = bytes
}

pub fn FakeStreams.lines(self, stream: Stream) -> List<Text> {
  @received[@place_of(stream)].utf8_lossy().lines().map(line => copy line)
}

pub FakeStreams is Streams {
  fn are_one_place(self) -> Bool { @is_one_place }

  fn write_some(edit self, stream: Stream, bytes: [u8]) -> Int {
    place = @place_of(stream)
    taken = bytes.first_items(@room[place])
    @room[place] -= taken.size
    @received[place].extend(taken)
    taken.size
  }
}
