import system { FakeDisk }

with Fs, Disk, FileInfo, FileControl = FakeDisk.new()

fn file_with(contents: [u8]) -> io.File {
  Fs.files["log"] = contents
  io.open("log")
}

fn Tail.read_all_of(edit self, contents: [u8]) -> List<(Int, Line)> {
  var lines = List<(Int, Line)>()
  @read_to(
    file_with(contents),
    contents.size,
    none,
    (number, take line) => lines.push((number, line)),
  )
  lines
}

test "a line waits for its ending, even if it looks complete" {
  var tail = Tail.new()
  expect tail.read_all_of("6: 2 3") == []
  expect tail.read_all_of("6: 2 37\n") == [(1, :rejected(:wrong_product))]
}

test "the lines are the same however the writes fall" (cuts: List<u8>) {
  contents = "6: 2 3\n\n10: 2 5\r\nrubbish\n# note\n15: 3 5\n21: 3"
  var tail = Tail.new(), lines = List<(Int, Line)>()
  for size in cuts.map(cut => Int(cut) % contents.size).sorted() + [contents.size] {
    lines.append(tail.read_all_of(contents[..size]))
    file = file_with(contents)
    expect tail.ends_as_it_did(file) and tail.is_intact(file)
  }

  whole = contents.lines()
  expect lines == List.filled_by(6, i => (i + 1, relations.read_line(whole[i])))
}

test "an endless line isn't kept in memory, and doesn't hide the next" {
  var tail = Tail.new()
  long = "6: 2 3".pad_end(chunk_bytes + 5000)
  expect tail.read_all_of(long) == [] and tail.unfinished_line.size <= 4097
  expect tail.read_all_of("{long}\n1:\n")
    == [(1, :rejected(:too_long)), (2, relations.read_line("1:"))]
}

test "a file that was cut or rewritten is noticed" {
  var tail = Tail.new()
  _ = tail.read_all_of("6: 2 3\n10: 2 5\n")
  file = file_with(each("", "6: 2 3\n", "6: 2 3\n14: 2 7\n15: 3 5\n"))
  expect not tail.ends_as_it_did(file) and not tail.is_intact(file)
}

test "an edit far from the end is noticed by the checksum" {
  var tail = Tail.new()
  rest = "6: 2 3\n".repeat(100)
  _ = tail.read_all_of("10: 2 5\n{rest}")
  file = file_with("14: 2 7\n{rest}")
  expect tail.ends_as_it_did(file) and not tail.is_intact(file)
}

test "a short write doesn't make it forget the bytes before" {
  var tail = Tail.new()
  _ = tail.read_all_of("10: 2 5\n")
  _ = tail.read_all_of("10: 2 5\n\n")
  expect not tail.ends_as_it_did(file_with("14: 2 7\n\n\n"))
}

test "the checksum covers every chunk of a large file" {
  var tail = Tail.new(), contents = List.filled(2 * chunk_bytes + 1000, u8('#'))
  contents[chunk_bytes + 7] = '\n'
  _ = tail.read_all_of(contents)
  expect tail.is_intact(file_with(contents))

  contents[each(0, chunk_bytes - 1, chunk_bytes, 2 * chunk_bytes)] = 'x'
  expect not tail.is_intact(file_with(contents))
}
