// Reads one growing file, and remembers enough of it to tell whether it has been rewritten.
import io
import parallel
import xxh
import ./polynomials { Polynomials }
import ./relations { Line }

const chunk_bytes = 1 << 20
const remembered_bytes = 256

pub type Tail {
  pub readonly offset: Size = 0,  // how much has been read
  checksum: xxh.Xxh64,
  last_bytes: List<u8> = [],
  unfinished_line: List<u8> = [],
  line_count: Int = 0,
}

pub fn Tail.new() -> Tail { Tail { checksum: xxh.Xxh64.new() } }

// Passes on each line that's been finished, with its number. It stops at `size`, so that a fast
// worker can't keep it from the other files, or sooner if the file has shrunk meanwhile.
pub fn Tail.read_to(
  edit self,
  file: io.File,
  size: Int,
  job: Polynomials?,
  handle: fn(Int, take Line),
) {
  while @offset < size {
    chunk = file.read_exact(@offset, min(chunk_bytes, size - @offset)) else return
    for line in take @finish_lines(chunk, job) {
      @line_count += 1
      handle(@line_count, line)
    }
  }
}

// A quick test, which misses an edit that leaves the last bytes where they were.
pub fn Tail.ends_as_it_did(self, file: io.File) -> Bool {
  file.read_exact(@offset - @last_bytes.size, @last_bytes.size) == @last_bytes
}

// Reads again all that has been read, to see whether the file still begins with it.
pub fn Tail.is_intact(self, file: io.File) -> Bool {
  var checksum = xxh.Xxh64.new()
  for at in 0..@offset by chunk_bytes {
    chunk = file.read_exact(at, min(chunk_bytes, @offset - at)) else return false
    checksum.add(chunk)
  }

  checksum.digest() == @checksum.digest()
}

fn Tail.finish_lines(edit self, chunk: [u8], job: Polynomials?) -> List<Line> {
  claim every line in result {
    if job is some(known) and line is :accepted(relation) {
      relations.is_true_of(known, relation.text)
    }
  }

  @offset += chunk.size
  @checksum.add(chunk)
  @last_bytes =
    concat([@last_bytes, chunk.last_items(remembered_bytes)]).last_items(remembered_bytes)

  bytes = concat([@unfinished_line, chunk])
  var lines = bytes.split('\n').list()
  rest = lines.pop() else panic("a split has at least one part")

  // One byte over the limit is enough to get the line rejected once it ends.
  @unfinished_line = rest.first_items(relations.max_line_bytes + 1)
  parallel.map(lines, line => relations.read_line(line, job))
}
