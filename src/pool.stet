// The accepted relations, each once, with the files that they were found in.
part proofs/pool

import ./ideals { Ideal }
import ./pruning { Matrix }
import ./relations { Relation, has_odd_power }

// A file is known by its inode, so a rename or a second hard link changes nothing.
pub data FileId { device: Int, inode: Int }

pub data Counts {
  relations: Int,  // distinct ones, in the core or not
  core_relations: Int,
  core_primes: Int,  // counted as ideals
}

pub fn Counts.excess(self) -> Int { @core_relations - @core_primes }
pub fn Counts.is_enough(self, needed_excess: Int) -> Bool { @excess() >= needed_excess }

// A withdrawn relation keeps its row, which is absent until the relation is found again.
pub type Pool {
  matrix: Matrix,
  texts: Set<Text> = Set(),    // a relation's position is its row
  ideals: Set<Ideal> = Set(),  // an ideal's position is its column
  rows_in: Map<FileId, Set<Size>> = Map(),
  holders: List<Int> = [],  // for each row, how many files have it
  held_rows: Int = 0,
}
  claim @texts.size == @matrix.size() and @holders.size == @matrix.size()
  claim every _, rows in @rows_in {
    every row in rows { row < @holders.size }
  }
  claim every row in 0..@holders.size { @holders[row] == holders_of(@rows_in, row) }
  claim @held_rows == @holders.count(count => count > 0)

  // A relation takes part in pruning exactly while some file has it.
  claim every row in 0..@holders.size { @matrix.is_present(row) == (holders_of(@rows_in, row) > 0) }

  // A row's columns are just the ideals that its relation has to an odd power.
  claim are_columns_right(@matrix, @texts.keys(), @ideals.keys())

spec fn are_columns_right(matrix: Matrix, texts: [Text], ideals: [Ideal]) -> Bool {
  every row in 0..texts.size {
    (every column: Int {
      matrix.has(row, column)
        == (0 <= column < ideals.size and has_odd_power(texts[row], ideals[column]))
    })
      and every ideal: Ideal {
        if has_odd_power(texts[row], ideal) { ideals.has(ideal) }
      }
  }
}

spec fn holders_of(rows_in: Map<FileId, Set<Size>>, row: Size) -> Int {
  rows_in.values().count(rows => rows.has(row))
}

pub spec fn Pool.has(self, file: FileId, text: Text) -> Bool {
  @texts.position(text) is some(row) and @rows_in.get(file) is some(rows) and rows.has(row)
}

// The spec's rule in its own terms, where the matrix has it in rows and columns. A relation is
// useless if it has an ideal to an odd power, and no other relation that's left does.
spec fn is_useless(texts: [Text], left: [Bool], r: Int) -> Bool {
  require left.size == texts.size, 0 <= r < texts.size

  left[r] and any ideal: Ideal {
    has_odd_power(texts[r], ideal) and every other in 0..texts.size {
      not (other != r and left[other] and has_odd_power(texts[other], ideal))
    }
  }
}

spec fn from_scratch(texts: [Text], left: [Bool]) -> [Bool] {
  require left.size == texts.size
  claim result.size == texts.size
  decreases left.count(is_left => is_left)

  r = range_list(0, texts.size).find_where(each => is_useless(texts, left, each)) else return left
  from_scratch(texts, left.with_item_at(r, false))
}

// Says of each relation whether some file has it.
spec fn Pool.held(self) -> [Bool] {
  range_list(0, @texts.size).map(row => holders_of(@rows_in, row) > 0)
}

// Says of each relation whether pruning all that the files have, from scratch, would leave it.
spec fn Pool.in_core(self) -> [Bool] { from_scratch(@texts.keys(), @held()) }

pub spec fn Pool.core_texts(self) -> [Text] {
  range_list(0, @texts.size)
    .filter(row => @in_core().get(row) == true)
    .map(row => @texts.keys()[row])
}

spec fn Pool.is_core_ideal(self, ideal: Ideal) -> Bool {
  any row, text in @texts.keys() { @in_core().get(row) == true and has_odd_power(text, ideal) }
}

pub spec fn Pool.has_counts(self, counts: Counts) -> Bool {
  counts.relations == @held().count(is_held => is_held)
    and counts.core_relations == @in_core().count(is_in_core => is_in_core)
    and counts.core_primes == @ideals.keys().count(ideal => @is_core_ideal(ideal))
}

pub fn Pool.new() -> Pool { Pool { matrix: Matrix.new() } }

pub fn Pool.add(edit self, file: FileId, take relation: Relation) {
  claim every other: FileId {
    every text: Text {
      @has(other, text)
        == ((old self).has(other, text) or other == file and text == (old relation).text)
    }
  }

  // A copy changes neither the count nor anything that the core depends on.
  claim every other: FileId {
    if (old self).has(other, (old relation).text) {
      @held_rows == old @held_rows and identical(@matrix, old @matrix)
    }
  }

  row = @texts.position(relation.text) else @define(relation)
  if not @rows_in.get_or_insert(file, Set()).add(row) { return }

  @holders[row] += 1
  if @holders[row] == 1 {
    @matrix.insert(row)
    @held_rows += 1
  }
}

pub fn Pool.withdraw(edit self, file: FileId) {
  claim every other: FileId {
    every text: Text {
      @has(other, text) == ((old self).has(other, text) and other != file)
    }
  }

  rows = @rows_in.swap_remove(file) else return
  for row in rows {
    invariant @holders.size == (old @holders).size and @matrix.size() == @holders.size
    invariant every r in 0..@holders.size {
      @holders[r] == holders_of(@rows_in, r) + Int(_rest.has(r))
    }

    invariant every r in 0..@holders.size { @matrix.is_present(r) == (@holders[r] > 0) }
    invariant @held_rows == @holders.count(count => count > 0)
    invariant are_columns_right(@matrix, @texts.keys(), @ideals.keys())

    @holders[row] -= 1
    if @holders[row] == 0 {
      @matrix.remove(row)
      @held_rows -= 1
    }
  }
}

// Pruning waits until its result is asked for, so that many changes share one pass.
pub fn Pool.counts(edit self) -> Counts {
  claim @has_counts(result)
  claim identical(self, Pool { ..old self, matrix: @matrix })

  @matrix.settle()
  proof the_cores_agree(self)
  proof ideals_are_counted(self)
  Counts {
    relations: @held_rows,
    core_relations: @matrix.kept_rows,
    core_primes: @matrix.used_columns,
  }
}

// Passes on the text of each relation in the core, in the order that they were first seen.
pub fn Pool.each_in_core<E>(edit self, handle: fn(Str) fails E) {
  spec before = self
  @matrix.settle()
  proof the_cores_agree(self)
  core = @kept_texts()
  prove core == before.core_texts()
  for text in core { handle(text) }
}

fn Pool.kept_texts(self) -> List<Str> {
  claim result
    == range_list(0, @texts.size).filter(row => @matrix.is_kept(row)).map(row => @texts.keys()[row])

  var texts = List<Str>()
  for row in 0..@texts.size {
    invariant texts == range_list(0, row).filter(r => @matrix.is_kept(r)).map(r => @texts.keys()[r])

    if @matrix.is_kept(row) { texts.push(@texts.key_at(row)) }
  }

  texts
}

fn Pool.define(edit self, take relation: Relation) -> Size {
  proved require not @texts.has(relation.text)
  claim result == (old @texts).size and identical(@rows_in, old @rows_in)
  claim every text: Text {
    @texts.position(text)
      == if text == (old relation).text { some(result) } else { (old @texts).position(text) }
  }

  columns = columns_of(edit @ideals, relation.odd_ideals)
  @texts.add(relation.text)
  @holders.push(0)
  @matrix.define(columns)
}

// Returns each ideal's column, and gives a new ideal the next one.
fn columns_of(edit known: Set<Ideal>, ideals: [Ideal]) -> List<u32> {
  claim (old known).keys().is_prefix_of(known.keys())
  claim result.size == ideals.size
  claim every i in 0..ideals.size { known.position(ideals[i]) == Int(result[i]) }

  var columns = List<u32>()
  columns.reserve(ideals.size)
  for at, ideal in ideals {
    invariant (old known).keys().is_prefix_of(known.keys()) and columns.size == at

    if known.position(ideal) is some(column) {
      columns.push(u32(column))
    } else {
      columns.push(u32(known.size))
      known.add(ideal)
    }
  }

  columns
}
