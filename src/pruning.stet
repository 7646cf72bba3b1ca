// Keeps the core of a sparse matrix while rows come and go. The core is what's left when a row
// that's alone in one of its columns is pruned, again and again until there's no such row.
//
// Pruning a row blames it on the column where it was alone. That verdict stands until a kept row
// enters that column. The blamed row is then revived, which may overturn later verdicts in turn,
// and only the revived rows need pruning again. So rows that a change can't affect aren't visited.
part proofs/pruning

// `turn` says how many rows had been pruned before. Only the proof needs it.
type Standing = absent | kept | pruned(alone_in: u32, turn: Size)

type Row { columns: List<u32>, standing: Standing }

// A column doesn't list its rows. It's only asked for one when it has just one, and then that's the
// sum.
type Column {
  weight: Int = 0,   // how many kept rows it has
  row_sum: Int = 0,  // the sum of their numbers
  last_pruned: Size? = none,
}

pub type Matrix {
  rows: List<Row> = [],
  columns: List<Column> = [],
  entered: List<u32> = [],  // columns that have got a kept row since they were blamed
  lonely: List<u32> = [],   // columns whose weight may be 1
  turn: Size = 0,
  pub readonly kept_rows: Int = 0,
  pub readonly used_columns: Int = 0,  // columns that have a kept row
}
  claim are_well_formed(@rows, @columns.size)
  claim are_tallied(@rows, @columns)
  claim are_in_order(@rows, @turn)
  claim are_blamed(@rows, @columns, @entered)
  claim are_listed(@columns, @lonely)
  claim @kept_rows == @rows.count(row => row.standing is :kept)
  claim @used_columns == @columns.count(column => column.weight > 0)

pub spec fn has_no_repeats<T: Exact>(items: [T]) -> Bool {
  every i in 0..items.size {
    every j in 0..i { items[i] != items[j] }
  }
}

// Says that row `r` is among those `left`, and that one of its columns has no other of them.
spec fn is_useless(rows: [Row], left: [Bool], r: Int) -> Bool {
  require left.size == rows.size, 0 <= r < rows.size

  left[r] and any column in rows[r].columns {
    every other in 0..rows.size { not (other != r and left[other] and rows[other].has(column)) }
  }
}

spec fn is_self_supporting(rows: [Row], chosen: [Bool]) -> Bool {
  chosen.size == rows.size and every r in 0..rows.size {
    if chosen[r] {
      rows[r].standing is not :absent and not is_useless(rows, chosen, r)
    }
  }
}

// The spec's rule: discard a useless row, for as long as there is one.
spec fn from_scratch(rows: [Row], left: [Bool]) -> [Bool] {
  require left.size == rows.size
  claim result.size == rows.size
  decreases left.count(is_left => is_left)

  r = range_list(0, rows.size).find_where(each => is_useless(rows, left, each)) else return left
  from_scratch(rows, left.with_item_at(r, false))
}

pub spec fn Matrix.has(self, row: Int, column: Int) -> Bool {
  0 <= row < @rows.size and @rows[row].has(column)
}

pub spec fn Matrix.is_useless(self, left: [Bool], row: Int) -> Bool {
  require left.size == @size(), 0 <= row < @size()
  claim result
    == (left[row] and any column: Int {
      @has(row, column)
        and every other in 0..@size() { not (other != row and left[other] and @has(other, column)) }
    })

  is_useless(@rows, left, row)
}

pub spec fn Matrix.pruned(self, left: [Bool]) -> [Bool] {
  require left.size == @size()

  from_scratch(@rows, left)
}

// Says of each row whether pruning the present ones from scratch would leave it.
pub spec fn Matrix.core_rows(self) -> [Bool] {
  from_scratch(@rows, @rows.map(row => row.standing is not :absent))
}

pub spec fn Matrix.is_core_column(self, column: Int) -> Bool {
  any row, is_in_core in @core_rows() { is_in_core and @has(row, column) }
}

pub spec fn Matrix.fits_in(self, width: Int) -> Bool {
  every row in 0..@size() {
    every column: Int {
      if @has(row, column) { column < width }
    }
  }
}

pub fn Matrix.new() -> Matrix { Matrix {} }

pub fn Matrix.size(self) -> Size { @rows.size }
pub fn Matrix.is_present(self, row: Size) -> Bool { @rows[row].standing is not :absent }
pub fn Matrix.is_kept(self, row: Size) -> Bool { @rows[row].standing is :kept }

// Says that only the standing of rows differs.
spec fn has_same_columns(rows: [Row], before: [Row]) -> Bool {
  rows.size == before.size and every r in 0..rows.size { rows[r].columns == before[r].columns }
}

// Says that rows have at most been pruned or revived.
spec fn has_same_rows(rows: [Row], before: [Row]) -> Bool {
  has_same_columns(rows, before) and every r in 0..rows.size {
    (rows[r].standing is :absent) == (before[r].standing is :absent)
  }
}

// Adds a row that's absent until it's inserted, and returns its number.
pub fn Matrix.define(edit self, take columns: List<u32>) -> Size {
  proved require has_no_repeats(columns)
  claim result == (old @rows).size
  claim @rows == old @rows + [Row { columns: old columns, standing: :absent }]

  spec before = self
  if columns.max() is some(last) { @columns.grow_to(Int(last) + 1, Column {}) }
  @rows.push(Row { columns, standing: :absent })
  proof absent_row_changes_nothing(before.rows, before.columns, @rows, @columns)
  @rows.size - 1
}

pub fn Matrix.insert(edit self, row: Size) {
  require row < @rows.size
  claim has_same_columns(@rows, old @rows) and @rows[row].standing is not :absent
  claim every r in 0..@rows.size { r == row or @rows[r] == (old @rows)[r] }

  if not @is_present(row) { @keep(row) }
}

// A pruned row just goes, since the rows that were pruned after it were alone without it.
pub fn Matrix.remove(edit self, row: Size) {
  require row < @rows.size
  claim @rows == (old @rows).with_item_at(row, Row { ..(old @rows)[row], standing: :absent })
  claim @entered == old @entered and @turn == old @turn and @columns.size == (old @columns).size
  claim every c in 0..@columns.size {
    @columns[c].weight == (old @columns)[c].weight - Int(is_kept_in((old @rows)[row], c))
  }

  spec before = self
  if @is_kept(row) {
    for at, column in @rows[row].columns {
      invariant are_moved(@columns, before.columns, @rows[row].columns[..at], row, -1)
      invariant @used_columns == @columns.count(each => each.weight > 0)

      edit tally = @columns[Int(column)]
      tally.weight -= 1
      tally.row_sum -= row
      if tally.weight == 1 { @lonely.push(column) }
      if tally.weight == 0 { @used_columns -= 1 }
    }

    @kept_rows -= 1
  }

  @rows[row].standing = :absent
  proof one_row_changes(before.rows, row, @rows[row])
}

// Brings the core up to date, after any number of insertions and removals.
pub fn Matrix.settle(edit self) {
  claim has_same_rows(@rows, old @rows)
  claim @rows.map(row => row.standing is :kept) == @core_rows()
  claim @kept_rows == @core_rows().count(is_in_core => is_in_core)
  claim @used_columns == range_list(0, @columns.size).count(c => {
    any row in @rows { is_kept_in(row, c) }
  })

  // It's the same count for a caller that has its own idea of how many columns there are.
  claim every width: Size {
    if @fits_in(width) {
      @used_columns == range_list(0, width).count(c => @is_core_column(c))
    }
  } by {
    if @fits_in(width) { any_width_will_do(self, width) }
  }

  // No row that could be part of a solution is lost, and none that's kept is useless.
  claim every chosen: List<Bool> {
    if is_self_supporting(@rows, chosen) {
      every r in 0..@rows.size {
        if chosen[r] { @rows[r].standing is :kept }
      }
    }
  } by {
    if is_self_supporting(@rows, chosen) { no_supported_row_is_pruned(self, chosen) }
  }

  claim is_self_supporting(@rows, @rows.map(row => row.standing is :kept))

  while @entered.last() is some(column) {
    if @blamed_on(column) is some(row) { @keep(row) } else { _ = @entered.pop() }
  }

  while @lonely.last() is some(column) {
    if @columns[Int(column)].weight == 1 { @prune(column) } else { _ = @lonely.pop() }
  }

  proof kept_rows_support_themselves(self)
  proof kept_rows_are_the_core(self)
  proof used_columns_are_counted(self)
}

fn Matrix.blamed_on(self, column: u32) -> Size? {
  row = try @columns[Int(column)].last_pruned
  if @rows[row].standing is :pruned(alone_in, _) and alone_in == column { row } else { none }
}

fn Matrix.prune(edit self, column: u32) {
  proved require @entered.is_empty()
    and column < @columns.size
    and @columns[Int(column)].weight == 1
  claim has_same_rows(@rows, old @rows) and @entered.is_empty()

  row = @columns[Int(column)].row_sum
  proof sum_is_the_only_row(@rows, column)
  proof kept_row_has_weight(@rows, row)
  @remove(row)
  spec before = self
  @rows[row].standing = :pruned(column, @turn)
  @columns[Int(column)].last_pruned = row
  @turn += 1
  proof one_row_changes(before.rows, row, @rows[row])
}

fn Matrix.keep(edit self, row: Size) {
  proved require row < @rows.size and @rows[row].standing is not :kept
  claim @rows == (old @rows).with_item_at(row, Row { ..(old @rows)[row], standing: :kept })

  spec before = self
  for at, column in @rows[row].columns {
    invariant are_moved(@columns, before.columns, @rows[row].columns[..at], row, 1)

    edit tally = @columns[Int(column)]
    tally.weight += 1
    tally.row_sum += row
    if tally.weight == 1 {
      @used_columns += 1
      @entered.push(column)
      @lonely.push(column)
    }
  }

  @rows[row].standing = :kept
  @kept_rows += 1
  proof one_row_changes(before.rows, row, @rows[row])
}
