// Keeps the core of a sparse matrix while rows come and go. The core is what's left when a row
// that's alone in one of its columns is pruned, again and again until there's no such row.
//
// Pruning a row blames it on the column where it was alone. That verdict stands until a kept row
// enters that column. The blamed row is then revived, which may overturn later verdicts in turn,
// and only the revived rows need pruning again. So rows that a change can't affect aren't visited.

// `turn` says how many rows had been pruned before, which is what makes the verdicts well-founded.
type Standing = absent | kept | pruned(alone_in: u32, turn: Int)

type Row { columns: List<u32>, standing: Standing }

// A column doesn't list its rows. It's only asked for one when it has just one, and then that's the
// sum.
type Column {
  weight: Int = 0,   // how many kept rows it has
  row_sum: Int = 0,  // the sum of their numbers
  last_pruned: Size? = none,
}

pub type Matrix {
  rows: List<Row> = [],
  columns: List<Column> = [],
  entered: List<u32> = [],  // columns that have got a kept row since they were blamed
  lonely: List<u32> = [],   // columns whose weight may be 1
  turn: Int = 0,
  pub readonly kept_rows: Int = 0,
  pub readonly used_columns: Int = 0,  // columns that have a kept row
}

pub fn Matrix.new() -> Matrix { Matrix {} }

// The kept rows are the core only while this is true.
pub fn Matrix.is_settled(self) -> Bool { @entered.is_empty() and @lonely.is_empty() }

pub fn Matrix.is_present(self, row: Size) -> Bool { @rows[row].standing is not :absent }
pub fn Matrix.is_kept(self, row: Size) -> Bool { @rows[row].standing is :kept }

// Adds a row that's absent until it's inserted, and returns its number. No column may be repeated.
pub fn Matrix.define(edit self, take columns: List<u32>) -> Size {
  for column in columns { @columns.grow_to(Int(column) + 1, Column {}) }
  @rows.push(Row { columns, standing: :absent })
  @rows.size - 1
}

pub fn Matrix.insert(edit self, row: Size) {
  if not @is_present(row) { @keep(row) }
}

// A pruned row just goes, since the rows that were pruned after it were alone without it.
pub fn Matrix.remove(edit self, row: Size) {
  if @is_kept(row) { @drop_kept(row, :absent) } else { @rows[row].standing = :absent }
}

// Brings the core up to date, after any number of insertions and removals.
pub fn Matrix.settle(edit self) {
  while not @entered.is_empty() { @revive_next() }
  while not @lonely.is_empty() { @prune_next() }
}

fn Matrix.revive_next(edit self) {
  column = @entered.pop() else return
  row = @columns[Int(column)].last_pruned else return
  if @rows[row].standing is :pruned(alone_in, _) and alone_in == column { @keep(row) }
}

fn Matrix.prune_next(edit self) {
  column = @lonely.pop() else return
  if @columns[Int(column)].weight != 1 { return }

  row = @columns[Int(column)].row_sum
  @drop_kept(row, :pruned(column, @turn))
  @columns[Int(column)].last_pruned = row
  @turn += 1
}

fn Matrix.keep(edit self, row: Size) {
  for column in @rows[row].columns {
    edit tally = @columns[Int(column)]
    tally.weight += 1
    tally.row_sum += row
    if tally.weight == 1 {
      @used_columns += 1
      @entered.push(column)
      @lonely.push(column)
    }
  }

  @rows[row].standing = :kept
  @kept_rows += 1
}

fn Matrix.drop_kept(edit self, row: Size, standing: Standing) {
  for column in @rows[row].columns {
    edit tally = @columns[Int(column)]
    tally.weight -= 1
    tally.row_sum -= row
    if tally.weight == 1 { @lonely.push(column) }
    if tally.weight == 0 { @used_columns -= 1 }
  }

  @rows[row].standing = standing
  @kept_rows -= 1
}
