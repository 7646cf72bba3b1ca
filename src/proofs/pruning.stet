// What a Matrix keeps true, and why its core is then right.
part of pruning

spec fn Row.has(self, column: Int) -> Bool {
  any each in @columns { each == column }
}

spec fn is_kept_in(row: Row, column: Int) -> Bool { row.standing is :kept and row.has(column) }

spec fn weight_of(rows: [Row], column: Int) -> Int {
  claim result >= 0

  last = rows.last() else return 0
  weight_of(rows[..rows.size - 1], column) + Int(is_kept_in(last, column))
}

spec fn row_sum_of(rows: [Row], column: Int) -> Int {
  last = rows.last() else return 0
  earlier = row_sum_of(rows[..rows.size - 1], column)
  if is_kept_in(last, column) { earlier + rows.size - 1 } else { earlier }
}

spec fn are_well_formed(rows: [Row], column_count: Int) -> Bool {
  every row in rows {
    has_no_repeats(row.columns) and every column in row.columns { column < column_count }
  }
}

spec fn are_tallied(rows: [Row], columns: [Column]) -> Bool {
  every c in 0..columns.size {
    columns[c].weight == weight_of(rows, c) and columns[c].row_sum == row_sum_of(rows, c)
  }
}

// Any other pruned row in a blamed column was pruned earlier than the row that blames it.
spec fn are_in_order(rows: [Row], next_turn: Int) -> Bool {
  every r in 0..rows.size {
    if rows[r].standing is :pruned(column, turn) {
      turn < next_turn and rows[r].has(column) and every other in 0..rows.size {
        if other != r and rows[other].standing is :pruned(_, earlier) and rows[other].has(column) {
          earlier < turn
        }
      }
    }
  }
}

// A blamed column knows its row, and has no kept row unless it's waiting to be looked at.
spec fn are_blamed(rows: [Row], columns: [Column], entered: [u32]) -> Bool {
  every r in 0..rows.size {
    if rows[r].standing is :pruned(column, _) {
      column < columns.size
        and columns[Int(column)].last_pruned == r
        and (columns[Int(column)].weight == 0 or entered.has(column))
    }
  }
}

spec fn are_listed(columns: [Column], lonely: [u32]) -> Bool {
  every c in 0..columns.size {
    if columns[c].weight == 1 {
      any listed in lonely { listed == c }
    }
  }
}

// Says that `row` has been added to the columns in `done`, or taken out of them if `step` is -1.
spec fn are_moved(columns: [Column], before: [Column], done: [u32], row: Int, step: Int) -> Bool {
  columns.size == before.size and every c in 0..columns.size {
    columns[c].last_pruned == before[c].last_pruned
      and if (any each in done { each == c }) {
        columns[c].weight == before[c].weight + step
          and columns[c].row_sum == before[c].row_sum + (if step > 0 { row } else { -row })
      } else {
        columns[c] == before[c]
      }
  }
}

proof fn one_row_changes_column(rows: [Row], r: Int, new: Row, c: Int) {
  require 0 <= r < rows.size
  claim weight_of(rows.with_item_at(r, new), c)
    == weight_of(rows, c) - Int(is_kept_in(rows[r], c)) + Int(is_kept_in(new, c))
  claim row_sum_of(rows.with_item_at(r, new), c)
    == row_sum_of(rows, c)
      - (if is_kept_in(rows[r], c) { r } else { 0 })
      + (if is_kept_in(new, c) { r } else { 0 })
}

proof fn one_row_changes(rows: [Row], r: Int, new: Row) {
  require 0 <= r < rows.size
  claim every c: Int {
    weight_of(rows.with_item_at(r, new), c)
        == weight_of(rows, c) - Int(is_kept_in(rows[r], c)) + Int(is_kept_in(new, c))
      and row_sum_of(rows.with_item_at(r, new), c)
        == row_sum_of(rows, c)
          - (if is_kept_in(rows[r], c) { r } else { 0 })
          + (if is_kept_in(new, c) { r } else { 0 })
  }
}

proof fn empty_column(rows: [Row], c: Int) {
  claim (weight_of(rows, c) == 0) == every row in rows { not is_kept_in(row, c) }
  claim if weight_of(rows, c) == 0 { row_sum_of(rows, c) == 0 }
}

proof fn kept_row_has_weight(rows: [Row], r: Int) {
  require 0 <= r < rows.size
  claim every c: Int {
    if is_kept_in(rows[r], c) { weight_of(rows, c) > 0 }
  }
}

proof fn sum_is_the_only_row(rows: [Row], c: Int) {
  require weight_of(rows, c) == 1
  claim 0 <= row_sum_of(rows, c) < rows.size and is_kept_in(rows[row_sum_of(rows, c)], c)

  earlier = rows[..rows.size - 1]
  if weight_of(earlier, c) == 1 {
    sum_is_the_only_row(earlier, c)
  } else {
    empty_column(earlier, c)
  }
}

proof fn absent_row_changes_nothing(
  rows: [Row],
  columns: [Column],
  new_rows: [Row],
  new_columns: [Column],
) {
  require are_well_formed(rows, columns.size), are_tallied(rows, columns)
  require new_rows.size == rows.size + 1,
    new_rows[..rows.size] == rows,
    new_rows[rows.size].standing is :absent
  require new_columns.size >= columns.size
  require every c in 0..new_columns.size {
    new_columns[c] == if c < columns.size { columns[c] } else { Column {} }
  }

  claim are_tallied(new_rows, new_columns)
}

proof fn has_a_partner(rows: [Row], r: Int, c: Int) {
  require 0 <= r < rows.size, is_kept_in(rows[r], c), weight_of(rows, c) != 1
  claim any other in 0..rows.size { other != r and is_kept_in(rows[other], c) }

  without = Row { ..rows[r], standing: :absent }
  one_row_changes_column(rows, r, without, c)
}

proof fn kept_rows_support_themselves(matrix: Matrix) {
  require matrix.lonely.is_empty()
  claim is_self_supporting(matrix.rows, matrix.rows.map(row => row.standing is :kept))

  rows = matrix.rows
  prove every r in 0..rows.size {
    every c in rows[r].columns {
      if rows[r].standing is :kept {
        any other in 0..rows.size { other != r and is_kept_in(rows[other], c) }
      }
    }
  } by {
    has_a_partner(rows, r, c)
  }
}

// A pruned row's only partners in the column that it blames were pruned before it. So by induction
// on the turn, no pruned row is in a set that supports itself.
proof fn none_pruned_before(matrix: Matrix, chosen: [Bool], limit: Int) {
  require matrix.entered.is_empty(), is_self_supporting(matrix.rows, chosen), limit >= 0
  claim every r in 0..matrix.rows.size {
    if matrix.rows[r].standing is :pruned(_, turn) and turn < limit { not chosen[r] }
  } by {
    if matrix.rows[r].standing is :pruned(column, _) {
      none_pruned_before(matrix, chosen, limit - 1)
    }
  }

  decreases limit
}

proof fn no_supported_row_is_pruned(matrix: Matrix, chosen: [Bool]) {
  require matrix.entered.is_empty(), is_self_supporting(matrix.rows, chosen)
  claim every r in 0..matrix.rows.size {
    if chosen[r] { matrix.rows[r].standing is :kept }
  }

  none_pruned_before(matrix, chosen, matrix.turn)
}

// Pruning from scratch ends with a set that supports itself, and discards nothing from any other.
proof fn scratch_is_largest(rows: [Row], left: [Bool], chosen: [Bool]) {
  require left.size == rows.size, is_self_supporting(rows, chosen)
  require every r in 0..rows.size {
    (if chosen[r] { left[r] }) and (if left[r] { rows[r].standing is not :absent })
  }

  claim is_self_supporting(rows, from_scratch(rows, left))
  claim every r in 0..rows.size {
    if chosen[r] { from_scratch(rows, left)[r] }
  }

  decreases left.count(is_left => is_left)

  if range_list(0, rows.size).find_where(each => is_useless(rows, left, each)) is some(r) {
    scratch_is_largest(rows, left.with_item_at(r, false), chosen)
  }
}

proof fn kept_rows_are_the_core(matrix: Matrix) {
  require matrix.entered.is_empty(), matrix.lonely.is_empty()
  claim matrix.rows.map(row => row.standing is :kept) == matrix.core_rows()

  kept_rows_support_themselves(matrix)
  present = matrix.rows.map(row => row.standing is not :absent)
  scratch_is_largest(matrix.rows, present, matrix.rows.map(row => row.standing is :kept))
  no_supported_row_is_pruned(matrix, matrix.core_rows())
}

proof fn used_columns_are_counted(matrix: Matrix) {
  claim matrix.used_columns == range_list(0, matrix.columns.size).count(c => {
    any row in matrix.rows { is_kept_in(row, c) }
  })

  prove every c in 0..matrix.columns.size {
    (matrix.columns[c].weight > 0) == any row in matrix.rows { is_kept_in(row, c) }
  }
}

proof fn unused_columns_add_nothing(rows: [Row], low: Int, high: Int) {
  require 0 <= low <= high,
    every row in rows {
      every c in row.columns { c < low }
    }

  claim range_list(0, high).count(c => any row in rows { is_kept_in(row, c) })
    == range_list(0, low).count(c => any row in rows { is_kept_in(row, c) })
  decreases high - low

  if low < high { unused_columns_add_nothing(rows, low, high - 1) }
}

proof fn any_width_will_do(matrix: Matrix, width: Int) {
  require width >= 0, matrix.fits_in(width)
  require matrix.rows.map(row => row.standing is :kept) == matrix.core_rows()
  claim matrix.used_columns == range_list(0, width).count(c => matrix.is_core_column(c))

  prove every r in 0..matrix.rows.size {
    every c in matrix.rows[r].columns { matrix.has(r, c) and c < width }
  }

  used_columns_are_counted(matrix)
  unused_columns_add_nothing(
    matrix.rows,
    min(width, matrix.columns.size),
    max(width, matrix.columns.size),
  )
  prove every c in 0..width {
    (any row in matrix.rows { is_kept_in(row, c) }) == matrix.is_core_column(c)
  }
}
