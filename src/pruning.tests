import random

fn matrix_of(rows: [List<u32>]) -> Matrix {
  proved require every columns in rows { has_no_repeats(columns) }

  var matrix = Matrix.new()
  for columns in rows {
    row = matrix.define(columns)
    matrix.insert(row)
  }

  matrix.settle()
  matrix
}

fn Matrix.core(self) -> List<Int> {
  List.filled_by(@rows.size, row => row).filter(row => @is_kept(row))
}

// The spec's rule, word for word.
fn pruned_from_scratch(rows: [List<u32>], present: [Int]) -> List<Int> {
  var left = copy present
  loop {
    useful = left.filter(row => {
      rows[row].all(column => left.any(other => other != row and rows[other].has(column)))
    })

    if useful.size == left.size { return useful.sorted() }
    left = useful
  }
}

test "discarding one row dooms the next" {
  matrix = matrix_of([[0, 1], [1, 2], [2, 3], [4], [4]])
  expect matrix.core() == [3, 4] and matrix.kept_rows == 2 and matrix.used_columns == 1
}

test "a row with no columns is always in the core" { expect matrix_of([[], [0]]).core() == [0] }

test "a row that closes a long chain revives all of it, and its removal prunes all of it" {
  length = 20_000
  var matrix = matrix_of(List.filled_by(length, i => [u32(i), u32(i + 1)]))
  expect matrix.kept_rows == 0

  last = matrix.define([0, u32(length)])
  matrix.insert(last)
  matrix.settle()
  expect matrix.kept_rows == length + 1 and matrix.used_columns == length + 1

  matrix.remove(last)
  matrix.settle()
  expect matrix.kept_rows == 0 and matrix.used_columns == 0
}

// About half of the rows are present, which is near where a core appears and collapses.
test "the core is what pruning from scratch gives, after any changes" (seed: u64) {
  var rng = random.new(seed), matrix = Matrix.new(), present = Set<Int>()
  rows = List.filled_by(20, _ => {
    Set.of(List.filled_by(1 + rng.below(3), _ => u32(rng.below(10)))).keys()
  })

  for columns in rows { _ = matrix.define(columns) }

  for _ in 0..30 {
    for _ in 0..=rng.below(4) {
      row = rng.below(rows.size)
      if rng.below(2) == 0 {
        matrix.insert(row)
        present.add(row)
      } else {
        matrix.remove(row)
        present.swap_remove(row)
      }
    }

    matrix.settle()
    core = pruned_from_scratch(rows, present.keys())
    expect matrix.core() == core and matrix.kept_rows == core.size
    expect matrix.used_columns == Set.of(core.flat_map(row => rows[row])).size
  }
}
