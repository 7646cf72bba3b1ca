// Why pruning the matrix's rows is the same as pruning the relations.
part of pool

proof fn the_same_are_useless(pool: Pool, left: [Bool], r: Int) {
  require left.size == pool.texts.size, 0 <= r < left.size
  claim pool.matrix.is_useless(left, r) == is_useless(pool.texts.keys(), left, r)

  texts = pool.texts.keys()
  ideals = pool.ideals.keys()

  prove is_useless(texts, left, r)
    == (left[r] and any c in 0..ideals.size {
      has_odd_power(texts[r], ideals[c]) and every other in 0..texts.size {
        not (other != r and left[other] and has_odd_power(texts[other], ideals[c]))
      }
    })
}

proof fn the_same_are_pruned(pool: Pool, left: [Bool]) {
  require left.size == pool.texts.size
  claim pool.matrix.pruned(left) == from_scratch(pool.texts.keys(), left)
  decreases left.count(is_left => is_left)

  texts = pool.texts.keys()
  prove every r in 0..left.size {
    pool.matrix.is_useless(left, r) == is_useless(texts, left, r)
  } by {
    the_same_are_useless(pool, left, r)
  }

  if range_list(0, texts.size).find_where(each => is_useless(texts, left, each)) is some(r) {
    the_same_are_pruned(pool, left.with_item_at(r, false))
  }
}

proof fn the_cores_agree(pool: Pool) {
  claim pool.matrix.core_rows() == pool.in_core()

  the_same_are_pruned(pool, pool.held())
}

proof fn ideals_are_counted(pool: Pool) {
  claim pool.matrix.fits_in(pool.ideals.size)
  claim range_list(0, pool.ideals.size).count(c => pool.matrix.is_core_column(c))
    == pool.ideals.keys().count(ideal => pool.is_core_ideal(ideal))

  the_cores_agree(pool)
}
