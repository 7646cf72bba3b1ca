fn has_no_divisor(n: Int) -> Bool {
  if n < 2 { return false }
  for divisor in 2..=n.isqrt() {
    if n % divisor == 0 { return false }
  }

  true
}

test "it agrees with trial division, through the table and beyond it" {
  for n in -3..small_limit + 5000 { expect is_prime(n) == has_no_divisor(n) }
}

test "it agrees with trial division where the bases change" {
  for n in three_bases_limit - 100..three_bases_limit + 100 {
    expect is_prime(n) == has_no_divisor(n)
  }
}

test "it agrees with trial division on any 32-bit number" (n: u32) {
  expect is_prime(n) == has_no_divisor(n)
}

test "no product of two large numbers is prime" (a: u32, b: u32) {
  expect not is_prime((Int(a) / 2 + 2) * (Int(b) / 2 + 2))
}

// Each is the smallest composite number that passes for the first few prime bases.
test "strong pseudoprimes are refused" {
  expect not is_prime(
    each(
      1_373_653,
      25_326_001,
      3_215_031_751,
      2_152_302_898_747,
      3_474_749_660_383,
      341_550_071_728_321,
      3_825_123_056_546_413_051,
    )
  )
}

// Each product passes the Miller-Rabin test for all of its bases but the one that's named.
test "every base is needed" {
  (low, high) = each(
    (163, 487),                // 2, of the three
    (479, 1913),               // 7
    (653, 9781),               // 61
    (980_071, 1_960_141),      // 2, of the seven
    (840_181, 1_680_361),      // 325
    (14_891_917, 29_783_833),  // 9375
    (1_473_421, 2_946_841),    // 28,178
    (1_437_421, 4_312_261),    // 450,775
    (1_145_057, 3_435_169),    // 9,780,504
    (7_332_421, 14_664_841),   // 1,795,265,022
  )

  expect is_prime(low) and is_prime(high) and not is_prime(low * high)
}

test "the largest primes are accepted" {
  expect is_prime((1 << 61) - 1) and is_prime(9_223_372_036_854_775_783)
  expect not is_prime(Int.max_value())
}
