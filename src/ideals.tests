const largest_prime = 9_223_372_036_854_775_783

test "pairs share an ideal just when they have the same ratio, modulo its prime" {
  prime = each(2, 3, 7)
  var pairs = List<(Int, Int)>()
  for a in -15..=15 {
    for b in 1..=15 {
      if a.gcd(b) == 1 { pairs.push((a, b)) }
    }
  }

  for (a, b) in pairs {
    expect algebraic(prime, a, b) != rational(prime)
    for (c, d) in pairs {
      expect (algebraic(prime, a, b) == algebraic(prime, c, d)) == ((a * d - b * c) % prime == 0)
    }
  }
}

test "the root is a/b, however large the numbers are" (a: Int, n: Int) {
  prime = each(2, 1019, 4_294_967_311, largest_prime)
  b = each(1, Int.max_value(), largest_prime - 1, largest_prime, 1 + n.floor_mod(Int.max_value()))
  root = algebraic(prime, a, b).root
  if b % prime == 0 {
    expect root == infinity
  } else {
    expect 0 <= root < prime and (i128(root) * b - a) % prime == 0
  }
}
