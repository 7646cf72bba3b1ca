// Why sorting keeps a product, and why a value has only one factoring.
part of factoring

proof fn one_factor_comes_out(numbers: [Int], at: Int) {
  require 0 <= at < numbers.size
  claim product_of(numbers) == product_of(numbers.without(at)) * numbers[at]
  decreases numbers.size

  if at < numbers.size - 1 { one_factor_comes_out(numbers[..numbers.size - 1], at) }
}

proof fn order_does_not_matter(a: [Int], b: [Int]) {
  require is_permutation(a, b)
  claim product_of(a) == product_of(b)
  decreases a.size

  if a.last() is some(last) and b.find(last) is some(at) {
    one_factor_comes_out(b, at)
    order_does_not_matter(a[..a.size - 1], b.without(at))
  }
}

const is_table_right: Bool = small_primes.all(n => 2 <= n <= 1000 and primes.is_prime(n))

proof fn is_small_prime(prime: Int) {
  require small_primes.has(prime)
  claim 2 <= prime <= 1000 and primes.is_prime(prime)

  prove is_table_right
}

// Euclid's lemma.
proof fn prime_divides_a_factor(prime: Int, x: Int, y: Int) {
  require prime >= 2, primes.has_no_proper_divisor(prime), x >= 0, x * y % prime == 0
  claim x % prime == 0 or y % prime == 0
  decreases x

  if x >= prime {
    prime_divides_a_factor(prime, x % prime, y)
  } else if x >= 2 {
    prime_divides_a_factor(prime, prime % x, y)
  }
}

proof fn no_other_prime_divides(factors: [Int], prime: Int) {
  require prime >= 2, primes.has_no_proper_divisor(prime)
  require every factor in factors { factor >= 2 and primes.has_no_proper_divisor(factor) }
  claim if product_of(factors) % prime == 0 { factors.has(prime) }
  decreases factors.size

  if factors.last() is some(last) {
    earlier = factors[..factors.size - 1]
    no_other_prime_divides(earlier, prime)
    product_is_at_least(earlier)
    if product_of(factors) % prime == 0 { prime_divides_a_factor(prime, product_of(earlier), last) }
  }
}

proof fn product_is_at_least(factors: [Int]) {
  require every factor in factors { factor >= 2 }
  claim product_of(factors) > factors.size
}

pub proof fn factoring_is_unique(value: Int, a: [Int], b: [Int]) {
  require primes.passes_no_composite(), is_factoring(a, value), is_factoring(b, value)
  claim a == b
  decreases a.size

  product_is_at_least(b)
  if a.last() is some(last) and b.last() is some(other) {
    earlier = a[..a.size - 1]
    prove product_of(a) % last == 0 and product_of(b) % other == 0
    no_other_prime_divides(b, last)
    no_other_prime_divides(a, other)
    factoring_is_unique(product_of(earlier), earlier, b[..b.size - 1])
  }
}
