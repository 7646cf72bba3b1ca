// Why a remainder can be taken a limb at a time, and why sorting keeps a product.
part of factoring

proof fn one_more_limb(limbs: [u64], prime: Int) {
  require limbs.size > 0, prime > 0
  claim big.limbs_value(limbs) % prime
    == (big.limbs_value(limbs[1..]) % prime * (1 << 64) + limbs[0]) % prime

  high = big.limbs_value(limbs[1..])
  low = high % prime * (1 << 64) + limbs[0]
  prove big.limbs_value(limbs) == high * (1 << 64) + limbs[0]
  division_is_unique(
    big.limbs_value(limbs),
    prime,
    high / prime * (1 << 64) + low / prime,
    low % prime,
  )
}

proof fn one_factor_comes_out(numbers: [Int], at: Int) {
  require 0 <= at < numbers.size
  claim product_of(numbers) == product_of(numbers.without(at)) * numbers[at]
  decreases numbers.size

  if at < numbers.size - 1 { one_factor_comes_out(numbers[..numbers.size - 1], at) }
}

proof fn order_does_not_matter(a: [Int], b: [Int]) {
  require is_permutation(a, b)
  claim product_of(a) == product_of(b)
  decreases a.size

  if a.last() is some(last) and b.find(last) is some(at) {
    one_factor_comes_out(b, at)
    order_does_not_matter(a[..a.size - 1], b.without(at))
  }
}

const is_table_right: Bool = small_primes.all(n => 2 <= n <= 1000 and primes.is_prime(n))

proof fn is_small_prime(prime: Int) {
  require small_primes.has(prime)
  claim 2 <= prime <= 1000 and primes.is_prime(prime)

  prove is_table_right
}
