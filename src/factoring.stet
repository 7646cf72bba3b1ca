// Works out all of a value's primes, from those that a siever listed.
part proofs/factoring

import big
import ./flaws { Flaw }
import ./primes

// A siever may leave out the primes up to this.
const max_unlisted = 1000

const small_primes: List<Int> =
  List.filled_by(max_unlisted + 1, n => n).filter(n => primes.is_prime(n))

pub spec fn product_of(numbers: [Int]) -> Int {
  last = numbers.last() else return 1
  product_of(numbers[..numbers.size - 1]) * last
}

pub spec fn is_in_order(numbers: [Int]) -> Bool {
  every i in 0..numbers.size {
    every j in 0..i { numbers[j] <= numbers[i] }
  }
}

spec fn are_primes(numbers: [Int]) -> Bool {
  every number in numbers { 2 <= number < 1 << 63 and primes.is_prime(number) }
}

// Says that `factors` are the value's primes, ascending, each as often as it divides.
pub spec fn is_factoring(factors: [Int], value: Int) -> Bool {
  is_in_order(factors) and are_primes(factors) and product_of(factors) == value.abs()
}

// Says that each listed number is among the `factors`, and that no large one is left out.
pub spec fn is_true_list(listed: [Int], factors: [Int]) -> Bool {
  (every prime in listed { factors.has(prime) })
    and every prime in factors { prime <= 1000 or listed.has(prime) }
}

pub fn complete(value: big.Integer, listed: [Int]) -> List<Int> {
  claim if succeeds {
    is_factoring(result, value.value()) and is_true_list(listed, result)
  }

  if value.is_zero() { fail Flaw.zero_value }
  var rest = value.magnitude, factors = List<Int>(), distinct = listed.sorted()
  distinct.dedup()
  for at, prime in distinct {
    // Nothing is lost: what has been divided out, times what's left, is the value.
    invariant product_of(factors) * rest.value() == value.value().abs()
    invariant are_primes(factors)
    invariant every p: Int { factors.has(p) == distinct[..at].has(p) }

    if not primes.is_prime(prime) { fail Flaw.not_prime }
    if not divides(prime, rest) { fail Flaw.not_a_divisor }
    divide_out(prime, edit rest, edit factors)
  }

  for prime in small_primes {
    invariant product_of(factors) * rest.value() == value.value().abs()
    invariant are_primes(factors) and is_true_list(listed, factors)

    if is_one(rest) { break }
    proof is_small_prime(prime)
    divide_out(prime, edit rest, edit factors)
  }

  if not is_one(rest) { fail Flaw.unlisted_prime }
  spec unsorted = factors
  factors.sort()
  proof order_does_not_matter(factors, unsorted)
  factors
}

// Moves the prime from `rest` to `factors`, as often as it divides.
fn divide_out(prime: Int, edit rest: big.Nat, edit factors: List<Int>) {
  require prime >= 2
  claim product_of(factors) * rest.value() == product_of(old factors) * (old rest).value()
  claim every p: Int {
    factors.has(p) == ((old factors).has(p) or p == prime and (old rest).value() % prime == 0)
  }

  while divides(prime, rest) {
    invariant product_of(factors) * rest.value() == product_of(old factors) * (old rest).value()
    invariant factors == old factors and rest == old rest
      or factors.has(prime) and (old rest).value() % prime == 0

    division = rest.div_rem(big.Nat.from_u64(u64(prime))) else panic("a prime isn't 0")
    rest = division.quotient
    factors.push(prime)
  }
}

// Most small primes don't, and this finds that out without allocating a quotient.
fn divides(prime: Int, number: big.Nat) -> Bool {
  require prime >= 2
  claim result == (number.value() % prime == 0)

  var remainder: u64 = 0
  for at, limb in reverse number.limbs {
    invariant remainder == big.limbs_value(number.limbs[at..]) % prime

    remainder = remainder.div_wide(limb, u64(prime)).1
  }

  remainder == 0
}

fn is_one(number: big.Nat) -> Bool { number.to_u64() == 1 }
