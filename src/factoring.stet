// Works out all of a value's primes, from those that a siever listed.
import big
import ./primes
import ./relations { Flaw }

// A siever may leave out the primes up to this.
const max_unlisted = 1000

const small_primes: List<Int> =
  List.filled_by(max_unlisted + 1, n => n).filter(n => primes.is_prime(n))

pub spec fn product_of(numbers: [Int]) -> Int {
  last = numbers.last() else return 1
  product_of(numbers[..numbers.size - 1]) * last
}

// Says that `factors` are the value's primes, ascending, each as often as it divides.
pub spec fn is_factoring(factors: [Int], value: Int) -> Bool {
  factors.is_sorted()
    and (every prime in factors { prime >= 2 and primes.is_prime(prime) })
    and product_of(factors) == value.abs()
}

// Says that each listed number is among the `factors`, and that no large one is left out.
pub spec fn is_true_list(listed: [Int], factors: [Int]) -> Bool {
  (every prime in listed { factors.has(prime) })
    and every prime in factors { prime <= 1000 or listed.has(prime) }
}

pub fn complete(value: big.Integer, listed: [Int]) -> List<Int> {
  claim if succeeds {
    is_factoring(result, value.value()) and is_true_list(listed, result)
  }

  if value.is_zero() { fail Flaw.zero_value }
  var rest = value.magnitude, factors = List<Int>(), distinct = listed.sorted()
  distinct.dedup()
  for prime in distinct {
    if not primes.is_prime(prime) { fail Flaw.not_prime }
    if not divides(prime, rest) { fail Flaw.not_a_divisor }
    divide_out(prime, edit rest, edit factors)
  }

  for prime in small_primes {
    if is_one(rest) { break }
    divide_out(prime, edit rest, edit factors)
  }

  if not is_one(rest) { fail Flaw.unlisted_prime }
  factors.sort()
  factors
}

// Moves the prime from `rest` to `factors`, as often as it divides.
fn divide_out(prime: Int, edit rest: big.Nat, edit factors: List<Int>) {
  while divides(prime, rest) {
    division = rest.div_rem(big.Nat.from_u64(u64(prime))) else panic("a prime isn't 0")
    rest = division.quotient
    factors.push(prime)
  }
}

// Most small primes don't, and this finds that out without allocating a quotient.
fn divides(prime: Int, number: big.Nat) -> Bool {
  var remainder: u64 = 0
  for limb in reverse number.limbs { remainder = remainder.div_wide(limb, u64(prime)).1 }
  remainder == 0
}

fn is_one(number: big.Nat) -> Bool { number.to_u64() == 1 }
