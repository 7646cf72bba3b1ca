// What a relation needs partners for. Without polynomials there's only a rational side, where an
// ideal is just a prime.
part proofs/ideals

import ./primes

// A variant would be half as large again, and slower to look up.
pub data Ideal { prime: Int, root: Int }

// Neither is a remainder, so neither can be taken for one.
const no_root = -1
const infinity = -2

pub spec fn Ideal.is_rational(self) -> Bool { @root == no_root }

// Says that the root is a/b modulo the prime, or is infinity if the prime divides b.
pub spec fn Ideal.is_of_pair(self, a: Int, b: Int) -> Bool {
  @prime >= 2
    and if b % @prime == 0 {
      @root == infinity
    } else {
      0 <= @root < @prime and (@root * b - a) % @prime == 0
    }
}

pub fn rational(prime: Int) -> Ideal { Ideal { prime, root: no_root } }

// Returns the ideal for a prime of the algebraic value at a,b.
pub fn algebraic(prime: Int, a: Int, b: Int) -> Ideal {
  require prime >= 2, b > 0
  claim every ideal: Ideal {
    (ideal == result) == (ideal.prime == prime and ideal.is_of_pair(a, b))
  }

  if b % prime == 0 { return Ideal { prime, root: infinity } }
  over_b = inverse(b, prime)
  root = primes.mul_mod(u64(a.floor_mod(prime)), u64(over_b), u64(prime))
  prove every ideal: Ideal {
    if ideal.prime == prime { ideal.is_of_pair(a, b) == (ideal.root == root) }
  } by {
    if ideal.prime == prime { only_one_root(ideal, a, b, over_b) }
  }

  Ideal { prime, root: Int(root) }
}

// Pairs that only have a prime in common aren't partners, and nor are the two sides.
pub proof fn partners_have_one_ratio(ideal: Ideal, a: Int, b: Int, c: Int, d: Int) {
  require ideal.is_of_pair(a, b), ideal.is_of_pair(c, d)
  claim (a * d - b * c) % ideal.prime == 0 and not ideal.is_rational()
}

// Euclid's algorithm.
fn inverse(n: Int, prime: Int) -> Int {
  require prime >= 2, n > 0
  claim 0 <= result < prime and (result * n - 1) % prime == 0

  var remainder = n, multiplier = 1, next_remainder = prime, next_multiplier = 0
  while next_remainder > 0 {
    invariant remainder > 0 and next_remainder >= 0

    // Each remainder is its multiplier times `n`, modulo the prime.
    invariant (multiplier * n - remainder) % prime == 0
    invariant (next_multiplier * n - next_remainder) % prime == 0

    quotient = remainder / next_remainder
    (remainder, next_remainder) = (next_remainder, remainder % next_remainder)
    (multiplier, next_multiplier) = (next_multiplier, multiplier - quotient * next_multiplier)
  }

  if remainder != 1 { panic("a prime is coprime to all but its multiples") }
  multiplier.floor_mod(prime)
}
