// What a relation needs partners for. Without polynomials there's only a rational side, where an
// ideal is just a prime.
import ./primes

// A variant would be half as large again, and slower to look up.
pub data Ideal { prime: Int, root: Int }

// Neither is a remainder, so neither can be taken for one.
const no_root = -1
const infinity = -2

pub spec fn Ideal.is_rational(self) -> Bool { @root == no_root }

// Says that the root is a/b modulo the prime, or is infinity if the prime divides b.
pub spec fn Ideal.is_of_pair(self, a: Int, b: Int) -> Bool {
  @prime >= 2
    and if b % @prime == 0 {
      @root == infinity
    } else {
      0 <= @root < @prime and (@root * b - a) % @prime == 0
    }
}

pub fn rational(prime: Int) -> Ideal { Ideal { prime, root: no_root } }

// Returns the ideal for a prime of the algebraic value at a,b.
pub fn algebraic(prime: Int, a: Int, b: Int) -> Ideal {
  require prime >= 2, b > 0
  claim every ideal: Ideal {
    (ideal == result) == (ideal.prime == prime and ideal.is_of_pair(a, b))
  }

  if b % prime == 0 { return Ideal { prime, root: infinity } }
  root = primes.mul_mod(u64(a.floor_mod(prime)), u64(inverse(b, prime)), u64(prime))
  Ideal { prime, root: Int(root) }
}

// Euclid's algorithm. Each remainder is its multiplier times `n`, modulo the prime.
fn inverse(n: Int, prime: Int) -> Int {
  require prime >= 2, n > 0
  claim 0 <= result < prime and (result * n - 1) % prime == 0

  var remainder = n, multiplier = 1, next_remainder = prime, next_multiplier = 0
  while next_remainder > 0 {
    quotient = remainder / next_remainder
    (remainder, next_remainder) = (next_remainder, remainder % next_remainder)
    (multiplier, next_multiplier) = (next_multiplier, multiplier - quotient * next_multiplier)
  }

  if remainder != 1 { panic("a prime is coprime to all but its multiples") }
  multiplier.floor_mod(prime)
}
