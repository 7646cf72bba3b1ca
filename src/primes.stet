// An exact test of primality.

// Most of a relation's primes are small, so those are looked up.
const small_limit = 1 << 16
const is_small_prime: List<Bool> = sieve(small_limit)

// No composite number below the limit passes the Miller-Rabin test for all three bases (Jaeschke),
// and none below 2^64 passes it for all seven (Sinclair).
const three_bases_limit = 4_759_123_141
const three_bases: [u64; 3] = [2, 7, 61]
const seven_bases: [u64; 7] = [2, 325, 9375, 28_178, 450_775, 9_780_504, 1_795_265_022]

// This is only tested, so a proof that needs it has to require it.
pub spec fn passes_no_composite() -> Bool {
  every n: Int {
    if is_prime(n) { has_no_proper_divisor(n) }
  }
}

pub spec fn has_no_proper_divisor(n: Int) -> Bool {
  every d in 2..n { n % d != 0 }
}

pub fn is_prime(n: Int) -> Bool {
  if n < small_limit { return n >= 2 and is_small_prime[n] }
  if n % 2 == 0 { return false }
  if n < three_bases_limit {
    return three_bases.all(base => is_strong_probable_prime(u64(n), base))
  }

  seven_bases.all(base => is_strong_probable_prime(u64(n), base))
}

fn sieve(limit: Size) -> List<Bool> {
  var flags = List.filled_by(limit, n => n >= 2)
  for n in 2..=limit.isqrt() {
    if not flags[n] { continue }
    var multiple = n * n
    while multiple < limit {
      flags[multiple] = false
      multiple += n
    }
  }

  flags
}

fn is_strong_probable_prime(n: u64, base: u64) -> Bool {
  require base < n

  twos = (n - 1).trailing_zeros()
  var power = pow_mod(base, (n - 1) >> twos, n)
  if power == 1 { return true }

  for _ in 0..twos {
    if power == n - 1 { return true }
    power = mul_mod(power, power, n)
  }

  false
}

fn pow_mod(base: u64, exponent: u64, modulus: u64) -> u64 {
  var power: u64 = 1, square = base, bits = exponent
  while bits > 0 {
    if (bits & 1) == 1 { power = mul_mod(power, square, modulus) }
    square = mul_mod(square, square, modulus)
    bits >>= 1
  }

  power
}

pub fn mul_mod(a: u64, b: u64, modulus: u64) -> u64 {
  claim result == a * b % modulus

  (_, remainder) = a.mul_high(b).div_wide(a *% b, modulus)
  remainder
}
