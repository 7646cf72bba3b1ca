// Reads and verifies a plain line, such as `-360: 2^3 3 3 5`.
part of relations

// Minus one counts as a prime, since a square has to be positive.
pub const sign = -1

data Factor { prime: Int, power: Int } where prime >= 0 and power >= 1

spec fn are_ascending(factors: [Factor]) -> Bool {
  every i in 0..factors.size {
    every j in 0..i { factors[j].prime < factors[i].prime }
  }
}

spec fn product_of(factors: [Factor]) -> Int {
  last = factors.last() else return 1
  product_of(factors[..factors.size - 1]) * last.prime.power(last.power)
}

// How often `prime` is written, as 3 is three times in `3 2 3^2`.
spec fn power_of(factors: [Factor], prime: Int) -> Int {
  factors.sum(factor => if factor.prime == prime { factor.power } else { 0 })
}

spec fn are_primes(factors: [Factor]) -> Bool {
  every factor in factors { primes.is_prime(factor.prime) }
}

spec fn is_odd_in(value: big.Integer, factors: [Factor], ideal: Ideal) -> Bool {
  ideal.is_rational()
    and if ideal.prime == sign {
      value.value() < 0
    } else {
      power_of(factors, ideal.prime) % 2 == 1
    }
}

spec fn spelled(value: big.Integer, factors: [Factor]) -> [u8] {
  last = factors.last() else return signed_decimal(value.value()) + [':']
  spelled(value, factors[..factors.size - 1]) + [' '] + word_for(last)
}

spec fn word_for(factor: Factor) -> [u8] {
  if factor.power == 1 {
    decimal(factor.prime)
  } else {
    decimal(factor.prime) + ['^'] + decimal(factor.power)
  }
}

// These three read a relation's text, such as `-360: 2^3 3^2 5`, as a person would.
spec fn value_in(text: [u8]) -> Int? { parsed_int(text.cut(':').0) }

spec fn power_in(text: [u8], prime: Int) -> Int {
  text.parts(' ')[1..].sum(word => {
    (base, exponent) = word.cut('^')
    power = if exponent is some(digits) { value_of_digits(digits, 10) } else { 1 }
    if value_of_digits(base, 10) == prime { power } else { 0 }
  })
}

spec fn is_odd_in_plain_text(text: [u8], ideal: Ideal) -> Bool {
  ideal.is_rational()
    and if ideal.prime == sign {
      value_in(text) is some(value) and value < 0
    } else {
      power_in(text, ideal.prime) % 2 == 1
    }
}

fn read_plain_relation(record: [u8]) -> Relation {
  text = record.utf8() else fail Flaw.malformed
  (head, some(tail)) = text.cut(':') else fail Flaw.malformed
  value = big.Integer.parse_decimal(head.trim()) else fail Flaw.malformed
  Relation.new(value, tail.words().map(word => read_factor(word)))
}

// `written` has the line's factors as they came, in any order and with repeats.
fn Relation.new(value: big.Integer, take written: List<Factor>) -> Relation {
  claim succeeds == (are_primes(old written) and product_of(old written) == value.value().abs())
  claim if succeeds { value_in(result.text) == value.value() }
  claim if succeeds {
    every prime: Int { power_in(result.text, prime) == power_of(old written, prime) }
  }

  claim if succeeds {
    every ideal: Ideal {
      result.odd_ideals.has(ideal) == is_odd_in(value, old written, ideal)
    }
  }

  factors = merged(written)
  proof same_powers_have_same_primes(factors, old written)
  verify(value, factors)
  proof spelling_reads_back(value, factors)
  proof spelling_has_no_comma(value, factors)
  Relation { text: spelling(value, factors), odd_ideals: odd_ideals(value, factors) }
}

// So a relation that's repeated with its factors in another order, or grouped otherwise, is a copy.
pub proof fn grouping_is_ignored(value: big.Integer, a: List<Factor>, b: List<Factor>) {
  require every prime: Int { power_of(a, prime) == power_of(b, prime) }
  claim if Relation.new(value, a) returns one and Relation.new(value, b) returns other {
    one.text == other.text
  }

  if merged(a) returns x and merged(b) returns y { same_powers_are_one_list(x, y) }
}

fn read_factor(word: Str) -> Factor {
  (base, exponent) = word.cut('^')
  if base.is_empty() or not base.bytes.all(byte => byte.is_digit()) { fail Flaw.malformed }
  prime = base.parse_digits(10) else fail Flaw.not_prime
  digits = exponent else return Factor { prime, power: 1 }
  power = digits.parse_digits(10) else fail Flaw.malformed
  if power == 0 { fail Flaw.malformed }

  // Even 2 to this power has more digits than a line can hold.
  if power > 4 * max_line_bytes { fail Flaw.wrong_product }
  Factor { prime, power }
}

// Returns the factors in order, with each prime once.
fn merged(take factors: List<Factor>) -> List<Factor> {
  claim are_ascending(result) and product_of(result) == product_of(old factors)
  claim every prime: Int { power_of(result, prime) == power_of(old factors, prime) }

  factors.sort_by(factor => factor.prime)
  proof order_does_not_matter(factors, old factors)
  var distinct = List<Factor>()
  for at, factor in factors {
    invariant every done in distinct { at > 0 and done.prime <= factors[at - 1].prime }
    invariant product_of(distinct) == product_of(factors[..at])
    invariant every prime: Int { power_of(distinct, prime) == power_of(factors[..at], prime) }

    if edit distinct.last() is some(last) and last.prime == factor.prime {
      proof power_of_sum(last.prime, last.power, factor.power)
      last.power += factor.power
    } else {
      distinct.push(factor)
    }
  }

  distinct
}

fn verify(value: big.Integer, factors: [Factor]) {
  claim succeeds == (are_primes(factors) and product_of(factors) == value.value().abs())

  if not factors.all(factor => primes.is_prime(factor.prime)) { fail Flaw.not_prime }

  var product = big.Integer.from_int(if value.negative { -1 } else { 1 })
  for at, factor in factors {
    invariant product.value().abs() == product_of(factors[..at])
    invariant product.value() != 0 and product.negative == value.negative

    for done in 0..factor.power {
      invariant product.value().abs() == product_of(factors[..at]) * factor.prime.power(done)
      invariant product.value() != 0 and product.negative == value.negative

      product = product.mul_int(factor.prime)

      // Giving up early keeps a huge power cheap.
      if product.magnitude.limbs.size > value.magnitude.limbs.size {
        proof more_limbs_are_larger(product.magnitude, value.magnitude)
        proof product_only_grows(factors, at, done + 1)
        fail Flaw.wrong_product
      }
    }
  }

  proof product.equals_by_value(value)
  if product != value { fail Flaw.wrong_product }
}

fn spelling(value: big.Integer, factors: [Factor]) -> Text {
  claim result == spelled(value, factors)

  var text = "{value.decimal()}:"
  for factor in factors {
    text.add(" {factor.prime}")
    if factor.power > 1 { text.add("^{factor.power}") }
  }

  text
}

fn odd_ideals(value: big.Integer, factors: [Factor]) -> List<Ideal> {
  proved require are_ascending(factors)
  claim has_no_repeats(result)
  claim every ideal: Ideal { result.has(ideal) == is_odd_in(value, factors, ideal) }

  var odd = List<Ideal>()
  for factor in factors {
    if factor.power % 2 == 1 { odd.push(ideals.rational(factor.prime)) }
  }

  proof top_limb_counts(value.magnitude.limbs)
  if value.negative { odd.push(ideals.rational(sign)) }
  odd
}
