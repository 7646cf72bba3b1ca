// Why merging a line's factors keeps their meaning, and why `verify` may give up early.
part of relations

proof fn one_factor_comes_out(factors: [Factor], at: Int) {
  require 0 <= at < factors.size
  claim product_of(factors)
    == product_of(factors.without(at)) * factors[at].prime.power(factors[at].power)
  decreases factors.size

  if at < factors.size - 1 {
    earlier = factors[..factors.size - 1]
    one_factor_comes_out(earlier, at)
    prove factors.without(at) == earlier.without(at) + [factors[factors.size - 1]]
  }
}

proof fn order_does_not_matter(a: [Factor], b: [Factor]) {
  require is_permutation(a, b)
  claim product_of(a) == product_of(b)
  decreases a.size

  permutation_size(a, b)
  permutation_has_same_items(a, b)
  if a.last() is some(last) and b.find(last) is some(at) {
    one_factor_comes_out(b, at)
    order_does_not_matter(a[..a.size - 1], b.without(at))
  }
}

proof fn each_prime_is_written_once(factors: [Factor]) {
  require are_ascending(factors)
  claim every factor in factors { power_of(factors, factor.prime) == factor.power }
}

proof fn written_primes_have_a_power(factors: [Factor]) {
  claim every prime: Int {
    power_of(factors, prime) >= 0
      and (power_of(factors, prime) != 0) == any factor in factors { factor.prime == prime }
  }
}

proof fn same_powers_have_same_primes(a: [Factor], b: [Factor]) {
  require every prime: Int { power_of(a, prime) == power_of(b, prime) }
  claim are_primes(a) == are_primes(b)

  written_primes_have_a_power(a)
  written_primes_have_a_power(b)
  prove every factor in a { power_of(b, factor.prime) != 0 }
  prove every factor in b { power_of(a, factor.prime) != 0 }
}

proof fn more_limbs_are_larger(a: big.Nat, b: big.Nat) {
  require a.limbs.size > b.limbs.size
  claim a.value() > b.value()

  big.value_upper_bound(b.limbs)
  big.value_of_concat(a.limbs[..b.limbs.size], a.limbs[b.limbs.size..])
  top_limb_counts(a.limbs[b.limbs.size..])
}

proof fn top_limb_counts(limbs: [u64]) {
  claim if limbs.size > 0 and limbs[limbs.size - 1] != 0 { big.limbs_value(limbs) >= 1 }
}

proof fn product_only_grows(factors: [Factor], at: Int, done: Int) {
  require 0 <= at < factors.size, 0 <= done <= factors[at].power
  require every factor in factors { factor.prime >= 1 }
  claim product_of(factors[..at]) * factors[at].prime.power(done) <= product_of(factors)
  decreases factors.size

  earlier = factors[..factors.size - 1]
  product_is_positive(earlier)
  if at < earlier.size {
    product_only_grows(earlier, at, done)
  } else {
    power_grows_with_exponent(factors[at].prime, done, factors[at].power)
  }
}

proof fn product_is_positive(factors: [Factor]) {
  require every factor in factors { factor.prime >= 1 }
  claim product_of(factors) >= 1
}

proof fn decimal_is_digits(n: Int) {
  require n >= 0
  claim every byte in decimal(n) { '0' <= byte <= '9' }
}

proof fn word_reads_back(factor: Factor) {
  claim not word_for(factor).has(' ')
  claim value_of_digits(word_for(factor).cut('^').0, 10) == factor.prime
  claim if word_for(factor).cut('^').1 is some(digits) {
    value_of_digits(digits, 10) == factor.power
  } else {
    factor.power == 1
  }

  decimal_is_digits(factor.prime)
  decimal_is_digits(factor.power)
  decimal_back(factor.prime)
  decimal_back(factor.power)
}

proof fn value_reads_back(value: big.Integer, factors: [Factor]) {
  claim (signed_decimal(value.value()) + [':']).is_prefix_of(spelled(value, factors))
}

proof fn words_of_spelling(value: big.Integer, factors: [Factor]) {
  claim spelled(value, factors).parts(' ')
    == [signed_decimal(value.value()) + [':']] + factors.map(factor => word_for(factor))
  decreases factors.size

  if factors.last() is some(last) {
    earlier = factors[..factors.size - 1]
    words_of_spelling(value, earlier)
    word_reads_back(last)
    parts_join(spelled(value, earlier), ' ', word_for(last))
  } else {
    decimal_is_digits(value.value().abs())
    parts_one(spelled(value, factors), ' ')
  }
}

proof fn spelling_reads_back(value: big.Integer, factors: [Factor]) {
  claim value_in(spelled(value, factors)) == value.value() by {
    value_reads_back(value, factors)
    decimal_is_digits(value.value().abs())
    int_reads_back(value.value(), 0)
    prove spelled(value, factors).cut(':').0 == signed_decimal(value.value())
  }

  claim every prime: Int {
    power_in(spelled(value, factors), prime) == power_of(factors, prime)
  } by {
    words_of_spelling(value, factors)
    prove spelled(value, factors).parts(' ')[1..] == factors.map(factor => word_for(factor))
    prove every factor in factors {
      value_of_digits(word_for(factor).cut('^').0, 10) == factor.prime
        and if word_for(factor).cut('^').1 is some(digits) {
          value_of_digits(digits, 10) == factor.power
        } else {
          factor.power == 1
        }
    } by {
      word_reads_back(factor)
    }
  }
}

proof fn same_powers_are_one_list(a: [Factor], b: [Factor]) {
  require are_ascending(a), are_ascending(b)
  require every prime: Int { power_of(a, prime) == power_of(b, prime) }
  claim a == b
  decreases a.size

  written_primes_have_a_power(a)
  written_primes_have_a_power(b)
  each_prime_is_written_once(a)
  each_prime_is_written_once(b)
  prove every factor in a { power_of(b, factor.prime) != 0 }
  prove every factor in b { power_of(a, factor.prime) != 0 }
  if a.last() is some(last) and b.last() is some(other) {
    prove last.prime <= other.prime
    prove other.prime <= last.prime
    prove last == other
    same_powers_are_one_list(a[..a.size - 1], b[..b.size - 1])
  }
}
