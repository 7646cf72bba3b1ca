// Why merging a line's factors keeps their meaning, why `verify` may give up early, and why a
// relation's text reads back.
part of relations

proof fn one_factor_comes_out(factors: [Factor], at: Int) {
  require 0 <= at < factors.size
  claim product_of(factors)
    == product_of(factors.without(at)) * factors[at].prime.power(factors[at].power)
  decreases factors.size

  if at < factors.size - 1 {
    earlier = factors[..factors.size - 1]
    one_factor_comes_out(earlier, at)
  }
}

proof fn order_does_not_matter(a: [Factor], b: [Factor]) {
  require is_permutation(a, b)
  claim product_of(a) == product_of(b)
  decreases a.size

  if a.last() is some(last) and b.find(last) is some(at) {
    one_factor_comes_out(b, at)
    order_does_not_matter(a[..a.size - 1], b.without(at))
  }
}

proof fn each_prime_is_written_once(factors: [Factor]) {
  require are_ascending(factors)
  claim every factor in factors { power_of(factors, factor.prime) == factor.power }
}

proof fn same_powers_have_same_primes(a: [Factor], b: [Factor]) {
  require every prime: Int { power_of(a, prime) == power_of(b, prime) }
  claim are_primes(a) == are_primes(b)

  prove every factor in a { power_of(b, factor.prime) != 0 }
  prove every factor in b { power_of(a, factor.prime) != 0 }
}

proof fn more_limbs_are_larger(a: big.Nat, b: big.Nat) {
  require a.limbs.size > b.limbs.size
  claim a.value() > b.value()

  big.value_upper_bound(b.limbs)
  big.value_of_concat(a.limbs[..b.limbs.size], a.limbs[b.limbs.size..])
  top_limb_counts(a.limbs[b.limbs.size..])
}

proof fn top_limb_counts(limbs: [u64]) {
  claim if limbs.size > 0 and limbs[limbs.size - 1] != 0 { big.limbs_value(limbs) >= 1 }
}

proof fn product_only_grows(factors: [Factor], at: Int, done: Int) {
  require 0 <= at < factors.size, 0 <= done <= factors[at].power
  require every factor in factors { factor.prime >= 1 }
  claim product_of(factors[..at]) * factors[at].prime.power(done) <= product_of(factors)
  decreases factors.size

  earlier = factors[..factors.size - 1]
  product_is_positive(earlier)
  if at < earlier.size {
    product_only_grows(earlier, at, done)
  } else {
    power_grows_with_exponent(factors[at].prime, done, factors[at].power)
  }
}

proof fn product_is_positive(factors: [Factor]) {
  require every factor in factors { factor.prime >= 1 }
  claim product_of(factors) >= 1
}

proof fn value_reads_back(value: big.Integer, factors: [Factor]) {
  claim (signed_decimal(value.value()) + [':']).is_prefix_of(spelled(value, factors))
}

proof fn words_of_spelling(value: big.Integer, factors: [Factor]) {
  claim spelled(value, factors).parts(' ')
    == [signed_decimal(value.value()) + [':']] + factors.map(factor => word_for(factor))
  decreases factors.size

  if factors.last() is some(last) {
    earlier = factors[..factors.size - 1]
    words_of_spelling(value, earlier)
  }
}

proof fn spelling_reads_back(value: big.Integer, factors: [Factor]) {
  claim value_in(spelled(value, factors)) == value.value() by { value_reads_back(value, factors) }

  claim every prime: Int {
    power_in(spelled(value, factors), prime) == power_of(factors, prime)
  } by {
    words_of_spelling(value, factors)
    prove every factor in factors {
      value_of_digits(word_for(factor).cut('^').0, 10) == factor.prime
        and if word_for(factor).cut('^').1 is some(digits) {
          value_of_digits(digits, 10) == factor.power
        } else {
          factor.power == 1
        }
    }
  }
}

proof fn same_powers_are_one_list(a: [Factor], b: [Factor]) {
  require are_ascending(a), are_ascending(b)
  require every prime: Int { power_of(a, prime) == power_of(b, prime) }
  claim a == b
  decreases a.size

  each_prime_is_written_once(a)
  each_prime_is_written_once(b)
  if a.last() is some(last) and b.last() is some(other) {
    same_powers_are_one_list(a[..a.size - 1], b[..b.size - 1])
  }
}

proof fn spelling_has_no_comma(value: big.Integer, factors: [Factor]) {
  claim not spelled(value, factors).has(',')
}
