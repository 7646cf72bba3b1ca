import random

fn integer(value: Int) -> big.Integer { big.Integer.from_int(value) }

test "order and repeats don't matter, and the powers come from the value" {
  listed: List<Int> = each([1009], [1009, 1009, 1009, 2], [3, 1009, 2, 3, 3])
  expect complete(integer(each(1, -1) * 12 * 1009 * 1009), listed) == [2, 2, 3, 1009, 1009]
}

test "997 is the last prime that can be left out" {
  expect complete(integer(997 * 997), []) == [997, 997]
  expect complete(integer(1009), []) fails :unlisted_prime
  expect complete(integer(1009 * 1013), [1013]) fails :unlisted_prime
}

test "one has no primes, and zero is refused" {
  expect complete(integer(each(1, -1)), []) == []
  expect complete(integer(0), []) fails :zero_value
  expect complete(integer(0), [2]) fails :zero_value
}

test "whatever is listed has to be a prime of the value" {
  expect complete(integer(12), [each(0, 1, 4, 6, 12)]) fails :not_prime
  expect complete(integer(1009 * 1013), [1009 * 1013]) fails :not_prime
  expect complete(integer(each(1, 12)), [each(5, 1009)]) fails :not_a_divisor
}

test "a list is accepted just when it's true, for values of many words" (seed: u64) {
  choices = [2, 3, 991, 997, 1009, 65_537, 4_294_967_311, 9_223_372_036_854_775_783]
  var rng = random.new(seed), value = integer(1), factors = List<Int>(), listed = List<Int>()
  for prime in choices {
    power = rng.below(4)
    for _ in 0..power { value = value.mul_int(prime) }
    factors.grow_by(power, prime)
    if (power > 0) == (rng.below(8) > 0) { listed.grow_by(1 + rng.below(4), prime) }
  }

  rng.shuffle(edit listed)
  if listed.any(prime => not factors.has(prime)) {
    expect complete(value, listed) fails :not_a_divisor
  } else if factors.any(prime => prime > 1000 and not listed.has(prime)) {
    expect complete(value, listed) fails :unlisted_prime
  } else {
    expect complete(value, listed) == factors
  }
}
