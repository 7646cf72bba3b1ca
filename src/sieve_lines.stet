// Reads and verifies a number field siever's line, such as `26,1:1d:67,3fb`.
part of relations

// These three read a relation's text as the matrix step would.
spec fn pair_in(text: [u8]) -> (Int?, Int?) {
  (a, b) = text.cut(':').0.cut(',')
  (parsed_int(a), parsed_int(b else ""))
}

// The rational side is field 1, and the algebraic side is field 2.
spec fn primes_in(text: [u8], field: Int) -> [Int] {
  list = text.parts(':').get(field) else return []
  if list.is_empty() { [] } else { list.parts(',').map(word => value_of_digits(word, 16)) }
}

spec fn is_odd_in_sieve_text(text: [u8], ideal: Ideal) -> Bool {
  pair_in(text) is (some(a), some(b))
    and if ideal.is_rational() {
      primes_in(text, 1).count_of(ideal.prime) % 2 == 1
    } else {
      ideal.is_of_pair(a, b) and primes_in(text, 2).count_of(ideal.prime) % 2 == 1
    }
}

fn read_sieve_relation(record: [u8], job: Polynomials) -> Relation {
  [pair, rational, algebraic] = record.trim().split(':').list() else fail Flaw.not_sieve_line
  [first, second] = pair.split(',').list() else fail Flaw.not_sieve_line
  a = first.to_int() else fail Flaw.bad_pair
  b = second.to_int() else fail Flaw.bad_pair
  Relation.of_pair(job, a, b, read_list(rational), read_list(algebraic))
}

fn read_list(list: [u8]) -> List<Int> {
  if list.is_empty() { return [] }

  list.split(',').map(word => {
    is_hex = not word.is_empty() and word.all(byte => byte.to_digit(16) is not none)
    if not is_hex { fail Flaw.not_sieve_line }
    word.parse_digits(16) else fail Flaw.not_prime
  })
}

// The lists are as the siever wrote them.
fn Relation.of_pair(
  job: Polynomials,
  a: Int,
  b: Int,
  listed_rational: [Int],
  listed_algebraic: [Int],
) -> Relation {
  if a == Int.min_value() or b <= 0 or a.gcd(b) != 1 { fail Flaw.bad_pair }
  (big_a, big_b) = (big.Integer.from_int(a), big.Integer.from_int(b))
  rational = factoring.complete(evaluate(job.rational, big_a, big_b), listed_rational)
  algebraic = factoring.complete(evaluate(job.algebraic, big_a, big_b), listed_algebraic)

  Relation {
    text: "{a},{b}:{hex_list(rational)}:{hex_list(algebraic)}",
    odd_ideals: with_odd_power(rational).map(prime => ideals.rational(prime))
      + with_odd_power(algebraic).map(prime => ideals.algebraic(prime, a, b)),
  }
}

fn with_odd_power(factors: [Int]) -> List<Int> {
  proved require factors.is_sorted()
  claim has_no_repeats(result)
  claim every prime: Int { result.has(prime) == (factors.count_of(prime) % 2 == 1) }

  var odd = List<Int>()
  for prime in factors {
    if odd.last() == prime { _ = odd.pop() } else { odd.push(prime) }
  }

  odd
}

fn hex_list(factors: [Int]) -> Text { factors.map(prime => prime.hex(1)).join(",") }
