// Reads and verifies a number field siever's line, such as `26,1:1d:67,3fb`.
part of relations

// These three read a relation's text as the matrix step would.
spec fn pair_in(text: [u8]) -> (Int?, Int?) {
  (a, b) = text.cut(':').0.cut(',')
  (parsed_int(a), parsed_int(b else ""))
}

// The rational side is field 1, and the algebraic side is field 2.
spec fn primes_in(text: [u8], field: Int) -> [Int] {
  list = text.parts(':').get(field) else return []
  if list.is_empty() { [] } else { list.parts(',').map(word => value_of_digits(word, 16)) }
}

spec fn is_odd_in_sieve_text(text: [u8], ideal: Ideal) -> Bool {
  pair_in(text) is (some(a), some(b))
    and is_odd_in_pair(a, b, primes_in(text, 1), primes_in(text, 2), ideal)
}

spec fn is_odd_in_pair(a: Int, b: Int, rational: [Int], algebraic: [Int], ideal: Ideal) -> Bool {
  if ideal.is_rational() { return rational.count_of(ideal.prime) % 2 == 1 }
  ideal.is_of_pair(a, b) and algebraic.count_of(ideal.prime) % 2 == 1
}

// Says that the text has a pair, and all the primes of both of that pair's values in this job.
pub spec fn is_true_of(job: Polynomials, text: [u8]) -> Bool {
  opaque

  pair_in(text) is (some(a), some(b))
    and b > 0
    and (every d in 2..=b { a % d != 0 or b % d != 0 })
    and is_factoring(primes_in(text, 1), value_at(job.rational, a, b))
    and is_factoring(primes_in(text, 2), value_at(job.algebraic, a, b))
    and text == spelled_pair(a, b, primes_in(text, 1), primes_in(text, 2))
}

spec fn spelled_pair(a: Int, b: Int, rational: [Int], algebraic: [Int]) -> [u8] {
  signed_decimal(a)
    + [',']
    + signed_decimal(b)
    + [':']
    + spelled_list(rational)
    + [':']
    + spelled_list(algebraic)
}

spec fn spelled_list(numbers: [Int]) -> [u8] {
  claim not result.has(':') and result.is_empty() == numbers.is_empty()

  last = numbers.last() else return []
  if numbers.size == 1 { return hexadecimal(last) }
  spelled_list(numbers[..numbers.size - 1]) + [','] + hexadecimal(last)
}

spec fn hexadecimal(n: Int) -> [u8] {
  claim result.size > 0 and every c in result { c is '0'..='9' | 'a'..='f' }
  claim n < 0 or value_of_digits(result, 16) == n
  claim n <= 0 or result[0] != '0'
  decreases n

  last = "0123456789abcdef".bytes[n.floor_mod(16)]
  if n < 16 { [last] } else { hexadecimal(n / 16) + [last] }
}

fn read_sieve_relation(record: [u8], job: Polynomials) -> Relation {
  [pair, rational, algebraic] = record.trim().split(':').list() else fail Flaw.not_sieve_line
  [first, second] = pair.split(',').list() else fail Flaw.not_sieve_line
  a = first.to_int() else fail Flaw.bad_pair
  b = second.to_int() else fail Flaw.bad_pair
  Relation.of_pair(job, a, b, read_list(rational), read_list(algebraic))
}

fn read_list(list: [u8]) -> List<Int> {
  if list.is_empty() { return [] }

  list.split(',').map(word => {
    is_hex = not word.is_empty() and word.all(byte => byte.to_digit(16) is not none)
    if not is_hex { fail Flaw.not_sieve_line }
    word.parse_digits(16) else fail Flaw.not_prime
  })
}

// The lists are as the siever wrote them.
fn Relation.of_pair(
  job: Polynomials,
  a: Int,
  b: Int,
  listed_rational: [Int],
  listed_algebraic: [Int],
) -> Relation {
  claim if succeeds {
    is_true_of(job, result.text) and pair_in(result.text) == (some(a), some(b))
  }

  claim if succeeds {
    is_true_list(listed_rational, primes_in(result.text, 1))
      and is_true_list(listed_algebraic, primes_in(result.text, 2))
  }

  if a == Int.min_value() or b <= 0 or a.gcd(b) != 1 { fail Flaw.bad_pair }
  (big_a, big_b) = (big.Integer.from_int(a), big.Integer.from_int(b))
  rational = factoring.complete(evaluate(job.rational, big_a, big_b), listed_rational)
  algebraic = factoring.complete(evaluate(job.algebraic, big_a, big_b), listed_algebraic)

  proof pair_reads_back(a, b, rational, algebraic)
  Relation {
    text: spelling_of_pair(a, b, rational, algebraic),
    odd_ideals: odd_ideals_of_pair(a, b, rational, algebraic),
  }
}

// The pool tells relations apart by their texts, so a pair counts once however it was listed.
pub proof fn each_pair_has_one_text(job: Polynomials, one: Text, other: Text) {
  require primes.passes_no_composite(), is_true_of(job, one), is_true_of(job, other)
  claim (one == other) == (pair_in(one) == pair_in(other))

  if pair_in(one) == pair_in(other) and pair_in(one) is (some(a), some(b)) {
    factoring.factoring_is_unique(
      value_at(job.rational, a, b),
      primes_in(one, 1),
      primes_in(other, 1),
    )
    factoring.factoring_is_unique(
      value_at(job.algebraic, a, b),
      primes_in(one, 2),
      primes_in(other, 2),
    )
  }
}

fn odd_ideals_of_pair(a: Int, b: Int, rational: [Int], algebraic: [Int]) -> List<Ideal> {
  proved require b > 0 and is_in_order(rational) and is_in_order(algebraic)
  proved require every prime in algebraic { prime >= 2 }
  claim has_no_repeats(result)
  claim every ideal: Ideal {
    result.has(ideal) == is_odd_in_pair(a, b, rational, algebraic, ideal)
  }

  var odd = with_odd_power(rational).map(prime => ideals.rational(prime))
  spec first = odd
  odd_algebraic = with_odd_power(algebraic)
  for at, prime in odd_algebraic {
    invariant every ideal: Ideal {
      odd.has(ideal)
        == (first.has(ideal) or ideal.is_of_pair(a, b) and odd_algebraic[..at].has(ideal.prime))
    }

    odd.push(ideals.algebraic(prime, a, b))
  }

  odd
}

fn with_odd_power(factors: [Int]) -> List<Int> {
  proved require is_in_order(factors)
  claim has_no_repeats(result)
  claim every prime: Int { result.has(prime) == (factors.count_of(prime) % 2 == 1) }

  var odd = List<Int>()
  for at, prime in factors {
    invariant every i in 0..odd.size {
      at > 0 and odd[i] <= factors[at - 1] and every j in 0..i { odd[j] < odd[i] }
    }

    // A prime's repeats are next to each other, so each one toggles it.
    invariant every p: Int { odd.has(p) == (factors[..at].count_of(p) % 2 == 1) }

    if odd.last() == prime { _ = odd.pop() } else { odd.push(prime) }
  }

  odd
}

fn spelling_of_pair(a: Int, b: Int, rational: [Int], algebraic: [Int]) -> Text {
  claim result == spelled_pair(a, b, rational, algebraic)

  var text = "{a},{b}:"
  add_list(edit text, rational)
  text.push(':')
  add_list(edit text, algebraic)
  text
}

fn add_list(edit text: Text, numbers: [Int]) {
  claim text == old text + spelled_list(numbers)

  for at, number in numbers {
    if at > 0 { text.push(',') }
    add_hex(edit text, number)
  }
}

// `Int.hex` makes no claim about its digits, so a proof couldn't read them back.
fn add_hex(edit text: Text, n: Int) {
  require n >= 0
  claim text == old text + hexadecimal(n)

  if n >= 16 { add_hex(edit text, n / 16) }
  digit = u8(n % 16)
  text.push(if digit < 10 { '0' + digit } else { 'a' + digit - 10 })
}
