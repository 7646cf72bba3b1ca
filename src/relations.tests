import ./jobs

fn accepted(line: Str, job: Polynomials? = none) -> Relation {
  :accepted(relation) = read_line(line, job) else panic("{line} wasn't accepted")
  relation
}

fn rational(numbers: [Int]) -> List<Ideal> { numbers.map(prime => ideals.rational(prime)) }

test "only odd powers are kept, and the sign is one more prime" {
  expect accepted("360: 2 2 2 3 3 5")
    == Relation { text: "360: 2^3 3^2 5", odd_ideals: rational([2, 5]) }
  expect accepted("-12: 2^2 3").odd_ideals == rational([3, sign])
  expect accepted("36: 2^2 3^2").odd_ideals == [] and accepted("1:").odd_ideals == []
}

test "every way of writing a relation gives the same one" {
  line = each("12: 3 2 2", "+012:2 03 2^1", " 12 :\t2^2  3 \r", "12: 2 3 2 # x=5")
  expect accepted(line) == accepted("12: 2^2 3")
}

test "a value can be far larger than a machine word" {
  expect accepted("1606938044258990275541962092341162602522202993782792835301376: 2^200").odd_ideals
    == []
  expect accepted(
    "340282366920938463463374607431768211455: 3 5 17 257 641 65537 274177 6700417"
      + " 67280421310721"
  ).odd_ideals.size == 9
}

test "blank lines and comments are passed over" {
  expect read_line(each("", " \r", "# 6: 2 3")) == :blank
}

test "each flaw is named" {
  for line in ["6", ": 2", "x: 2", "6: 2,3", "-6: -1 2 3", "2: 2^", "1: 2^0", "2: ^1", "2: 2^1^1"] {
    expect read_line(line) == :rejected(:malformed)
  }

  for line in ["6: 6", "6: 1 2 3", "0: 0", "18446744073709551557: 18446744073709551557"] {
    expect read_line(line) == :rejected(:not_prime)
  }

  for line in [
    "7: 2 3",
    "12: 2 3",
    "0:",
    "-0: 2",
    "6:",
    "6: 2^16000 3",
    "6: 2^9223372036854775807",
  ] {
    expect read_line(line) == :rejected(:wrong_product)
  }

  expect read_line([0xff, ':']) == :rejected(:malformed)
}

test "a line can be as long as the limit, and no longer" {
  expect read_line("6: 2 3".pad_end(4096)) is :accepted(_)
  expect read_line("6: 2 3".pad_end(4097)) == :rejected(:too_long)
}

test "the highest power that fits in a line is accepted" {
  line = "{big.Integer.from_int(2).pow(13_576)}: 2^13576"
  expect line.size == 4096 and accepted(line) == Relation { text: line, odd_ideals: [] }
}

test "a number's factors are accepted, and nothing cut short of them is" (number: u16) {
  value = Int(number) + 2
  var line = "{value}:", rest = value, odd = Set<Int>(), divisor = 2
  while rest > 1 {
    if rest % divisor == 0 {
      rest /= divisor
      line.add(" {divisor}")
      if not odd.swap_remove(divisor) { odd.add(divisor) }
    } else {
      divisor += 1
    }
  }

  relation = accepted(line)
  expect relation.odd_ideals == rational(odd.keys().sorted())
    and accepted(relation.text) == relation
  for size in 1..line.size { expect read_line(line[..size]) is :rejected(_) }
}

test "a damaged line is refused, or is still the same relation" (position: u8, byte: u8) {
  var line = copy "-1048583000: 2^3 5 5 5 1048583".bytes
  line[1 + Int(position) % (line.size - 1)] = byte
  if read_line(line) is :accepted(relation) {
    expect relation.text == "-1048583000: 2^3 5^3 1048583"
  }
}

fn small_job() -> Polynomials {
  polynomials.parse(jobs.small) catch _ { panic("it's sound") }
}

test "a siever's line is completed, and has an ideal for each odd power" {
  expect accepted("-124,1::93343", small_job()) == Relation {
    text: "-124,1:7,2f:13,93343",
    odd_ideals: rational([7, 47])
      + [Ideal { prime: 19, root: 9 }, Ideal { prime: 602_947, root: 602_823 }],
  }

  // Both values are negative, which doesn't count.
  expect accepted("-13,2::", small_job())
    == Relation { text: "-13,2:2,2,2f:2,2,3b,3b", odd_ideals: rational([47]) }
  expect accepted("41,1::649df", small_job()).text == "41,1::649df"
}

test "every way of writing a pair gives the same relation" {
  zeros = "0".repeat(40)
  line = each(
    "26,1::3FB",
    "+26,+01:1D,1d:3fb,67,3fB",
    " \t26,1:1d:67,3fb \r",
    "26,1:1d:3fb# 27,1::",
    "{zeros}26,{zeros}1:{zeros}1d:{zeros}3fb",
  )

  expect accepted(line, small_job()) == accepted("26,1:1d:67,3fb", small_job())
  expect accepted("-0,1::", small_job()) == accepted("0,1:3:5", small_job())
}

test "each flaw of a siever's line is named" {
  job = small_job()
  for line in [
    "4: 2 2",
    "26,1:1d",
    "26,1:1d:3fb:",
    "26:1d:3fb",
    "26,1,1:1d:3fb",
    "26,1: 1d:3fb",
    "26,1:1d:67, 3fb",
    "26,1:1d:67,,3fb",
    "26,1:1d,:3fb",
    "26,1:,:3fb",
    "26,1:1d:0x3fb",
    "26,1:+1d:3fb",
    "26,1:-1d:3fb",
    "26,1:1d^1:3fb",
  ] {
    expect read_line(line, job) == :rejected(:not_sieve_line)
  }

  for pair in ["52,2", "0,2", "0,0", "1,0", "-26,-1", "1a,1", "26, 1", "26 ,1", ",1", "26,"] {
    expect read_line("{pair}:1d:3fb", job) == :rejected(:bad_pair)
  }

  for list in ["199fd", "1,3fb", "0,3fb", "3fb,800000000000001d"] {
    expect read_line("26,1:1d:{list}", job) == :rejected(:not_prime)
  }

  expect read_line("81,2::", job) == :rejected(:zero_value)
  expect read_line("26,1:67,3fb:1d", job) == :rejected(:not_a_divisor)
  expect read_line("26,1:1d:67,3fb,b", job) == :rejected(:not_a_divisor)
  expect read_line("26,1:1d:67", job) == :rejected(:unlisted_prime)
  expect read_line("26,1::3fb".pad_end(4097), job) == :rejected(:too_long)
  expect read_line(" # 26,1::3fb", job) == :blank
}

test "a pair and its primes can be as large as 2^63 allows" {
  // Its values are a and a² + 2b².
  job = polynomials.parse("n: 2\nY1: 1\nc2: 1\nc0: 2")
  line = "-9223372036854775783,9223372036854775804:7fffffffffffffe7:"
    + "3,11,16d3,115a9ddaf11789,26ee59d32cc86c1"
  expect accepted(line, job).text == line
  for pair in ["9223372036854775808,1", "-9223372036854775808,1", "1,9223372036854775808"] {
    expect read_line("{pair}::", job) == :rejected(:bad_pair)
  }
}

test "an algebraic value of 0 is refused" {
  job = polynomials.parse("n: 3\nY1: 1\nY0: -2\nc2: 1\nc0: -1")
  expect read_line("1,1::", job) == :rejected(:zero_value)
}

test "a siever's line that's damaged or cut short is refused, or is still the same relation" {
  job = polynomials.parse(jobs.large)
  whole = "3003,445:601c8155,6f7def7,9d9:37c1a989,55faecff133,c0b480d5"
  for size in 1..whole.size { expect read_line(whole[..size], job) is :rejected(_) }
  for position in 0..whole.size {
    for byte in 0..256 {
      var line = copy whole.bytes
      line[position] = u8(byte)
      if read_line(line, job) is :accepted(relation) { expect relation == accepted(whole, job) }
    }
  }
}
