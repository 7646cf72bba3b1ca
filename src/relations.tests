fn accepted(line: Str) -> Relation {
  :accepted(relation) = read_line(line) else panic("{line} wasn't accepted")
  relation
}

fn rational(numbers: [Int]) -> List<Ideal> { numbers.map(prime => ideals.rational(prime)) }

test "only odd powers are kept, and the sign is one more prime" {
  expect accepted("360: 2 2 2 3 3 5")
    == Relation { text: "360: 2^3 3^2 5", odd_ideals: rational([2, 5]) }
  expect accepted("-12: 2^2 3").odd_ideals == rational([3, sign])
  expect accepted("36: 2^2 3^2").odd_ideals == [] and accepted("1:").odd_ideals == []
}

test "every way of writing a relation gives the same one" {
  line = each("12: 3 2 2", "+012:2 03 2^1", " 12 :\t2^2  3 \r", "12: 2 3 2 # x=5")
  expect accepted(line) == accepted("12: 2^2 3")
}

test "a value can be far larger than a machine word" {
  expect accepted("1606938044258990275541962092341162602522202993782792835301376: 2^200").odd_ideals
    == []
  expect accepted(
    "340282366920938463463374607431768211455: 3 5 17 257 641 65537 274177 6700417"
      + " 67280421310721"
  ).odd_ideals.size == 9
}

test "blank lines and comments are passed over" {
  expect read_line(each("", " \r", "# 6: 2 3")) == :blank
}

test "each flaw is named" {
  for line in ["6", ": 2", "x: 2", "6: 2,3", "-6: -1 2 3", "2: 2^", "1: 2^0", "2: ^1", "2: 2^1^1"] {
    expect read_line(line) == :rejected(:malformed)
  }

  for line in ["6: 6", "6: 1 2 3", "0: 0", "18446744073709551557: 18446744073709551557"] {
    expect read_line(line) == :rejected(:not_prime)
  }

  for line in [
    "7: 2 3",
    "12: 2 3",
    "0:",
    "-0: 2",
    "6:",
    "6: 2^16000 3",
    "6: 2^9223372036854775807",
  ] {
    expect read_line(line) == :rejected(:wrong_product)
  }

  expect read_line([0xff, ':']) == :rejected(:malformed)
}

test "a line can be as long as the limit, and no longer" {
  expect read_line("6: 2 3".pad_end(4096)) is :accepted(_)
  expect read_line("6: 2 3".pad_end(4097)) == :rejected(:too_long)
}

test "the highest power that fits in a line is accepted" {
  line = "{big.Integer.from_int(2).pow(13_576)}: 2^13576"
  expect line.size == 4096 and accepted(line) == Relation { text: line, odd_ideals: [] }
}

test "a number's factors are accepted, and nothing cut short of them is" (number: u16) {
  value = Int(number) + 2
  var line = "{value}:", rest = value, odd = Set<Int>(), divisor = 2
  while rest > 1 {
    if rest % divisor == 0 {
      rest /= divisor
      line.add(" {divisor}")
      if not odd.swap_remove(divisor) { odd.add(divisor) }
    } else {
      divisor += 1
    }
  }

  relation = accepted(line)
  expect relation.odd_ideals == rational(odd.keys().sorted())
    and accepted(relation.text) == relation
  for size in 1..line.size { expect read_line(line[..size]) is :rejected(_) }
}

test "a damaged line is refused, or is still the same relation" (position: u8, byte: u8) {
  var line = copy "-1048583000: 2^3 5 5 5 1048583".bytes
  line[1 + Int(position) % (line.size - 1)] = byte
  if read_line(line) is :accepted(relation) {
    expect relation.text == "-1048583000: 2^3 5^3 1048583"
  }
}
