import ./jobs

fn integers(values: [Int]) -> List<big.Integer> { values.map(value => big.Integer.from_int(value)) }

test "the keys can come in any order, among other lines and notes" {
  contents = each(
    jobs.small,
    "Y1:2\r\n  c3 :\t+06 # c3: 1\r\nc2: -1\nc1: 7\n\nc0: -5\nc8: -0\nY0: -81\nn: 397219",
    jobs.small + "# c0: 1\nc9: 1\nC3: x\nc03: 1\nY2: 1\nskew: 2\nc1\nN: 7\n: 1\n",
  )

  expect parse(concat([[0xff, '\n', '#', 0xff, '\n'], contents]))
    == Polynomials { rational: integers([-81, 2]), algebraic: integers([-5, 7, -1, 6]) }
}

test "a missing key is 0, and the degree can be from 2 to 8" {
  degree = each(2..=8)
  expect parse("n: 3\nY1: 1\nc0: -3\nc{degree}: 5") == Polynomials {
    rational: integers([0, 1]),
    algebraic: integers([-3] + List.filled(degree - 1, 0) + [5]),
  }
}

test "the numbers can be far larger than a machine word" {
  expect parse(jobs.large).algebraic.size == 6
  expect parse(jobs.large.replace("c4: 331", "c4: 332")) fails :no_common_root
}

test "a value can have 1,000 digits, and no more" {
  digits = "9".repeat(1000)
  expect "{parse("n: {digits}\nY1: 1\nc2: 1\nc0: -{digits}").algebraic[0]}" == "-{digits}"
  expect parse("n: 9\nY1: 1\nc2: 1\nc0: -9{digits}") fails :bad_value("c0")
}

test "a key can't be repeated, even with the same value" {
  key = each("n", "Y0", "Y1", "c0", "c4", "c8")
  expect parse("{key}: 0\n{key}: 0\n") fails Refusal.repeated(key)
}

test "a value has to be a whole decimal number" {
  value = each("", "# 1", "-", "1.0", "1e3", "0x10", "1 2", "1,000", "1_0", "--1", "1:", "x")
  expect parse("{jobs.small}c4: {value}\n") fails :bad_value("c4")
}

test "polynomials that can't be a job's are refused" {
  for n in ["", "n: 1", "n: 0", "n: -397219"] {
    expect parse(jobs.small.replace("n: 397219", n)) fails :small_n
  }

  for terms in ["", "c0: 2", "c0: 2\nc1: 1\nc2: 0"] {
    expect parse("n: 2\nY1: 1\n{terms}") fails :low_degree
  }

  expect parse("n: 2\nY0: 2\nc2: 1") fails :zero_y1
  expect parse(jobs.small.replace("c1: 7", "c1: 8")) fails :no_common_root
  expect parse(jobs.small.replace("Y0: -81", "Y0: 81")) fails :no_common_root

  // The value at 3 is 0, and then -2.
  expect parse("n: 2\nY1: 1\nY0: -3\nc2: 1\nc0: -9") fails :no_common_root
  expect parse("n: 2\nY1: 1\nY0: -3\nc2: 1\nc0: -11").algebraic.size == 3
}

test "a pair has the values that the formulas give" (x: i16, y: i16) {
  job = parse(jobs.small)
  (a, b) = (Int(x), Int(y))
  pair = integers([a, b])
  expect evaluate(job.rational, pair[0], pair[1]).to_int() == 2 * a - 81 * b
  expect evaluate(job.algebraic, pair[0], pair[1]).to_int()
    == 6 * a * a * a - a * a * b + 7 * a * b * b - 5 * b * b * b
}
