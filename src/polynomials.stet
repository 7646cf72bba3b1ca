// The two polynomials of a job for the number field sieve, from a file of lines such as `c3: 6`.
part proofs/polynomials

import big

const max_digits = 1000
const algebraic_keys: List<Text> = ["c0", "c1", "c2", "c3", "c4", "c5", "c6", "c7", "c8"]
const keys: List<Text> = ["n", "Y0", "Y1"] + algebraic_keys

// Coefficients begin with the constant one, and end with the highest that isn't 0.
pub type Polynomials {
  pub readonly rational: List<big.Integer>,
  pub readonly algebraic: List<big.Integer>,
}

pub type Refusal =
  | repeated(key: Text)
  | bad_value(key: Text)
  | small_n
  | low_degree
  | zero_y1
  | no_common_root

pub fn Refusal.message(self) -> Text {
  match self {
    :repeated(key) => "{key} is repeated"
    :bad_value(key) => "{key} isn't a whole decimal number of up to 1,000 digits"
    :small_n => "n is below 2"
    :low_degree => "the degree is below 2"
    :zero_y1 => "Y1 is 0"
    :no_common_root => "the algebraic value at a = -Y0, b = Y1 isn't a nonzero multiple of n"
  }
}

// The sum of ci·a^i·b^(d−i). For the rational side, that's Y0·b + Y1·a.
pub spec fn value_at(coefficients: [big.Integer], a: Int, b: Int) -> Int {
  degree = coefficients.size - 1
  range_list(0, degree + 1).sum(i => coefficients[i].value() * a.power(i) * b.power(degree - i))
}

pub fn evaluate(coefficients: [big.Integer], a: big.Integer, b: big.Integer) -> big.Integer {
  claim result.value() == value_at(coefficients, a.value(), b.value())

  var value = big.Integer.from_int(0), power_of_a = big.Integer.from_int(1)
  for at, coefficient in coefficients {
    // This is Horner's rule: the terms so far are a polynomial of lower degree.
    invariant value.value() == value_at(coefficients[..at], a.value(), b.value())
    invariant power_of_a.value() == a.value().power(at)

    proof one_more_term(coefficients, at, a.value(), b.value())
    value = value.mul(b).add(coefficient.mul(power_of_a))
    power_of_a = power_of_a.mul(a)
  }

  value
}

pub fn parse(contents: [u8]) -> Polynomials {
  values = read_values(contents)
  Polynomials.new(
    value_of(values, "n"),
    value_of(values, "Y0"),
    value_of(values, "Y1"),
    algebraic_keys.map(key => value_of(values, key)),
  )
}

fn read_values(contents: [u8]) -> Map<Text, big.Integer> {
  var values = Map<Text, big.Integer>()
  for line in contents.utf8_lossy().lines() {
    (record, _note) = line.cut('#')
    (head, some(tail)) = record.cut(':') else continue
    key = head.trim()
    if not keys.has(key) { continue }
    if values.has(key) { fail Refusal.repeated(key) }
    values[key] =
      big.Integer.parse_decimal(tail.trim(), max_digits) else fail Refusal.bad_value(key)
  }

  values
}

fn value_of(values: Map<Text, big.Integer>, key: Str) -> big.Integer {
  values.get(key) else big.Integer.from_int(0)
}

spec fn has_degree(coefficients: [big.Integer], degree: Int) -> Bool {
  0 <= degree < coefficients.size
    and coefficients[degree].value() != 0
    and every i in degree + 1..coefficients.size { coefficients[i].value() == 0 }
}

spec fn is_nonzero_multiple(value: Int, n: Int) -> Bool { n != 0 and value != 0 and value % n == 0 }

fn Polynomials.new(
  n: big.Integer,
  y0: big.Integer,
  y1: big.Integer,
  coefficients: [big.Integer],
) -> Polynomials {
  claim succeeds
    == (n.value() >= 2 and y1.value() != 0 and any degree in 2..coefficients.size {
      has_degree(coefficients, degree)
        and is_nonzero_multiple(
          value_at(coefficients[..=degree], -y0.value(), y1.value()),
          n.value(),
        )
    })

  claim if succeeds {
    result.rational == [y0, y1]
      and result.algebraic.is_prefix_of(coefficients)
      and has_degree(coefficients, result.algebraic.size - 1)
  }

  if n.compare(big.Integer.from_int(2)) < 0 { fail Refusal.small_n }
  degree = coefficients.find_last_where(each => not each.is_zero()) else fail Refusal.low_degree
  if degree < 2 { fail Refusal.low_degree }
  if y1.is_zero() { fail Refusal.zero_y1 }

  algebraic = coefficients[..=degree]
  at_root = evaluate(algebraic, y0.neg(), y1)
  division = at_root.div_rem_floor(n) else panic("n isn't 0")
  if at_root.is_zero() or not division.remainder.is_zero() { fail Refusal.no_common_root }
  Polynomials { rational: [y0, y1], algebraic }
}
