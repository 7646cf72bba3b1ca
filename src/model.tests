// A slow and obvious version of the spec, for small whole numbers. It shares no code with the
// program.

// Returns the primes of a value, each as often as it divides it.
fn factors_of(value: Int) -> List<Int> {
  var factors = List<Int>(), rest = value.abs(), divisor = 2
  while rest > 1 {
    if rest % divisor == 0 {
      factors.push(divisor)
      rest /= divisor
    } else {
      divisor += 1
    }
  }

  factors
}

// Returns a value's line, with its ending.
pub fn line_for(value: Int) -> Text {
  "{value}:{factors_of(value).map(prime => " {prime}").join("")}\n"
}

fn odd_primes_of(value: Int) -> List<Int> {
  factors = factors_of(value)
  odd = factors.filter(prime => factors.count(other => other == prime) % 2 == 1)
  if value < 0 { odd + [-1] } else { odd }
}

pub fn core_of(values: [Int]) -> List<Int> {
  var left = Set.of(values).keys().sorted()
  loop {
    useful = left.filter(value => {
      odd_primes_of(value).all(prime => {
        left.any(other => other != value and odd_primes_of(other).has(prime))
      })
    })

    if useful.size == left.size { return useful }
    left = useful
  }
}

pub fn count_primes(values: [Int]) -> Int {
  Set.of(values.flat_map(value => odd_primes_of(value))).size
}
