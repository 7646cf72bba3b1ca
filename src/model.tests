// A slow and obvious version of the spec, for small whole numbers. It shares no code with the
// program.

// Returns the primes of a value, each as often as it divides it.
fn factors_of(value: Int) -> List<Int> {
  var factors = List<Int>(), rest = value.abs(), divisor = 2
  while rest > 1 {
    if rest % divisor == 0 {
      factors.push(divisor)
      rest /= divisor
    } else {
      divisor += 1
    }
  }

  factors
}

// Returns a value's line, with its ending.
pub fn line_for(value: Int) -> Text {
  "{value}:{factors_of(value).map(prime => " {prime}").join("")}\n"
}

fn odd_primes_of(value: Int) -> List<Int> {
  factors = factors_of(value)
  odd = factors.filter(prime => factors.count(other => other == prime) % 2 == 1)
  if value < 0 { odd + [-1] } else { odd }
}

pub fn core_of(values: [Int]) -> List<Int> {
  var left = Set.of(values).keys().sorted()
  loop {
    useful = left.filter(value => {
      odd_primes_of(value).all(prime => {
        left.any(other => other != value and odd_primes_of(other).has(prime))
      })
    })

    if useful.size == left.size { return useful }
    left = useful
  }
}

pub fn count_primes(values: [Int]) -> Int {
  Set.of(values.flat_map(value => odd_primes_of(value))).size
}

// The rest is for the small job in jobs.tests.
pub data Pair { a: Int, b: Int }

pub fn Pair.rational_primes(self) -> List<Int> { factors_of(2 * @a - 81 * @b) }

pub fn Pair.algebraic_primes(self) -> List<Int> {
  factors_of(6 * @a.pow(3) - @a.pow(2) * @b + 7 * @a * @b.pow(2) - 5 * @b.pow(3))
}

pub fn Pair.line(self, rational: [Int], algebraic: [Int]) -> Text {
  "{@a},{@b}:{rational.map(p => p.hex(1)).join(",")}:{algebraic.map(p => p.hex(1)).join(",")}"
}

fn Pair.root(self, prime: Int) -> Text {
  for r in 0..prime {
    if (r * @b - @a) % prime == 0 { return "{r}" }
  }

  "infinity"
}

fn Pair.odd_ideals(self) -> List<Text> {
  all = @rational_primes().map(prime => "{prime}")
    + @algebraic_primes().map(prime => "({prime}, {@root(prime)})")
  all.filter(ideal => all.count(other => other == ideal) % 2 == 1)
}

pub fn core_of_pairs(pairs: [Pair]) -> List<Pair> {
  var left = Set.of(pairs).keys().map(pair => (pair, pair.odd_ideals()))
  loop {
    useful = left.filter(((pair, ideals)) => {
      ideals.all(ideal => left.any(((other, theirs)) => other != pair and theirs.has(ideal)))
    })

    if useful.size == left.size { return useful.map(each => each.0) }
    left = useful
  }
}

pub fn count_ideals(pairs: [Pair]) -> Int { Set.of(pairs.flat_map(pair => pair.odd_ideals())).size }
