// Why Horner's rule gives the sum of the terms.
part of polynomials

spec fn first_terms(coefficients: [big.Integer], count: Int, degree: Int, a: Int, b: Int) -> Int {
  require 0 <= count <= coefficients.size

  range_list(0, count).sum(i => coefficients[i].value() * a.power(i) * b.power(degree - i))
}

proof fn raising_the_degree(coefficients: [big.Integer], count: Int, degree: Int, a: Int, b: Int) {
  require 0 <= count <= coefficients.size, count <= degree
  claim first_terms(coefficients, count, degree, a, b)
    == first_terms(coefficients, count, degree - 1, a, b) * b
  decreases count

  if count > 0 {
    last = count - 1
    raising_the_degree(coefficients, last, degree, a, b)
    prove b.power(degree - last) == b * b.power(degree - 1 - last)
  }
}

proof fn one_more_term(coefficients: [big.Integer], at: Int, a: Int, b: Int) {
  require 0 <= at < coefficients.size
  claim value_at(coefficients[..at + 1], a, b)
    == value_at(coefficients[..at], a, b) * b + coefficients[at].value() * a.power(at)

  raising_the_degree(coefficients, at, at, a, b)
  prove value_at(coefficients[..at], a, b) == first_terms(coefficients, at, at - 1, a, b)
  prove value_at(coefficients[..at + 1], a, b) == first_terms(coefficients, at + 1, at, a, b)
}
