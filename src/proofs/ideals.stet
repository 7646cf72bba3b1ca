// Why multiplying by b's inverse gives the one root that there is.
part of ideals

proof fn only_one_root(ideal: Ideal, a: Int, b: Int, over_b: Int) {
  require ideal.prime >= 2, b % ideal.prime != 0, over_b >= 0, (over_b * b - 1) % ideal.prime == 0
  claim ideal.is_of_pair(a, b) == (ideal.root == a.floor_mod(ideal.prime) * over_b % ideal.prime)

  prime = ideal.prime
  reduced = a.floor_mod(prime)
  root = reduced * over_b % prime
  wraps = reduced * over_b / prime
  multiples_combine(prime, over_b * b - 1, reduced, prime, -wraps * b - a.floor_div(prime))
  prove (root * b - a) % prime == 0
  if ideal.is_of_pair(a, b) {
    multiples_combine(prime, ideal.root * b - a, 1, root * b - a, -1)
    multiples_combine(prime, (ideal.root - root) * b, over_b, over_b * b - 1, root - ideal.root)
    prove (ideal.root - root) % prime == 0
  }
}
