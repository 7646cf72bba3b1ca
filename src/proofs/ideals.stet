// Why multiplying by b's inverse gives the one root that there is.
part of ideals

proof fn only_one_root(ideal: Ideal, a: Int, b: Int, over_b: Int) {
  require ideal.prime >= 2, b % ideal.prime != 0, over_b >= 0, (over_b * b - 1) % ideal.prime == 0
  claim ideal.is_of_pair(a, b) == (ideal.root == a.floor_mod(ideal.prime) * over_b % ideal.prime)
}
