// Why a siever's line reads back, once it's been spelled in full.
part of relations

proof fn list_reads_back(numbers: [Int]) {
  require numbers.size > 0, every n in numbers { n >= 0 }
  claim spelled_list(numbers).parts(',').map(word => value_of_digits(word, 16)) == numbers
  decreases numbers.size

  earlier = numbers[..numbers.size - 1]
  if earlier.size > 0 { list_reads_back(earlier) }
}

proof fn pair_reads_back(a: Int, b: Int, rational: [Int], algebraic: [Int]) {
  require (every n in rational { n >= 0 }), every n in algebraic { n >= 0 }

  spec text = spelled_pair(a, b, rational, algebraic)
  claim text.has(',') and pair_in(text) == (some(a), some(b))
  claim primes_in(text, 1) == rational and primes_in(text, 2) == algebraic

  pair = signed_decimal(a) + [','] + signed_decimal(b)
  parts_join(pair, ':', spelled_list(rational))
  parts_join(pair + [':'] + spelled_list(rational), ':', spelled_list(algebraic))
  prove text.parts(':') == [pair, spelled_list(rational), spelled_list(algebraic)]
  prove text.cut(':').0 == pair
  if rational.size > 0 { list_reads_back(rational) }
}
