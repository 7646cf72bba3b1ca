// The reasons why a line of either kind may be rejected.

pub table Flaw   | message: LogLine {
  too_long       | "the line is too long"
  malformed      | "expected VALUE: PRIME PRIME^POWER ..."
  not_prime      | "a factor isn't a prime below 2^63"
  wrong_product  | "the factors don't multiply to the value"
  not_sieve_line | "expected A,B:PRIME,PRIME...:PRIME,PRIME... with the primes in hexadecimal"
  bad_pair       | "a and b have to be decimal, coprime and below 2^63 in size, with b positive"
  zero_value     | "a value of the pair is 0"
  not_a_divisor  | "a listed prime doesn't divide its side's value"
  unlisted_prime | "a prime above 1,000 isn't listed"
}
