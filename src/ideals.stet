// What a relation needs partners for. Without polynomials there's only a rational side, where an
// ideal is just a prime.

// A variant would be half as large again, and slower to look up.
pub data Ideal { prime: Int, root: Int }

// It isn't a remainder, so the two sides share no ideal.
const no_root = -1

pub fn rational(prime: Int) -> Ideal { Ideal { prime, root: no_root } }

pub spec fn Ideal.is_rational(self) -> Bool { @root == no_root }
