// Turns a worker's line into a verified relation. A run takes one of two kinds of line, each of
// which has its own part: a number field siever's if it has a job's polynomials, and otherwise a
// plain one.
part plain_lines, sieve_lines, proofs/plain_lines, proofs/sieve_lines

import big
import ./factoring { is_factoring, is_in_order, is_true_list }
import ./flaws { Flaw }
import ./ideals { Ideal }
import ./polynomials { Polynomials, evaluate, value_at }
import ./primes
import ./pruning { has_no_repeats }

// Relations are small. Without a limit, a file of garbage could take any time and memory.
pub const max_line_bytes = 4096

// Only `read_line` makes one, so every Relation has been verified.
pub type Relation {
  pub readonly text: Text,  // the same for every way of writing the relation
  pub readonly odd_ideals: List<Ideal>,
}
  claim has_no_repeats(@odd_ideals)
  claim every ideal: Ideal { @odd_ideals.has(ideal) == has_odd_power(@text, ideal) }

pub type Line = blank | accepted(Relation) | rejected(Flaw)

// The pool keeps only a relation's text, and doesn't know the job, so the text has to show its
// kind. A siever's always has a comma, in its pair, and a plain one never does. Both are proved, by
// `pair_reads_back` and `spelling_has_no_comma`.
pub spec fn has_odd_power(text: [u8], ideal: Ideal) -> Bool {
  opaque

  if text.has(',') { is_odd_in_sieve_text(text, ideal) } else { is_odd_in_plain_text(text, ideal) }
}

// With a job's polynomials, only a siever's line is accepted.
pub fn read_line(line: [u8], job: Polynomials? = none) -> Line {
  claim if job is some(known) and result is :accepted(relation) { is_true_of(known, relation.text) }

  if line.size > max_line_bytes { return :rejected(:too_long) }
  (record, _note) = line.cut('#')
  if record.trim().is_empty() { return :blank }

  Line.accepted(match job {
    none => read_plain_relation(record)
    some(known) => read_sieve_relation(record, known)
  }) catch flaw {
    :rejected(flaw)
  }
}
