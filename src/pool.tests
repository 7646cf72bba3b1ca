import random
import ./model

fn file(number: Int) -> FileId { FileId { device: 1, inode: number } }

fn Pool.add_values(edit self, number: Int, values: [Int]) {
  for value in values {
    :accepted(relation) = relations.read_line(model.line_for(value)) else panic("it's sound")
    @add(file(number), relation)
  }
}

pub fn core_values(edit pool: Pool) -> List<Int> {
  var values = List<Int>()
  pool.each_in_core(text => values.push(text.cut(':').0.to_int() else panic("it has a value")))
  values.sorted()
}

test "a relation isn't its own partner, however often it's repeated or copied" {
  var pool = Pool.new()
  pool.add_values(1, [6, 6])
  pool.add_values(2, [6])
  expect pool.counts() == Counts { relations: 1, core_relations: 0, core_primes: 0 }
}

test "different values with the same odd primes are different relations" {
  var pool = Pool.new()
  pool.add_values(1, [6, 24])
  expect pool.counts() == Counts { relations: 2, core_relations: 2, core_primes: 2 }
}

test "a relation counts until the last file that has it is withdrawn" {
  var pool = Pool.new()
  pool.add_values(1, [6, 10, 15, 6])
  pool.add_values(2, [6, 10, 15])
  pool.add_values(3, [6])
  pool.withdraw(file(1))
  pool.withdraw(file(1))
  expect core_values(edit pool) == [6, 10, 15]

  pool.withdraw(file(2))
  expect pool.counts() == Counts { relations: 1, core_relations: 0, core_primes: 0 }
}

test "it agrees with the model while files grow and are withdrawn" (seed: u64) {
  var rng = random.new(seed), pool = Pool.new(), files = List.filled(3, List<Int>())
  for _ in 0..40 {
    number = rng.below(3)
    if rng.below(8) == 0 {
      pool.withdraw(file(number))
      files[number].clear()
    } else {
      value = (1 + rng.below(35)) * if rng.below(6) == 0 { -1 } else { 1 }
      pool.add_values(number, [value])
      files[number].push(value)
    }

    if rng.below(3) > 0 { continue }
    values = files.flat_map(each => each)
    core = model.core_of(values)
    expect core_values(edit pool) == core
    expect pool.counts() == Counts {
      relations: Set.of(values).size,
      core_relations: core.size,
      core_primes: model.count_primes(core),
    }
  }
}
