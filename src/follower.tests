import random
import system { FakeDisk, FakeLog }
import unix
import ./jobs
import ./model { Pair }
import ./mover { Move, Mover }
import ./polynomials
import ./pool { core_values }
import ./quirks { Quirk }
import ./work_folder { append, work }

with Fs, Disk, FileInfo, FileControl = FakeDisk.new(), Log = FakeLog.new()

fn lines_for(values: [Int]) -> Text { values.map(value => model.line_for(value)).join("") }

// Keeps the inode, as `cp` does.
fn overwrite(name: Str, text: Str) {
  file = work().open_to_write(name)
  file.resize(0)
  file.add(text)
}

fn Follower.relations_after(edit self, audit: Audit) -> Int {
  @catch_up(work(), audit).counts.relations
}

test "folders are entered, and hidden names aren't" {
  work().make_folders("node/.old")
  append("node/a", lines_for([6]))
  append("node/.a.tmp", lines_for([10]))
  append("node/.old/a", lines_for([14]))
  append(".b", lines_for([15]))
  var follower = Follower.new()
  expect follower.relations_after(:no_files) == 1
}

test "every other name is read, however deep it lies" {
  work().make_folders("1/2/3/4/5")
  name = each("1/2/3/4/5/a", "1/STOP", "NONSTOP", "STOP.1", "stop", "a.rels", "1/a.")
  append(name, lines_for([6]))
  var follower = Follower.new()
  expect follower.relations_after(:no_files) == 1

  work().remove(name)
  expect follower.relations_after(:no_files) == 0
}

test "files on two disks are two files, even with one inode number" {
  work().make_folders("disk")
  Fs.mount("work/disk")
  append("a", lines_for([6]))
  append("disk/a", lines_for([10, 15]))
  with FileInfo = Quirk.same_inode {
    var follower = Follower.new()
    status = follower.catch_up(work(), :no_files)
    expect status.files == 2 and status.counts.relations == 3

    work().remove("a")
    expect follower.relations_after(:no_files) == 2
  }
}

test "within one tick of the disk's clock, a new size shows at once, and a rewrite at the next audit" {
  with FileInfo = Quirk.stopped_clock {
    append("a", "6: 2 3\n")
    var follower = Follower.new()
    expect follower.relations_after(:no_files) == 1

    append("a", "10: 2 5\n")
    expect follower.relations_after(each(Audit.all)) == 2

    overwrite("a", "6: 2 3\n10: 2 7\n")
    expect follower.relations_after(:no_files) == 2
    expect follower.relations_after(:changed_files) == 1

    overwrite("a", "")
    expect follower.relations_after(:no_files) == 0
  }
}

test "a settled file isn't read again, except by a full audit" {
  with FileInfo = Quirk.stopped_clock {
    append("a", "10: 2 5\n")
    var follower = Follower.new()
    expect follower.relations_after(:no_files) == 1
    expect follower.relations_after(:changed_files) == 1

    overwrite("a", "10: 2 7\n")
    expect follower.relations_after(:changed_files) == 1
    expect follower.relations_after(:all_files) == 0
  }
}

test "a rewrite of the same size shows at once, even if its modification time is put back" {
  rest = lines_for([6]).repeat(each(0, 100))
  append("a", "10: 2 5\n{rest}")
  var follower = Follower.new()
  _ = follower.catch_up(work(), :no_files)

  before = file_details.metadata_of(work().open("a"))
  overwrite("a", "14: 2 7\n{rest}")
  file_details.set_times("work/a", before.modified, before.accessed)
  append("b", lines_for([56, 6, 24]))
  _ = follower.catch_up(work(), :no_files)
  expect core_values(edit follower.pool) == [6, 14, 24, 56]
}

test "a file that's renamed or linked isn't taken for a new one" {
  append("a", "6: 2 3\n7: 2 3\n")
  var follower = Follower.new()
  before = follower.catch_up(work(), :no_files)
  work().rename("a", "b")
  file_details.make_hard_link("work/b", "work/c")
  expect follower.catch_up(work(), :no_files) == before and Log.lines.size == 1
}

test "a file that's renamed twice during a look still counts, known or not" {
  append("a", lines_for([6]))
  var follower = Follower.new()
  if each(false, true) { expect follower.relations_after(:no_files) == 1 }

  first = each(0..8)
  mover = Mover.new([
    Move { call: first, from: "work/a", to: "work/b" },
    Move { call: first + each(0..8), from: "work/b", to: "work/c" },
  ])

  with FileInfo = Quirk.moving(mover) { expect follower.relations_after(:no_files) == 1 }
}

test "a folder and a file that trade names during a look are both read" {
  work().make_folders("a")
  append("a/inner", lines_for([6]))
  append("b", lines_for([10]))
  call = each(0..12)
  var follower = Follower.new()
  mover = Mover.new([
    Move { call, from: "work/a", to: "work/c" },
    Move { call, from: "work/b", to: "work/a" },
    Move { call, from: "work/c", to: "work/b" },
  ])

  with FileInfo = Quirk.moving(mover) {
    expect follower.survey(work()).counts.relations == 2 and Log.lines.is_empty()
  }
}

test "an edit in the middle of a growing file is found by the next audit" {
  rest = lines_for([6]).repeat(100)
  append("a", "10: 2 5\n{rest}")
  var follower = Follower.new()
  expect follower.relations_after(:no_files) == 2
  if each(false, true) { expect follower.relations_after(:changed_files) == 2 }

  overwrite("a", "10: 2 7\n{rest}{rest}")
  for _ in 0..each(2, 0) { expect follower.relations_after(:no_files) == 2 }
  expect follower.relations_after(each(Audit.changed_files, Audit.all_files)) == 1
}

test "a file that's moved during an audit is still audited" {
  rest = lines_for([6]).repeat(100)
  append("a", "10: 2 5\n{rest}")
  var follower = Follower.new()
  expect follower.relations_after(:no_files) == 2

  overwrite("a", "10: 2 7\n{rest}{rest}")
  mover = Mover.new([Move { call: each(0..6), from: "work/a", to: "work/b" }])
  with FileInfo = Quirk.moving(mover) { expect follower.relations_after(:all_files) == 1 }
}

test "a file that can't be read doesn't count until it can, and is reported once" {
  append("a", lines_for([6]))
  var follower = Follower.new()
  expect follower.relations_after(:no_files) == 1

  file_details.chmod("work/a", 0)
  expect follower.relations_after(:no_files) == 0 and follower.relations_after(:no_files) == 0
  expect Log.lines == ["enough: not counting work/a: access is denied"]

  file_details.chmod("work/a", 0o644)
  expect follower.relations_after(:no_files) == 1 and follower.problems.is_empty()
}

test "only a file's first few bad lines are logged" {
  append("a", "rubbish\n".repeat(50))
  var follower = Follower.new()
  expect follower.catch_up(work(), :no_files).rejected_lines == 50 and Log.lines.size == 4

  overwrite("a", "nonsense\n")
  expect follower.catch_up(work(), :no_files).rejected_lines == 1 and Log.lines.size == 5
}

type Action = add_value | add_half_line | copy_to | move_to | remove | overwrite | replace | cut

const read_names: List<Text> = ["a", "b", "node/old/STOP"]

// Returns the values of the finished lines that are sound.
fn values_in(text: Str) -> List<Int> {
  text.split('\n').list().reversed()[1..].filter_map(line => {
    value = try line.cut(':').0.to_int()
    if model.line_for(value) == "{line}\n" { value } else { none }
  })
}

test "it agrees with the model, whatever is done to the files" (actions: List<Action>, seed: u64) {
  var rng = random.new(seed), follower = Follower.new()
  work().make_folders("node/old")
  for action in actions {
    name = read_names[rng.below(read_names.size)]
    other = if rng.below(8) == 0 { "node/.hidden" } else { read_names[rng.below(read_names.size)] }
    text = lines_for(List.filled_by(3, _ => 2 + rng.below(30)))
    append(name, "")
    match action {
      :add_value => append(name, text)
      :add_half_line => append(name, text[..rng.below(text.size)])
      :copy_to => overwrite(other, work().read_text(name))
      :move_to => work().rename(name, other)
      :remove => work().remove(name)
      :overwrite => overwrite(name, text)
      :replace => work().save(name, text)
      :cut => work().open_to_write(name).resize(rng.below(work().read(name).size + 1))
    }

    if rng.below(2) == 0 { continue }
    present = read_names.filter(each => work().exists(each))
    values = present.flat_map(each => values_in(work().read_text(each)))
    core = model.core_of(values)
    expect follower.catch_up(work(), :no_files).counts == Counts {
      relations: Set.of(values).size,
      core_relations: core.size,
      core_primes: model.count_primes(core),
    }

    expect core_values(edit follower.pool) == core and follower.status().files == present.size
  }
}

type Shuffle = grow | move_file | trade_folders | link | unlink | hand_on_inode

const shuffled_names: List<Text> = ["a", "b", "c", "x/a", "y/a"]

// What follows the square is more than a quick look compares.
fn padded_square(root: Int) -> Text {
  model.line_for(root * root).pad_end(100, '#') + "\n#".repeat(200) + "\n"
}

fn metadata_at(name: Str) -> unix.Metadata { file_details.metadata_of(work().open(name)) }
fn names_in_use() -> List<Text> { shuffled_names.filter(name => work().exists(name)) }

fn names_and_inodes() -> List<(Text, Int)> {
  names_in_use().map(name => (name, metadata_at(name).inode))
}

test "only what the files have now counts, however names and inodes pass between them" (
  shuffles: List<Shuffle>,
  seed: u64,
) {
  var rng = random.new(seed), follower = Follower.new()
  work().make_folders("x")
  work().make_folders("y")
  append("a", padded_square(1))
  append("x/a", padded_square(2))
  expect follower.relations_after(:no_files) == 2

  var last_found = names_and_inodes()
  for at, shuffle in shuffles {
    name = rng.choice(names_in_use()) else panic("there are always two files")
    free_name = rng.choice(shuffled_names.filter(each => not work().exists(each)))
    match shuffle {
      :grow => append(name, "#\n")
      :move_file => if free_name is some(other) { work().rename(name, other) }
      :trade_folders => _ = work().swap("x", "y")
      :link => if free_name is some(other) { file_details.make_hard_link_in(work(), name, other) }
      :unlink => if metadata_at(name).links > 1 { work().remove(name) }

      // README.md gives ten minutes to a new file with both the old name and the old inode.
      :hand_on_inode => if free_name is some(other)
          and not last_found.has((other, metadata_at(name).inode)) {
        work().rename(name, other)
        work().open_to_write(other).write_at(0, padded_square(at + 3))
        append(other, "#\n")
      }
    }

    if shuffle is not :hand_on_inode and rng.below(2) == 0 { continue }
    _ = follower.catch_up(work(), :no_files)
    last_found = names_and_inodes()
    values = names_in_use().filter_map(each => work().read_text(each).cut(':').0.to_int())
    expect core_values(edit follower.pool) == Set.of(values).keys().sorted()
  }
}

// The edit shows whether the file was read again.
test "a growing file isn't read again while its names stay, however many it has" {
  append("a", padded_square(2))
  var follower = Follower.new()
  expect follower.relations_after(:no_files) == 1

  work().rename("a", "b")
  for n in 0..each(0..=2) { file_details.make_hard_link_in(work(), "b", "link{n}") }
  expect follower.relations_after(:no_files) == 1

  work().open_to_write("b").write_at(0, "#")
  for _ in 0..3 {
    append("b", "#\n")
    expect follower.relations_after(:no_files) == 1
  }
}

// The small job's pairs that have only small primes to an odd power, so that many are partners.
const smooth_pairs: List<(Int, Int)> = [
  (0, 1),
  (3, 1),
  (8, 1),
  (15, 1),
  (-15, 2),
  (-7, 2),
  (-3, 2),
  (1, 2),
  (5, 2),
  (93, 2),
  (-5, 3),
  (-1, 3),
  (3, 5),
  (1, 6),
  (5, 6),
  (13, 6),
  (67, 6),
  (115, 6),
  (-11, 10),
  (9, 10),
  (29, 18),
  (-9, 22),
  (-10, 39),
  (41, 62),
  (-127, 66),
]

// Leaves out, repeats and shuffles the primes, which are all small.
fn as_listed(take primes: List<Int>, edit rng: random.Rng) -> List<Int> {
  var listed = List<Int>()
  for prime in primes { listed.grow_by(rng.below(3), prime) }
  rng.shuffle(edit listed)
  listed
}

test "it agrees with the model while sievers' files grow, and are copied and withdrawn" (
  seed: u64,
) {
  var rng = random.new(seed), follower = Follower.new(polynomials.parse(jobs.small))
  var files = List.filled(3, List<Pair>()), first_seen = List<Pair>()
  for _ in 0..12 {
    number = rng.below(3)
    name = "{number}"
    match rng.below(8) {
      0 => {
        work().remove(name)
        files[number].clear()
      }
      1 => {
        source = (number + 1) % 3
        overwrite(name, if files[source].is_empty() { "" } else { work().read_text("{source}") })
        files[number] = files[source]
      }
      else => for _ in 0..6 {
        (a, b) = smooth_pairs[rng.below(smooth_pairs.size)]
        pair = Pair { a, b }
        line = pair.line(
          as_listed(pair.rational_primes(), edit rng),
          as_listed(pair.algebraic_primes(), edit rng),
        )
        append(name, "{if rng.below(2) == 0 { line.upper_ascii() } else { line }}\n")
        files[number].push(pair)
        first_seen.push_unique(pair)
      }
    }

    pairs = files.flat_map(each => each)
    core = model.core_of_pairs(pairs)
    expect follower.catch_up(work(), :changed_files).counts == Counts {
      relations: Set.of(pairs).size,
      core_relations: core.size,
      core_primes: model.count_ideals(core),
    }

    var printed = List<Text>()
    follower.each_in_core(text => printed.push(text))
    expect printed == first_seen
      .filter(pair => core.has(pair))
      .map(pair => pair.line(pair.rational_primes(), pair.algebraic_primes()))
  }
}
