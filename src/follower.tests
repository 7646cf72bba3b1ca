import random
import system { FakeDisk, FakeLog }
import ./model

with Fs, Disk, FileInfo, FileControl = FakeDisk.new(), Log = FakeLog.new()

fn work() -> io.Folder { io.Folder.open_or_create("work") }
fn lines_for(values: [Int]) -> Text { values.map(value => model.line_for(value)).join("") }
fn append(name: Str, text: Str) { work().open_to_write(name).add(text) }

// Keeps the inode, as `cp` does.
fn overwrite(name: Str, text: Str) {
  file = work().open_to_write(name)
  file.resize(0)
  file.add(text)
}

fn Follower.relations_after(edit self, audit: Audit) -> Int {
  @catch_up(work(), audit).counts.relations
}

test "folders are entered, and hidden names aren't" {
  work().make_folders("node/.old")
  append("node/a", lines_for([6]))
  append("node/.a.tmp", lines_for([10]))
  append("node/.old/a", lines_for([14]))
  append(".b", lines_for([15]))
  var follower = Follower.new()
  expect follower.relations_after(:no_files) == 1
}

test "a file that's renamed or linked isn't taken for a new one" {
  append("a", "6: 2 3\n7: 2 3\n")
  var follower = Follower.new()
  before = follower.catch_up(work(), :no_files)
  work().rename("a", "b")
  file_details.make_hard_link("work/b", "work/c")
  expect follower.catch_up(work(), :no_files) == before and Log.lines.size == 1
}

test "an edit in the middle of a growing file is found by the next audit" {
  rest = lines_for([6]).repeat(100)
  append("a", "10: 2 5\n{rest}")
  var follower = Follower.new()
  expect follower.relations_after(:no_files) == 2

  overwrite("a", "10: 2 7\n{rest}{rest}")
  expect follower.relations_after(:no_files) == 2 and follower.relations_after(:no_files) == 2
  expect follower.relations_after(each(Audit.changed_files, Audit.all_files)) == 1
}

test "a file that can't be read doesn't count until it can, and is reported once" {
  append("a", lines_for([6]))
  var follower = Follower.new()
  expect follower.relations_after(:no_files) == 1

  file_details.chmod("work/a", 0)
  expect follower.relations_after(:no_files) == 0 and follower.relations_after(:no_files) == 0
  expect Log.lines == ["enough: not counting work/a: access is denied"]

  file_details.chmod("work/a", 0o644)
  expect follower.relations_after(:no_files) == 1 and follower.problems.is_empty()
}

test "only a file's first few bad lines are logged" {
  append("a", "rubbish\n".repeat(50))
  var follower = Follower.new()
  expect follower.catch_up(work(), :no_files).rejected_lines == 50 and Log.lines.size == 4
}

type Action = add_value | add_half_line | copy_to | move_to | remove | overwrite | replace | cut

// Returns the values of the finished lines that are sound.
fn values_in(text: Str) -> List<Int> {
  text.split('\n').list().reversed()[1..].filter_map(line => {
    value = try line.cut(':').0.to_int()
    if model.line_for(value) == "{line}\n" { value } else { none }
  })
}

test "it agrees with the model, whatever is done to the files" (actions: List<Action>, seed: u64) {
  var rng = random.new(seed), follower = Follower.new()
  for action in actions {
    name = "f{rng.below(3)}"
    other = "f{rng.below(3)}"
    text = lines_for(List.filled_by(3, _ => 2 + rng.below(30)))
    append(name, "")
    match action {
      :add_value => append(name, text)
      :add_half_line => append(name, text[..rng.below(text.size)])
      :copy_to => overwrite(other, work().read_text(name))
      :move_to => work().rename(name, other)
      :remove => work().remove(name)
      :overwrite => overwrite(name, text)
      :replace => work().save(name, text)
      :cut => work().open_to_write(name).resize(rng.below(work().read(name).size + 1))
    }

    if rng.below(2) == 0 { continue }
    values = work().list_names().flat_map(each => values_in(work().read_text(each)))
    core = model.core_of(values)
    expect follower.catch_up(work(), :no_files).counts == Counts {
      relations: Set.of(values).size,
      core_relations: core.size,
      core_primes: model.count_primes(core),
    }
  }
}
