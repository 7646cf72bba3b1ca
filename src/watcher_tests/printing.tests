// When the watcher prints its counts.
import ../output { Output }
import ../readers { Readers }
import ../watcher { Watcher, printed, stops, three }
import ../work_folder { work }

with watcher

test "a copy is reported as one more file, and nothing else" {
  work().save("a", three)
  var watcher = Watcher.new(1)
  expect not stops(edit watcher)

  work().save("b", three)
  expect not stops(edit watcher)
  expect printed().last() == "files=2 rejected=0 relations=3 core=3 primes=3 excess=0"
}

test "a log that's kept in the folder doesn't feed itself" {
  var watcher = Watcher.new(1)
  for _ in 0..5 {
    work().save("log", Console.out)
    expect not stops(edit watcher)
  }

  expect printed().size == 1
}

test "a reader that's behind ends up with the present number of bad lines" {
  work().save("a", three)
  var watcher = Watcher.new(1)
  expect not stops(edit watcher)

  work().open_to_write("a").add("rubbish\n")
  with Output = Readers { are_behind: true } {
    expect not stops(edit watcher) and not stops(edit watcher)
  }

  expect printed()[1..] == ["files=1 rejected=1 relations=3 core=3 primes=3 excess=0"]
}
