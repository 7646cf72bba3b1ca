// When the stop file comes and goes, and what becomes of one that isn't the watcher's.
import file_details
import ../stop_file
import ../watcher { Watcher, fourth, printed, stops, three }
import ../work_folder { work }

with watcher

test "the stop file comes with the last relation that's needed, and goes with it" {
  var watcher = Watcher.new(1)
  work().save("a", three)
  expect not stops(edit watcher)

  work().save("b", fourth)
  expect stops(edit watcher) and stops(edit watcher)
  expect work().read_text("STOP")
    == "# enough relations to stop: files=2 rejected=0 relations=4 core=4 primes=3 excess=1\n"

  work().remove("b")
  expect not stops(edit watcher)
  expect printed() == [
    "files=1 rejected=0 relations=3 core=3 primes=3 excess=0",
    "files=2 rejected=0 relations=4 core=4 primes=3 excess=1",
    "enough: wrote STOP",
    "files=1 rejected=0 relations=3 core=3 primes=3 excess=0",
    "no longer enough: removed STOP",
  ]
}

test "a later run keeps the stop file only if its own goal is met" {
  work().save("a", three + fourth)
  var first = Watcher.new(1), same = Watcher.new(1), stricter = Watcher.new(2)
  expect stops(edit first) and stops(edit same) and not stops(edit stricter)
}

test "somebody else's stop file is left alone, and isn't read as relations" {
  contents = each(
    "",
    "stop, please\n",
    fourth,
    "x".repeat(5000),
    "# stopped for the night\n",
    "# enough relations to stop:\n",
    "# it said: # enough relations to stop: files=1\n",
  )

  work().save("STOP", contents)
  work().save("a", each(three, three + fourth))
  var watcher = Watcher.new(1)
  expect stops(edit watcher) and work().read_text("STOP") == contents
  expect printed().size == 1 and printed()[0].starts_with("files=1 rejected=0")
}

test "a folder or an unreadable file at the stop file's name is left alone" {
  work().save("a", each(three, three + fourth))
  if each(false, true) {
    work().make_folders("STOP")
  } else {
    work().save("STOP", "stop, please\n", mode: 0o200)
  }

  var watcher = Watcher.new(1)
  expect stops(edit watcher)
}

test "somebody else's stop file outlasts a failure of any call" {
  work().save("a", each(three, three + fourth))
  work().save("STOP", "stop, please\n")
  folder = work()
  var watcher = Watcher.new(1)
  calls_before = each(0..=40)
  Fs.failing_calls = [calls_before]
  _ = watcher.update(folder, :no_files) catch _ {}
  if calls_before == 40 { expect not Fs.failing_calls.is_empty() }  // So no call was left out.

  Fs.failing_calls = []
  expect work().read_text("STOP") == "stop, please\n"
}

const link_warning =
  "enough: STOP is a link, which workers may not see and the watcher won't replace"

test "a link at the stop file's name isn't followed" {
  work().save("a", three + fourth)
  file_details.make_symlink_below(work(), "STOP", "a")
  var watcher = Watcher.new(each(1, 2))
  expect stops(edit watcher) and work().read_text("a") == three + fourth
  expect Log.lines == [link_warning]
}

test "a broken link at the stop file's name is warned of once, and left alone" {
  file_details.make_symlink_below(work(), "STOP", "nowhere")
  var watcher = Watcher.new(1)
  watcher.update(work(), :no_files)
  expect Log.lines == [link_warning]

  work().save("a", "4: 2 2\n")
  watcher.update(work(), :no_files)
  expect Log.lines == [link_warning] and file_details.link_target("work/STOP") == "nowhere".bytes

  work().remove("STOP")
  expect stops(edit watcher) and stop_file.inspect(work()) == :ours
}

table Target  | path: Str {
  missing     | "nowhere"
  itself      | "STOP"
  worker_file | "a"
  folder      | "."
  marked_file | ".marked"
}

type Meddling = put_link(Target) | put_file | clear | toggle_enough

test "any link at the stop file's name is warned of once while it stays, and nothing else is" (
  meddlings: List<Meddling>,
) {
  work().save(".marked", "# enough relations to stop: files=1\n")
  var watcher = Watcher.new(1), is_enough = false, link: Target? = none, has_file = false
  for meddling in meddlings {
    had_link = link is not none
    if meddling is not :toggle_enough {
      work().remove("STOP")
      link = none
      has_file = meddling is :put_file
    }

    match meddling {
      :put_link(target) => {
        file_details.make_symlink_below(work(), "STOP", target.path)
        link = target
      }
      :put_file => work().save("STOP", "stop, please\n")
      :clear => {}
      :toggle_enough => is_enough = not is_enough
    }

    work().save("a", if is_enough { three + fourth } else { three })
    Log.lines = []
    watcher.update(work(), :no_files)
    if link is some(target) {
      expect file_details.link_target("work/STOP") == target.path.bytes
      expect Log.lines == if had_link { [] } else { [link_warning] }
    } else {
      expect Log.lines.is_empty() and work().exists("STOP") == (is_enough or has_file)
    }
  }
}
