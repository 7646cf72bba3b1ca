// `count --save`, and the names that either command refuses to save to.
import server/scenarios {
  CommandResult, main_host, read_file, run_command, set_disk_fault, write_file,
}
import ../jobs
import ./scenes {
  beside_older_core, mixed_a, mixed_b, mixed_complaint, mixed_core, mixed_counts, older, saved_core,
  sieve_core, with_files,
}

test "count saves what core prints, in place of an older file" with scenarios {
  with_files(beside_older_core, () => {
    expect run_command("count work --excess 1 --save out/core.txt")
      == CommandResult { stdout: mixed_counts, stderr: mixed_complaint }
    expect saved_core() == mixed_core and run_command("core work").stdout == mixed_core
    expect run_command("count out --excess 1")
      == CommandResult { stdout: "files=1 rejected=0 relations=4 core=4 primes=3 excess=1\n" }
  })
}

test "count saves a siever's lines in full" with scenarios {
  lines = "115,6::\n-124,1::93343\n0,1::\n3,1:5,3:D  # a note\n-15,2::\n0,1:3:5\n"
  with_files([("job.poly", jobs.small), ("work/a", lines), ("out/", "")], () => {
    expect run_command("count work --poly job.poly --excess 1 --save out/core.txt")
      == CommandResult { stdout: "files=1 rejected=0 relations=5 core=4 primes=3 excess=1\n" }

    stdout = "115,6:2,2,2,2,2,2,2,2:2,2,2,3,3,5,5,47,47\n0,1:3,3,3,3:5\n3,1:3,5,5:d,d\n"
      + "-15,2:2,2,2,2,2,2,3:2,2,2,5,17,17\n"
    expect saved_core() == stdout
    expect run_command("core out --poly job.poly") == CommandResult { stdout }
  })
}

test "a core that's saved under a hidden name in the folder isn't counted" with scenarios {
  with_files([("work/a", "6: 3 2\n24: 2 2 2 3\n22: 2 11\n9: 3 3\n")], () => {
    stdout = "files=1 rejected=0 relations=4 core=3 primes=2 excess=1\n"
    expect run_command("count work --excess 1 --save work/.core") == CommandResult { stdout }
    expect read_file("work/.core") == "6: 2 3\n24: 2^3 3\n9: 3^2\n"
    expect run_command("count work --excess 2") == CommandResult { exit_code: 1, stdout }
  })
}

test "count saves nothing if there isn't enough" with scenarios {
  with_files(beside_older_core, () => {
    write_file("out/core.txt", "49: 7^2\n")
    expect run_command("count work --excess 2 --save out/core.txt")
      == CommandResult { exit_code: 1, stdout: mixed_counts, stderr: mixed_complaint }
    expect saved_core() == "49: 7^2\n"
    expect run_command("core out") == CommandResult { stdout: "49: 7^2\n" }
  })
}

test "count saves nothing if a file can't be read, even with enough in the rest" with scenarios {
  with_files(beside_older_core, () => {
    write_file("work/c", "9: 3 3\n")
    main_host().edit_disk(disk => { disk.denied = ["work/c"] })
    counted = run_command("count work --excess 1 --save out/core.txt")
    expect counted.exit_code == 2 and counted.stdout == mixed_counts and saved_core() == older
  })
}

const earlier_stop =
  "# enough relations to stop: files=1 rejected=0 relations=1 core=1 primes=0 excess=1\n"

test "count goes by its own goal, whatever an earlier watcher left" with scenarios {
  with_files(
    [
      ("work/a", "4: 2 2\n9: 3 3\n25: 5 5\n"),
      ("work/STOP", earlier_stop),
      ("out/core.txt", "4: 2^2\n"),
    ],
    () => {
      (goal, exit_code, core) = each(
        ("work --excess 3", 0, "4: 2^2\n9: 3^2\n25: 5^2\n"),
        ("./work/../work/. --excess 4", 1, "4: 2^2\n"),
      )

      stdout = "files=1 rejected=0 relations=3 core=3 primes=0 excess=3\n"
      expect run_command("count {goal} --save out/core.txt") == CommandResult { exit_code, stdout }
      expect run_command("core out") == CommandResult { stdout: core }
    },
  )
}

test "count prints its counts and keeps the older core if the disk is full" with scenarios {
  with_files(beside_older_core, () => {
    set_disk_fault(:full)
    expect run_command("count work --excess 1 --save out/core.txt") == CommandResult {
      exit_code: 2,
      stdout: mixed_counts,
      stderr: "{mixed_complaint}enough: can't save out/core.txt: the disk is full\n",
    }

    expect saved_core() == older
  })
}

test "count saves the whole core or nothing, whatever fails" with scenarios {
  // With two files, a read that fails once would change which is seen first, and so the order.
  with_files([("work/a", mixed_a + mixed_b), ("out/core.txt", older)], () => {
    scenarios.check_all_or_nothing("count work --excess 1 --save out/core.txt")
  })
}

test "two runs can save to one file at the same time" with scenarios {
  with_files(beside_older_core, () => {
    write_file("other/a", "9: 3 3\n")
    scenarios.check_concurrent(
      "count work --excess 1 --save out/core.txt",
      "count other --excess 1 --save out/core.txt",
    )
  })
}

test "a mistyped name for the core is refused at the start" with scenarios {
  with_files(beside_older_core, () => {
    write_file("results/.keep", "")
    (name, reason) = each(
      ("missing/core.txt", "no such file or folder"),
      ("out/missing/", "no such file or folder"),
      ("out/missing/.", "no such file or folder"),
      ("out/core.txt/core.txt", "it isn't a folder"),
      ("results", "it's a folder"),
      ("results/", "it's a folder"),
    )

    // A watcher that went on would write the stop file, or take it back.
    (excess, stop) = each((1, none), (2, some("# enough relations to stop: earlier\n")))
    if stop is some(text) { write_file("work/STOP", text) }
    expect run_command("{each("count", "watch")} work --excess {excess} --save {name}")
      == CommandResult { exit_code: 2, stderr: "enough: can't save {name}: {reason}\n" }
    expect read_file("work/STOP") == stop
  })
}

test "the core isn't saved over a worker's file or the polynomials" with scenarios {
  with_files(beside_older_core, () => {
    write_file("job.poly", jobs.small)
    write_file("work/a", sieve_core)
    (name, reason) = each(
      ("work/a", "it would count as a worker's file in work"),
      ("./job.poly", "it has the polynomials"),
    )

    expect run_command("{each("count", "watch")} work --poly job.poly --excess 1 --save {name}")
      == CommandResult { exit_code: 2, stderr: "enough: can't save {name}: {reason}\n" }
    expect read_file("work/a") == sieve_core and read_file("job.poly") == jobs.small
  })
}

test "count doesn't save over the polynomials, though it has enough" with scenarios {
  poly = "n: 397219\nY0: -81\nY1: 2\nc0: -5\nc1: 7\nc2: -1\nc3: 6\n"
  with_files([("job.poly", poly), ("work/a", "0,1::\n3,1::\n-15,2::\n115,6::\n")], () => {
    stderr = "enough: can't save ./job.poly: it has the polynomials\n"
    expect run_command("count work --poly job.poly --excess 1 --save ./job.poly")
      == CommandResult { exit_code: 2, stderr }
    expect read_file("job.poly") == poly
  })
}

test "an earlier stop file doesn't let the core in among the workers' files" with scenarios {
  with_files([("work/a", "4: 2 2\n"), ("work/STOP", earlier_stop)], () => {
    expect run_command("watch work --excess 1 --save work/core.txt") == CommandResult {
      exit_code: 2,
      stderr: "enough: can't save work/core.txt: it would count as a worker's file in work\n",
    }
  })
}
