// What `count` and `core` make of the workers' files.
import server/scenarios {
  CommandResult, becomes_true, consistently, main_host, run_command, start_command, write_file,
}
import ../model
import ./scenes { at_each_file_operation, is_stopped, rename, squares, two_workers, with_files }

test "count says whether there's enough" with scenarios {
  with_files(two_workers, () => {
    stdout = "files=2 rejected=0 relations=6 core=4 primes=3 excess=1\n"
    expect run_command("count work --excess 1") == CommandResult { stdout }
    expect run_command("count work --excess 2") == CommandResult { exit_code: 1, stdout }
    expect run_command("count work") == CommandResult { exit_code: 1, stdout }
  })
}

test "an excess of 64 is enough by default, and 63 isn't" with scenarios {
  with_files([("work/a", squares(63))], () => {
    watch = start_command("watch work")
    expect consistently(5s, () => not is_stopped())
    expect run_command("count work") == CommandResult {
      exit_code: 1,
      stdout: "files=1 rejected=0 relations=63 core=63 primes=0 excess=63\n",
    }

    write_file("work/a", squares(64))
    expect becomes_true(2s, () => is_stopped())
    expect run_command("count work")
      == CommandResult { stdout: "files=1 rejected=0 relations=64 core=64 primes=0 excess=64\n" }
    watch.signal(:kill)
  })
}

test "an even power dooms nothing" with scenarios {
  stdout = "files=1 rejected=0 relations=3 core=2 primes=1 excess=1\n"
  with_files([("work/a", "147: 3 7^2\n3: 3\n22: 2 11\n")], () => {
    expect run_command("count work --excess 1") == CommandResult { stdout }
  })
}

test "one square is all that 101 values in a row lack" with scenarios {
  common = List.filled_by(101, n => model.line_for(1000 + n)).join("")
  with_files([("work/a", "4: 2 2\n{common}")], () => {
    expect run_command("count work --excess 29")
      == CommandResult { stdout: "files=1 rejected=0 relations=102 core=49 primes=20 excess=29\n" }
  })

  with_files([("work/b", "# none\n{common}# end\n")], () => {
    expect run_command("count work --excess 29") == CommandResult {
      exit_code: 1,
      stdout: "files=1 rejected=0 relations=101 core=48 primes=20 excess=28\n",
    }
  })
}

test "core prints each relation of the core once" with scenarios {
  with_files(two_workers, () => {
    expect run_command("core work")
      == CommandResult { stdout: "6: 2 3\n10: 2 5\n15: 3 5\n24: 2^3 3\n" }
  })
}

test "core prints one spelling of each, whatever the signs, zeros and spaces" with scenarios {
  lines = "-6: 3 2\n+010: 5 02\n-15: 3 5\n1:\n0:\n-7: 7\n 36 :\t2^2 3 3 \r\n10: 2 5\n"
  with_files([("work/a", lines)], () => {
    printed = run_command("core work")
    expect printed.exit_code == 0
    expect printed.stdout == "-6: 2 3\n10: 2 5\n-15: 3 5\n1:\n36: 2^2 3^2\n"

    counted = run_command("count work --excess 1")
    expect counted.exit_code == 0
    expect counted.stdout == "files=1 rejected=1 relations=6 core=5 primes=4 excess=1\n"
  })
}

test "a file with a bad line still counts" with scenarios {
  with_files([("work/a", "4: 2 2\n12: 2 2 5\n")], () => {
    expect run_command("count work --excess 1") == CommandResult {
      stdout: "files=1 rejected=1 relations=1 core=1 primes=0 excess=1\n",
      stderr: "enough: work/a, line 2: the factors don't multiply to the value\n",
    }
  })
}

test "a wrong line is reported, and neither it nor an unfinished one counts" with scenarios {
  with_files(two_workers, () => {
    write_file("work/c", "# worker c\n23: 2 11\n22: 2 11")
    expect run_command("count work --excess 1") == CommandResult {
      stdout: "files=3 rejected=1 relations=6 core=4 primes=3 excess=1\n",
      stderr: "enough: work/c, line 2: the factors don't multiply to the value\n",
    }
  })
}

test "bad lines are counted, but not blank lines, notes or an unfinished line" with scenarios {
  bad = "14: 14\n14: 2\n14 2 7\n-14: -1 2 7\n14: 2 7 3^0\n"
  with_files([("work/a", "6: 2 3\n15: 3 5\n35: 5 7\n{bad}\n# a note\n14: 2 7")], () => {
    counted = run_command("count work --excess 1")
    expect counted.stdout == "files=1 rejected=5 relations=3 core=0 primes=0 excess=0\n"
    expect counted.exit_code == 1 and counted.stderr.contains("counted")
  })
}

test "a prime has to be below 2^63, and a line can have 4,096 bytes" with scenarios {
  lines = [
    "85070591730234615404675050015203263089: 9223372036854775783^2",
    "85070591730234616400799229995519050569: 9223372036854775837^2",
    "4: 2 2 #".pad_end(4096, 'x'),
    "9: 3 3 #".pad_end(4097, 'x'),
  ]

  with_files([("work/a", "{lines.join("\n")}\n")], () => {
    counted = run_command("count work --excess 2")
    expect counted.stdout == "files=1 rejected=2 relations=2 core=2 primes=0 excess=2\n"
    expect counted.exit_code == 0 and counted.stderr.contains("long")
  })
}

test "a file in a subfolder counts" with scenarios {
  stdout = "files=2 rejected=0 relations=2 core=2 primes=0 excess=2\n"
  with_files([("work/done/a", "4: 2 2\n"), ("work/b", "9: 3 3\n")], () => {
    expect run_command("count work --excess 2") == CommandResult { stdout }
  })
}

test "a copy and hidden files add nothing, and a subfolder's STOP is read" with scenarios {
  files: List<(Str, [u8])> = [
    ("work/a", "6: 2 3\n10: 2 5\n"),
    ("work/copy", "6: 2 3\n10: 2 5\n"),
    ("work/node/STOP", "15: 3 5\n"),
    ("work/.b", "30: 2 3 5\n"),
    ("work/.old/c", "4: 2 2\n"),
  ]

  with_files(files, () => {
    stdout = "files=3 rejected=0 relations=3 core=3 primes=3 excess=0\n"
    expect run_command("count work --excess 1") == CommandResult { exit_code: 1, stdout }
  })
}

test "core doesn't read the stop file" with scenarios {
  with_files([("work/a", "4: 2 2\n6: 2 3\n"), ("work/STOP", "9: 3 3\n")], () => {
    expect run_command("core work") == CommandResult { stdout: "4: 2^2\n" }
  })
}

test "a file that can't be read is trouble, and the rest are still counted" with scenarios {
  with_files(two_workers, () => {
    main_host().edit_disk(disk => { disk.denied = ["work/b"] })
    stderr = "enough: not counting work/b: access is denied\n"
    stdout = "files=1 rejected=0 relations=4 core=0 primes=0 excess=0\n"
    expect run_command("count work") == CommandResult { exit_code: 2, stdout, stderr }
    expect run_command("core work") == CommandResult { exit_code: 2, stderr }
  })
}

test "count and core don't miss a file that's renamed while they read" with scenarios {
  with_files(two_workers, () => {
    command = each("count work --excess 1", "core work")
    undisturbed = run_command(command)
    disturbed =
      at_each_file_operation(100, () => run_command(command), _ => rename("work/b", "work/b.done"))
    expect disturbed == undisturbed
  })
}

test "a wrong command line is refused" with scenarios {
  with_files(two_workers, () => {
    expect run_command("count nowhere")
      == CommandResult { exit_code: 2, stderr: "enough: nowhere: no such file or folder\n" }
    expect run_command("count work --excess 0").exit_code == 2
    expect run_command("count work/a").exit_code == 2
    expect run_command("watch work --poll 999ms").exit_code == 2
    expect run_command("--help").stdout.contains("usage")
  })
}
