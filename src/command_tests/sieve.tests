// The commands with `--poly`.
import server/scenarios {
  CommandResult, becomes_true, consistently, read_file, remove_file, run_command, start_command,
  write_file,
}
import ../jobs
import ./scenes { is_stopped, sieve_core, with_files }

test "a pair counts once, however it's spelled or copied" with scenarios {
  with_files(
    [
      ("job.poly", jobs.small),
      ("work/a", "0,1:3,3,3,3:5\n3,1:3,5,5:d,d\n-13,2:2,2,2f:2,2,3b,3b\n-124,1:7,2f:13,93343\n"),
      ("work/b", "-15,2::\n115,6::\n"),
      ("work/old/a", "0,1:3:5\n3,1:5,3:D\n"),
    ],
    () => {
      ran = run_command("count work --excess 1 --poly job.poly")
      expect ran.exit_code == 0
        and ran.stdout == "files=3 rejected=0 relations=6 core=4 primes=3 excess=1\n"
    },
  )
}

test "core prints complete lines for the matrix step" with scenarios {
  lines = "# from the siever\n-124,1::93343\n0,1::\n3,1:5,3:D\n"
    + "-15,2:2,2,2,2,2,2,3:2,2,2,5,17,17  # a note\n115,6::\n0,1:3,3,3,3:5\n"
    + "-13,2:2,2,2f:2,2,3b,3b\n"
  with_files([("job.poly", jobs.small), ("work/a", lines)], () => {
    ran = run_command("core work --poly job.poly")
    expect ran.exit_code == 0 and ran.stdout == sieve_core
  })
}

test "signs, zeros, spaces and unknown keys change neither a job nor a pair" with scenarios {
  poly = "Y1:+2\r\n  c3 : 006  # c3: 1\r\nc9: 1\r\nC2: 5\r\nc2: -1\r\nc1: 7\r\nc0: -5\r\nc4: 0\r\n"
    + "Y0: -81\r\nn: 397219\r\n"
  lines = "+0,+01::\n 03,1:05:0D \r\n-15,2::\n115,6::\n3,1::\n"
  with_files([("job.poly", poly), ("work/a", lines)], () => {
    expect run_command("core work --poly job.poly") == CommandResult { stdout: sieve_core }
  })
}

test "ideals are counted, and not their primes" with scenarios {
  lines = "-1,2:2,2,29:2,2,13\n-1,3:5,7,7:3,3,17\n109,10:2,2,2,2,25:2,2,2,13,17,2f,2f\n"
    + "5,12:2,d,25:2,3,3,5,5,7\n41,62:2,2,5,d,13:2,2,7,7,7,7,17\n"
    + "43,78:2,2,2,13,29:2,2,2,2,3,3,3,3,7,17\n"
  stdout = "files=1 rejected=0 relations=6 core=6 primes=11 excess=-5\n"
  with_files([("job.poly", jobs.small), ("work/a", lines)], () => {
    ran = run_command("count work --excess 1 --poly job.poly")
    expect ran.exit_code == 1 and ran.stdout == stdout
  })
}

test "a siever's wrong or unfinished line doesn't count" with scenarios {
  lines = "26,1:1d:67\n26,1:1d:199fd\n26,1:1d:67,3fb,b\n26,1:67,3fb:1d\n26,1:1d:0x67,0x3fb\n"
    + "26,1:1d\n52,2:2,1d:2,2,2,67,3fb\n1,0:2:2,3\n-26,-1:1d:67,3fb\n81,2::\n4: 2 2\n"
    + "26,1::3FB\n29,1:17:7,d,641"
  with_files([("job.poly", jobs.small), ("work/a", lines)], () => {
    expect run_command("count work --poly job.poly") == CommandResult {
      exit_code: 1,
      stdout: "files=1 rejected=11 relations=1 core=0 primes=0 excess=0\n",
      stderr: "enough: work/a, line 1: a prime above 1,000 isn't listed\n"
        + "enough: work/a, line 2: a factor isn't a prime below 2^63\n"
        + "enough: work/a, line 3: a listed prime doesn't divide its side's value\n"
        + "enough: work/a has more bad lines, which are only counted\n",
    }
  })
}

test "a job of 100 digits takes its own lines, and not another's" with scenarios {
  a = "-76179,230:224a1b5896d,29b53b:107f27,1863d,2d27bcb,31139f,9d0736b\n"
    + "3003,445:601c8155,6f7def7,9d9:37c1a989,55faecff133,c0b480d5\n"
    + "-76259,1232:6916b17,a23aef3b:2648e3,2f03233d,58641822fd3,bf0aadc3\n"
  b = "26,1:1d:67,3fb\n-76179,230:224A1B5896D,29B53B:107F27,1863D,2D27BCB,31139F,9D0736B\n"
    + "3003,445:601c8155,6f7def7,9d9:37c1a989,55faecff133\n"
  stdout = "files=2 rejected=2 relations=3 core=0 primes=0 excess=0\n"
  with_files([("job.poly", jobs.large), ("work/a", a), ("work/b", b)], () => {
    ran = run_command("count work --poly job.poly")
    expect ran.exit_code == 1 and ran.stdout == stdout
  })
}

test "without polynomials, a siever's line is rejected" with scenarios {
  with_files([("work/a", "26,1:1d:67,3fb\n4: 2 2\n")], () => {
    expect run_command("count work --excess 1") == CommandResult {
      stdout: "files=1 rejected=1 relations=1 core=1 primes=0 excess=1\n",
      stderr: "enough: work/a, line 1: expected VALUE: PRIME PRIME^POWER ...\n",
    }
  })
}

test "watch follows the sievers, with the polynomials that it started with" with scenarios {
  with_files([("job.poly", jobs.small), ("work/a", "0,1::\n3,1::\n-15,2::\n")], () => {
    watch = start_command("watch work --poly job.poly --excess 1")
    expect consistently(5s, () => not is_stopped())

    write_file("job.poly", jobs.large)
    write_file("work/b", "115,6::\n")
    expect becomes_true(2s, () => is_stopped())

    remove_file("work/b")
    expect becomes_true(2s, () => not is_stopped()) and watch.stderr() == ""
    expect watch.stdout().lines() == [
      "files=1 rejected=0 relations=3 core=0 primes=0 excess=0",
      "files=2 rejected=0 relations=4 core=4 primes=3 excess=1",
      "enough: wrote STOP",
      "files=1 rejected=0 relations=3 core=0 primes=0 excess=0",
      "no longer enough: removed STOP",
    ]
    watch.signal(:kill)
  })
}

test "polynomials that are refused leave the stop file as it is" with scenarios {
  with_files([("job.poly", jobs.small), ("work/a", sieve_core)], () => {
    watch = start_command("watch work --poly job.poly --excess 1")
    expect becomes_true(2s, () => is_stopped())
    watch.signal(:kill)
    stop = read_file("work/STOP")

    (contents, reason) = each(
      (
        some(jobs.small.replace("c1: 7", "c1: 8")),
        "the algebraic value at a = -Y0, b = Y1 isn't a nonzero multiple of n",
      ),
      (some(jobs.small + "c3: 6\n"), "c3 is repeated"),
      (none, "no such file or folder"),
    )

    if contents is some(text) { write_file("job.poly", text) } else { remove_file("job.poly") }
    command = each("watch work --excess 1", "count work --excess 1", "core work")
    expect run_command("{command} --poly job.poly")
      == CommandResult { exit_code: 2, stderr: "enough: job.poly: {reason}\n" }
    expect read_file("work/STOP") == stop
  })
}
