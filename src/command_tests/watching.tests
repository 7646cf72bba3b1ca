// When `watch` looks, and how it carries on after a failure.
import server/scenarios {
  CommandResult, becomes_true, consistently, main_host, read_file, remove_file, run_command,
  set_disk_fault, start_command, wait, write_file,
}
import ./scenes {
  at_each_file_operation, first, is_stopped, second, squares, start_and_wait, two_workers,
  with_files,
}

test "watch answers a change at once, without waiting to poll" with scenarios {
  with_files(two_workers, () => {
    watch = start_command("watch work --excess 2 --poll 1h")
    expect consistently(5s, () => not is_stopped())

    write_file("work/copy", first + second)
    expect consistently(5s, () => not is_stopped())

    write_file("work/c", "30: 2 3 5\n")
    expect becomes_true(2s, () => is_stopped())

    remove_file("work/a")
    expect consistently(5s, () => is_stopped())

    remove_file("work/copy")
    expect becomes_true(2s, () => not is_stopped())
    expect watch.stderr() == "" and watch.exit_code() is none
    watch.signal(:kill)
  })
}

test "without inotify, watch polls" with scenarios {
  with_files(two_workers, () => {
    main_host().edit_disk(disk => { disk.max_watches = 0 })
    watch = start_command("watch work --excess 2 --poll 5s")
    wait(2s)
    write_file("work/c", "30: 2 3 5\n")
    expect becomes_true(5s, () => is_stopped()) and watch.stderr().contains("only polling")
    watch.signal(:kill)
  })
}

test "it polls every ten seconds by default" with scenarios {
  with_files(two_workers, () => {
    main_host().edit_disk(disk => { disk.max_watches = 0 })
    watch = start_command("watch work --excess 2")
    wait(500ms)
    write_file("work/c", "30: 2 3 5\n")
    expect consistently(9s, () => not is_stopped()) and becomes_true(1s, () => is_stopped())
    watch.signal(:kill)
  })
}

test "a busy worker gets one look a second" with scenarios {
  with_files(two_workers, () => {
    watch = start_command("watch work")
    for count in 1..=45 {
      wait(100ms)
      write_file("work/c", squares(count))
    }

    expect watch.stdout().lines().size == 5
    watch.signal(:kill)
  })
}

test "an edit that a quick look misses is found within ten minutes" with scenarios {
  with_files(two_workers, () => {
    padding = "#\n".repeat(200)
    write_file("work/c", "30: 2 3 5\n{padding}")
    watch = start_command("watch work --excess 2{each("", " --poll 9m", " --poll 1h")}")
    expect becomes_true(2s, () => is_stopped())

    write_file("work/c", "31: 2 3 5\n{padding}{padding}")
    expect consistently(20s, () => is_stopped())
    wait(10m)
    expect not is_stopped()

    // Audits go on, and the looks between them are still quick.
    write_file("work/c", "30: 2 3 5\n{padding}{padding}{padding}")
    expect consistently(20s, () => not is_stopped())
    wait(10m)
    expect is_stopped()
    watch.signal(:kill)
  })
}

test "a file that's moved at any point of a look is counted in the end" with scenarios {
  with_files(two_workers, () => {
    watch = at_each_file_operation(
      120,
      () => start_and_wait("watch work --excess 1"),
      _ => {
        write_file("work/0", second)
        remove_file("work/b")
      },
    )

    wait(3s)
    expect is_stopped() and watch.stderr() == ""
    expect watch.stdout().lines().last_where(line => line.starts_with("files"))
      == "files=2 rejected=0 relations=6 core=4 primes=3 excess=1"
    watch.signal(:kill)
  })
}

test "a stop file that can't be written is reported once, and written later" with scenarios {
  with_files(two_workers, () => {
    set_disk_fault(:full)
    watch = start_command("watch work --excess 1")
    expect consistently(30s, () => not is_stopped())
    expect watch.stderr().count("will try again") == 1

    set_disk_fault(:ok)
    expect becomes_true(11s, () => is_stopped())

    // The same failure is news once it has been over.
    set_disk_fault(:full)
    remove_file("work/STOP")
    expect consistently(30s, () => not is_stopped())
    expect watch.stderr().count("will try again") == 2

    set_disk_fault(:ok)
    expect becomes_true(11s, () => is_stopped())
    watch.signal(:kill)
  })
}

test "a second watcher is refused, and count works beside the first" with scenarios {
  with_files(two_workers, () => {
    watch = start_command("watch work --excess 1")
    expect becomes_true(2s, () => is_stopped())
    expect run_command("watch work --excess 9")
      == CommandResult { exit_code: 2, stderr: "enough: another watcher is following work\n" }
    expect run_command("count work --excess 1").exit_code == 0 and is_stopped()
    watch.signal(:kill)
  })
}

test "whatever fails, the next run stops the workers and their files are whole" with scenarios {
  with_files(two_workers, () => {
    simulate(() => {
      interrupted = start_command("watch work --excess 1")
      wait(500ms)
      interrupted.signal(:kill)
    })

    watch = start_command("watch work --excess 1")
    expect becomes_true(2s, () => {
      read_file("work/STOP")
        == "# enough relations to stop: files=2 rejected=0 relations=6 core=4 primes=3 excess=1\n"
    })

    expect read_file("work/a") == first and read_file("work/b") == second
    watch.signal(:kill)
  })
}
