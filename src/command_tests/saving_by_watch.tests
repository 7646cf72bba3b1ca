// `watch --save`.
import sim
import server/scenarios {
  becomes_true, consistently, main_host, read_file, remove_file, set_disk_fault, start_command,
  wait, write_file,
}
import ../jobs
import ./scenes {
  at_each_file_operation, beside_older_core, is_stopped, mixed_core, mixed_counts, older, rename,
  saved_core, sieve_core, start_and_wait, with_files,
}

const saving_watch = "watch work --excess 1 --save out/core.txt"

const empty_folders: List<(Str, [u8])> = [("work/", ""), ("out/", "")]

test "watch saves the core each time that it writes the stop file, and not while it stands"
    with scenarios {
  with_files(empty_folders, () => {
    watch = start_command(saving_watch)
    write_file("work/a", "6: 3 2\n10: 2 5\n77: 7 11\n15: 3 5\n")
    expect consistently(5s, () => not is_stopped() and saved_core() is none)

    core = "6: 2 3\n10: 2 5\n15: 3 5\n4: 2^2\n"
    write_file("work/b", "4: 2 2\n")
    expect becomes_true(2s, () => is_stopped()) and saved_core() == core

    remove_file("work/b")
    expect becomes_true(2s, () => not is_stopped()) and saved_core() == core

    next_core = core.replace("4: 2^2", "9: 3^2")
    write_file("work/c", "9: 3 3\n")
    expect becomes_true(2s, () => is_stopped()) and saved_core() == next_core

    write_file("work/d", "25: 5 5\n")
    expect consistently(15s, () => saved_core() == next_core) and watch.stderr() == ""
    expect watch.stdout().lines().filter(line => not line.starts_with("files="))
      == ["enough: wrote STOP", "no longer enough: removed STOP", "enough: wrote STOP"]
    watch.signal(:kill)
  })
}

test "watch saves a siever's lines in full" with scenarios {
  with_files(empty_folders, () => {
    write_file("job.poly", jobs.small)
    write_file("work/a", "0,1::\n-124,1::93343\n3,1::\n-15,2::\n115,6::\n")
    watch = start_command("{saving_watch} --poly job.poly")
    expect becomes_true(2s, () => is_stopped()) and saved_core() == sieve_core
    watch.signal(:kill)
  })
}

test "a watcher that finds somebody else's stop file saves nothing while it stands" with scenarios {
  with_files(beside_older_core, () => {
    write_file("work/STOP", "stop, please\n")
    watch = start_command(saving_watch)
    expect consistently(15s, () => saved_core() == older)

    remove_file("work/STOP")
    expect becomes_true(2s, () => is_stopped()) and saved_core() == mixed_core
    watch.signal(:kill)
  })
}

test "a watcher that starts beside an earlier stop file saves the core once" with scenarios {
  with_files(empty_folders, () => {
    write_file("work/a", "4: 2 2\n")
    earlier = start_command(each(saving_watch, "watch work --excess 1"))
    expect becomes_true(2s, () => is_stopped())
    earlier.signal(:kill)
    stop = read_file("work/STOP")

    core = "4: 2^2\n9: 3^2\n25: 5^2\n"
    write_file("work/a", "4: 2 2\n9: 3 3\n25: 5 5\n")
    watch = start_command("watch work --excess 3 --save out/core.txt")
    expect consistently(2s, () => read_file("work/STOP") == stop) and saved_core() == core

    write_file("work/a", "4: 2 2\n9: 3 3\n25: 5 5\n49: 7 7\n")
    expect consistently(15s, () => read_file("work/STOP") == stop and saved_core() == core)
    expect not watch.stdout().contains("STOP") and watch.stderr() == ""
    watch.signal(:kill)
  })
}

test "a save that fails beside an earlier stop file is reported, and waits for the next"
    with scenarios {
  with_files(beside_older_core, () => {
    write_file("work/STOP", "# enough relations to stop: earlier\n")
    main_host().edit_disk(disk => {
      if each(false, true) { disk.failing_syncs = 1 } else { disk.free_bytes = 0 }
    })

    watch = start_command(saving_watch)
    expect becomes_true(2s, () => watch.stderr().contains("can't save out/core.txt: "))

    main_host().edit_disk(disk => { disk.free_bytes = 1_000_000 })
    expect consistently(30s, () => saved_core() == older)
    expect watch.stderr().count("can't save") == 1

    remove_file("work/STOP")
    expect becomes_true(2s, () => is_stopped()) and saved_core() == mixed_core
    watch.signal(:kill)
  })
}

test "a save that fails doesn't hold up the stop file, and waits for the next" with scenarios {
  with_files(empty_folders, () => {
    watch = start_command(saving_watch)
    expect becomes_true(2s, () => watch.stdout().starts_with("files=0"))

    complaint = "enough: can't save out/core.txt: no such file or folder\n"
    rename("out", "gone")
    write_file("work/a", "4: 2 2\n")
    expect becomes_true(2s, () => is_stopped()) and watch.stderr() == complaint

    remove_file("work/STOP")
    expect becomes_true(2s, () => is_stopped()) and watch.stderr() == complaint.repeat(2)

    write_file("out/.keep", "")
    write_file("work/b", "9: 3 3\n")
    expect consistently(30s, () => saved_core() is none) and watch.exit_code() is none

    remove_file("work/STOP")
    expect becomes_true(2s, () => is_stopped()) and saved_core() == "4: 2^2\n9: 3^2\n"
    watch.signal(:kill)
  })
}

test "a disk that's too full for the core and the stop file is reported once" with scenarios {
  with_files(beside_older_core, () => {
    set_disk_fault(:full)
    watch = start_command(saving_watch)
    expect consistently(30s, () => not is_stopped() and saved_core() == older)
    expect watch.stderr().count("can't save out/core.txt: the disk is full") == 1

    set_disk_fault(:ok)
    expect becomes_true(11s, () => is_stopped()) and saved_core() == mixed_core
    watch.signal(:kill)
  })
}

test "after one failed sync of the folder, the next look saves and stops the workers"
    with scenarios {
  with_files(empty_folders, () => {
    write_file("work/a", "4: 2 2\n")
    main_host().edit_disk(disk => { disk.failing_syncs = 1 })
    watch = start_command("{saving_watch} --poll 1s")
    expect becomes_true(500ms, () => watch.stderr().starts_with("enough: will try again: work: "))
    expect becomes_true(2s, () => is_stopped()) and saved_core() == "4: 2^2\n"
    watch.signal(:kill)
  })
}

test "whichever syncs fail, the same watcher saves and stops the workers once the disk works"
    with scenarios {
  set_time_limit(120s)
  with_files([("work/node/a", "4: 2 2\n"), ("out/core.txt", older)], () => {
    failures = each(1, 3)
    watch = at_each_file_operation(
      200,
      () => start_and_wait("{saving_watch} --poll 1s"),
      _ => {
        main_host().edit_disk(disk => { disk.failing_syncs = failures })
      },
    )

    // There's a look each second, and each gets past at least one failure.
    wait(1s * failures)
    expect is_stopped() and saved_core() == "4: 2^2\n"

    write_file("work/b", "9: 3 3\n")
    expect consistently(3s, () => saved_core() == "4: 2^2\n")
    watch.signal(:kill)
  })
}

test "whenever the watcher is killed, the core is whole, and comes before the stop file"
    with scenarios {
  with_files(beside_older_core, () => {
    watch =
      at_each_file_operation(200, () => start_and_wait(saving_watch), caller => sim.kill(caller))
    watch.signal(:kill)
    expect saved_core() == mixed_core or saved_core() == older and not is_stopped()

    next_run = start_command(saving_watch)
    expect becomes_true(2s, () => is_stopped()) and saved_core() == mixed_core
    next_run.signal(:kill)
  })
}

test "a file that's withdrawn during a slow save doesn't stop the workers" with scenarios {
  with_files(beside_older_core, () => {
    set_disk_fault(:slow(5s))
    watch = start_command(saving_watch)
    expect becomes_true(1m, () => saved_core() == mixed_core)

    remove_file("work/b")
    expect consistently(1m, () => not is_stopped())
    watch.signal(:kill)
  })
}

test "lines that arrive during a slow save don't hold up the stop file" with scenarios {
  with_files(beside_older_core, () => {
    set_disk_fault(:slow(5s))
    watch = start_command(saving_watch)
    expect becomes_true(1m, () => saved_core() == mixed_core)

    write_file("work/c", "9: 3 3\n")
    expect becomes_true(1m, () => is_stopped()) and saved_core() == mixed_core
    expect read_file("work/STOP") == "# enough relations to stop: {mixed_counts}"
    watch.signal(:kill)
  })
}
