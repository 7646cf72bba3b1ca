#!/usr/bin/env python3
"""Tests the built program, $PROGRAM, as a job of an interactive shell, with `stty tostop`.

It runs in an empty folder.
"""
import os
import pty
import select
import signal
import tempfile
import time
from contextlib import contextmanager, suppress
from itertools import product
from pathlib import Path

from helpers import wait_for

STOP = Path("work/STOP")
WATCH = '"$PROGRAM" watch work --excess 1 --poll 1h'
COMPLAINT = "enough: work/a, line 1: the factors don't multiply to the value"
COUNTS = "files=1 rejected=1 relations=1 core=1 primes=0 excess=1"
WROTE = "enough: wrote STOP"
NO_COUNTS = "files=0 rejected=0 relations=0 core=0 primes=0 excess=0"
REMOVED = "no longer enough: removed STOP"


class Shell:
    def __init__(self):
        self.received = b""
        self.pid, self.terminal = pty.fork()
        if self.pid == 0:
            os.environ.update(PS1="", HISTFILE="")
            os.execlp("bash", "bash", "--norc", "--noediting", "-i")
        self.run("stty -echo")

    def type(self, keys):
        os.write(self.terminal, keys.encode())

    def run(self, command):
        """Returns once the shell has got to the end of it."""
        self.type(f"{command}\n: > done\n")
        wait_for(Path("done").exists)
        os.remove("done")

    def job_state(self):
        self.run("jobs > state")
        return Path("state").read_text().split()[1]

    def lines(self):
        """Reads what has come, and returns all the watcher's lines."""
        while select.select([self.terminal], [], [], 0.05)[0]:
            self.received += os.read(self.terminal, 1 << 16)
        starts = "files=", "enough: ", "no longer enough: "
        return [line for line in self.received.decode().splitlines() if line.startswith(starts)]


@contextmanager
def new_shell():
    """It has a folder of its own. A watcher's process id is to be written to `pid`."""
    top = os.getcwd()
    os.chdir(tempfile.mkdtemp(dir=top))
    os.mkdir("work")
    shell = Shell()
    try:
        yield shell
    finally:
        with suppress(FileNotFoundError, ProcessLookupError):
            os.kill(int(Path("pid").read_text()), signal.SIGKILL)
        os.kill(shell.pid, signal.SIGKILL)
        os.waitpid(shell.pid, 0)
        os.close(shell.terminal)
        os.chdir(top)


def test_a_watcher_in_the_background_keeps_running():
    with new_shell() as shell:
        Path("work/a").write_text("4: 2 2\n")
        shell.run(f"stty tostop; {WATCH} & echo $! > pid")
        wait_for(STOP.exists)
        assert shell.job_state() == "Running"
        os.remove("work/a")
        wait_for(lambda: not STOP.exists())
        shell.type("fg\n")
        wait_for(lambda: shell.lines()[-2:] == [NO_COUNTS, REMOVED])


def start_with_tostop(shell, command):
    shell.run(f"stty tostop; {command} & echo $! > pid")


def set_tostop_later(shell, command):
    shell.run(f"{command} & echo $! > pid")
    time.sleep(0.3)
    shell.run("stty tostop")


def suspend_and_resume(shell, command):
    start_with_tostop(shell, command)
    shell.type("fg\n")
    wait_for(lambda: os.tcgetpgrp(shell.terminal) != shell.pid)
    time.sleep(0.5)
    shell.type("\x1a")  # Ctrl-Z
    wait_for(lambda: os.tcgetpgrp(shell.terminal) == shell.pid)
    shell.run("bg")


def stop_the_workers():
    Path("work/.new").write_text("12: 2 2 5\n4: 2 2\n")
    os.rename("work/.new", "work/a")
    wait_for(STOP.exists)


def test_however_it_came_to_be_barred_it_stops_the_workers_and_catches_up():
    streams = [
        ("", [COMPLAINT, COUNTS, WROTE]),
        ("> log", [COMPLAINT]),
        ("2> log", [COUNTS, WROTE]),
    ]
    starts = start_with_tostop, set_tostop_later, suspend_and_resume
    for start, (redirection, last), release in product(starts, streams, ["fg", "stty -tostop"]):
        print(start.__name__, redirection, release, flush=True)
        with new_shell() as shell:
            start(shell, f"{WATCH} {redirection}")
            stop_the_workers()
            assert shell.job_state() == "Running"
            shell.type(f"{release}\n")
            wait_for(lambda: shell.lines()[-len(last) :] == last)


def test_nothing_is_held_unless_the_terminal_bars_it():
    """Without the setting, or in a session of its own, a job in the background may write."""
    own_session = f"stty tostop; setsid sh -c 'echo $$ > pid; exec {WATCH}'"
    for command in f"{WATCH} & echo $! > pid", own_session:
        with new_shell() as shell:
            shell.run(command)
            stop_the_workers()
            wait_for(lambda: shell.lines()[-3:] == [COMPLAINT, COUNTS, WROTE])


def test_it_ends_when_its_folder_goes_even_though_it_cannot_say_so():
    with new_shell() as shell:
        start_with_tostop(shell, WATCH)
        stop_the_workers()
        shell.run("mv work old; wait $!; echo $? > code")
        assert Path("code").read_text() == "2\n"


for name, test in list(globals().items()):
    if name.startswith("test_"):
        test()
