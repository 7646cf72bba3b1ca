#!/usr/bin/env python3
"""Tests the built program, $PROGRAM, as a job of an interactive shell, with `stty tostop`.

It runs in an empty folder.
"""
import os
import pty
import select
import signal
import tempfile
import time
from contextlib import contextmanager, suppress
from pathlib import Path

STOP = Path("work/STOP")
WATCH = '"$PROGRAM" watch work --excess 1 --poll 1h'
NO_COUNTS = "files=0 rejected=0 relations=0 core=0 primes=0 excess=0"
REMOVED = "no longer enough: removed STOP"


def wait_for(condition):
    deadline = time.monotonic() + 30
    while not condition():
        assert time.monotonic() < deadline, "still not true"
        time.sleep(0.02)


class Shell:
    def __init__(self):
        self.received = b""
        self.pid, self.terminal = pty.fork()
        if self.pid == 0:
            os.environ.update(PS1="", HISTFILE="")
            os.execlp("bash", "bash", "--norc", "--noediting", "-i")
        self.run("stty -echo")

    def type(self, keys):
        os.write(self.terminal, keys.encode())

    def run(self, command):
        """Returns once the shell has got to the end of it."""
        self.type(f"{command}\n: > done\n")
        wait_for(Path("done").exists)
        os.remove("done")

    def job_state(self):
        self.run("jobs > state")
        return Path("state").read_text().split()[1]

    def lines(self):
        """Reads what has come, and returns all the watcher's lines."""
        while select.select([self.terminal], [], [], 0.05)[0]:
            self.received += os.read(self.terminal, 1 << 16)
        starts = "files=", "enough: ", "no longer enough: "
        return [line for line in self.received.decode().splitlines() if line.startswith(starts)]


@contextmanager
def new_shell():
    """It has a folder of its own. A watcher's process id is to be written to `pid`."""
    top = os.getcwd()
    os.chdir(tempfile.mkdtemp(dir=top))
    os.mkdir("work")
    shell = Shell()
    try:
        yield shell
    finally:
        with suppress(FileNotFoundError, ProcessLookupError):
            os.kill(int(Path("pid").read_text()), signal.SIGKILL)
        os.kill(shell.pid, signal.SIGKILL)
        os.waitpid(shell.pid, 0)
        os.close(shell.terminal)
        os.chdir(top)


def test_a_watcher_in_the_background_keeps_running():
    with new_shell() as shell:
        Path("work/a").write_text("4: 2 2\n")
        shell.run(f"stty tostop; {WATCH} & echo $! > pid")
        wait_for(STOP.exists)
        assert shell.job_state() == "Running"
        os.remove("work/a")
        wait_for(lambda: not STOP.exists())
        shell.type("fg\n")
        wait_for(lambda: shell.lines()[-2:] == [NO_COUNTS, REMOVED])


for name, test in list(globals().items()):
    if name.startswith("test_"):
        test()
