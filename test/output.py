#!/usr/bin/env python3
"""Tests the built program, $PROGRAM, with real pipes and terminals that nobody reads.

It runs in an empty folder.
"""
import os
import pty
import select
import signal
import subprocess
import tempfile
import time
from contextlib import contextmanager
from pathlib import Path

PROGRAM = os.environ["PROGRAM"]
STOP = Path("work/STOP")
BAD_AND_GOOD = "12: 2 2 5\n4: 2 2\n"
COMPLAINT = "enough: work/a, line 1: the factors don't multiply to the value"


def wait_for(condition):
    deadline = time.monotonic() + 30
    while not condition():
        assert time.monotonic() < deadline, "still not true"
        time.sleep(0.02)


class Stream:
    """The program writes to `end`. Nothing is read until `lines` is called."""

    def __init__(self, reader, end):
        self.reader, self.end, self.received = reader, end, b""

    def lines(self):
        """Reads what has come, and returns all the finished lines that aren't empty."""
        while select.select([self.reader], [], [], 0.05)[0]:
            self.received += os.read(self.reader, 1 << 16)
        finished = self.received.decode().replace("\r", "").split("\n")[:-1]
        return [line for line in finished if line]


def full_pipe():
    pipe = Stream(*os.pipe())
    os.set_blocking(pipe.end, False)
    os.write(pipe.end, b"\n" * (1 << 20))
    os.set_blocking(pipe.end, True)
    return pipe


def closed_pipe():
    pipe = Stream(*os.pipe())
    os.close(pipe.reader)
    return pipe


def paused_terminal():
    terminal = Stream(*pty.openpty())
    os.write(terminal.reader, b"\x13")  # Ctrl-S
    wait_for(lambda: not select.select([], [terminal.end], [], 0)[1])
    return terminal


@contextmanager
def watching(out=subprocess.DEVNULL, err=subprocess.DEVNULL):
    """With this interval, nothing but a change in the folder makes the watcher look."""
    command = [PROGRAM, "watch", "work", "--excess", "1", "--poll", "1h"]
    watcher = subprocess.Popen(command, stdout=out, stderr=err)
    try:
        yield watcher
    finally:
        watcher.kill()
        watcher.wait()


def put(name, text):
    Path("work/.new").write_text(text)
    os.rename("work/.new", f"work/{name}")


def test_standard_output_is_a_full_pipe():
    pipe = full_pipe()
    with watching(out=pipe.end):
        put("a", "4: 2 2\n")
        wait_for(STOP.exists)
        os.remove("work/a")
        wait_for(lambda: not STOP.exists())
        put("b", "9: 3 3\n25: 5 5\n")
        wait_for(STOP.exists)

        time.sleep(3)  # The watcher has now taken its last look.
        last = ["files=1 rejected=0 relations=2 core=2 primes=0 excess=2", "enough: wrote STOP"]
        wait_for(lambda: pipe.lines()[-2:] == last)


def test_standard_error_is_a_full_pipe():
    pipe = full_pipe()
    with watching(err=pipe.end):
        put("a", BAD_AND_GOOD)
        wait_for(STOP.exists)
        wait_for(lambda: pipe.lines() == [COMPLAINT])


def test_both_streams_are_paused_or_closed():
    for stream in paused_terminal(), closed_pipe():
        with watching(stream.end, stream.end) as watcher:
            put("a", BAD_AND_GOOD)
            wait_for(STOP.exists)
            os.remove("work/a")
            wait_for(lambda: not STOP.exists())
            assert watcher.poll() is None
            watcher.terminate()
            assert watcher.wait(30) == -signal.SIGTERM


top = os.getcwd()
for name, test in list(globals().items()):
    if name.startswith("test_"):
        with tempfile.TemporaryDirectory(dir=top) as folder:
            os.chdir(folder)
            os.mkdir("work")
            test()
