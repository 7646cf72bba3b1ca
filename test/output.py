#!/usr/bin/env python3
"""Tests the built program, $PROGRAM, with real pipes and terminals that nobody reads.

It runs in an empty folder.
"""
import os
import pty
import select
import signal
import subprocess
import tempfile
import time
from contextlib import contextmanager
from pathlib import Path

from helpers import wait_for

PROGRAM = os.environ["PROGRAM"]
STOP = Path("work/STOP")
BAD_AND_GOOD = "12: 2 2 5\n4: 2 2\n"
COMPLAINT = "enough: work/a, line 1: the factors don't multiply to the value"
COUNTS = "files=1 rejected=0 relations=1 core=1 primes=0 excess=1"
WROTE = "enough: wrote STOP"
LINK_WARNING = "enough: STOP is a link, which workers may not see and the watcher won't replace"
DROPPED = "enough: some messages were dropped, as they weren't being read"


class Stream:
    """The program writes to `end`. Nothing is read until `lines` is called."""

    def __init__(self, reader, end):
        self.reader, self.end, self.received = reader, end, b""

    def lines(self):
        """Reads what has come, and returns all the finished lines that aren't empty."""
        while select.select([self.reader], [], [], 0.05)[0]:
            self.received += os.read(self.reader, 1 << 16)
        finished = self.received.decode().replace("\r", "").split("\n")[:-1]
        return [line for line in finished if line]


def full_pipe():
    pipe = Stream(*os.pipe())
    os.set_blocking(pipe.end, False)
    os.write(pipe.end, b"\n" * (1 << 20))
    os.set_blocking(pipe.end, True)
    return pipe


def closed_pipe():
    pipe = Stream(*os.pipe())
    os.close(pipe.reader)
    return pipe


def paused_terminal():
    terminal = Stream(*pty.openpty())
    os.write(terminal.reader, b"\x13")  # Ctrl-S
    wait_for(lambda: not select.select([], [terminal.end], [], 0)[1])
    return terminal


@contextmanager
def watching(out=subprocess.DEVNULL, err=subprocess.DEVNULL):
    """With this interval, nothing but a change in the folder makes the watcher look."""
    command = [PROGRAM, "watch", "work", "--excess", "1", "--poll", "1h"]
    watcher = subprocess.Popen(command, stdout=out, stderr=err)
    try:
        yield watcher
    finally:
        watcher.kill()
        watcher.wait()


def put(name, text):
    Path("work/.new").write_text(text)
    os.rename("work/.new", f"work/{name}")


def test_standard_output_is_a_full_pipe():
    pipe = full_pipe()
    with watching(out=pipe.end):
        put("a", "4: 2 2\n")
        wait_for(STOP.exists)
        os.remove("work/a")
        wait_for(lambda: not STOP.exists())
        put("b", "9: 3 3\n25: 5 5\n")
        wait_for(STOP.exists)

        time.sleep(3)  # The watcher has now taken its last look.
        last = ["files=1 rejected=0 relations=2 core=2 primes=0 excess=2", WROTE]
        wait_for(lambda: pipe.lines()[-2:] == last)


def test_standard_error_is_a_full_pipe():
    pipe = full_pipe()
    with watching(err=pipe.end):
        put("a", BAD_AND_GOOD)
        wait_for(STOP.exists)
        wait_for(lambda: pipe.lines() == [COMPLAINT])


def test_both_streams_are_paused_or_closed():
    for stream in paused_terminal(), closed_pipe():
        with watching(stream.end, stream.end) as watcher:
            put("a", BAD_AND_GOOD)
            wait_for(STOP.exists)
            os.remove("work/a")
            wait_for(lambda: not STOP.exists())
            assert watcher.poll() is None
            watcher.terminate()
            assert watcher.wait(30) == -signal.SIGTERM


def test_a_link_named_stop_is_warned_of_once_and_left_alone():
    for target in "nowhere", "../outside", "/":
        os.symlink(target, STOP)
        pipe = Stream(*os.pipe())
        with watching(pipe.end, pipe.end):
            wait_for(lambda: LINK_WARNING in pipe.lines())
            put("a", "4: 2 2\n")
            wait_for(lambda: COUNTS in pipe.lines())
            assert os.readlink(STOP) == target
            STOP.unlink()
            wait_for(lambda: WROTE in pipe.lines())
        assert pipe.lines()[1:] == [LINK_WARNING, COUNTS, WROTE] and STOP.is_file()
        STOP.unlink()
        os.remove("work/a")


def flood(count):
    """Makes links, and returns the message about each, which has over 800 bytes."""
    folder = "/".join(["work"] + ["x" * 250] * 3)
    os.makedirs(folder)
    links = [f"{folder}/{n}" for n in range(count)]
    for link in links:
        os.symlink("nowhere", link)
    reason = "it's a symbolic link, which isn't followed"
    return [f"enough: not counting {link}: {reason}" for link in links]


def test_a_file_gets_every_line():
    messages = flood(12_000)
    put("a", "4: 2 2\n")
    with open("log", "w") as log, watching(log, log):
        wait_for(lambda: Path("log").read_text().endswith(f"{WROTE}\n"))
    assert sorted(Path("log").read_text().splitlines()) == sorted(messages + [COUNTS, WROTE])


def test_a_reader_that_keeps_up_gets_every_line_of_a_burst():
    messages = flood(4000)
    put("a", "4: 2 2\n")
    pipe = Stream(*os.pipe())
    with watching(pipe.end, pipe.end):
        wait_for(lambda: WROTE in pipe.lines())
    assert sorted(pipe.lines()) == sorted(messages + [COUNTS, WROTE])


def test_a_stalled_reader_gets_whole_lines_and_is_told_of_the_rest():
    messages = flood(12_000)
    for stream in Stream(*os.pipe()), Stream(*pty.openpty()):
        put("a", "4: 2 2\n")
        STOP.unlink(missing_ok=True)
        with watching(stream.end, stream.end):
            wait_for(STOP.exists)
            wait_for(lambda: WROTE in stream.lines())
        assert set(stream.lines()) - set(messages) == {DROPPED, COUNTS, WROTE}
        assert len(stream.received) < 4.2 * 2**20 < len("".join(messages)) / 2


def test_the_watcher_gives_up_even_if_it_cannot_say_so():
    for stream in full_pipe(), closed_pipe():
        put("a", "4: 2 2\n")
        with watching(stream.end, stream.end) as watcher:
            wait_for(STOP.exists)
            os.rename("work", f"gone{watcher.pid}")
            assert watcher.wait(30) == 2
        os.mkdir("work")


def test_count_and_core_wait_for_their_reader():
    put("a", BAD_AND_GOOD)
    counts = "files=1 rejected=1 relations=1 core=1 primes=0 excess=1"
    for command, line in ("count", counts), ("core", "4: 2^2"):
        pipe = full_pipe()
        run = subprocess.Popen([PROGRAM, command, "work"], stdout=pipe.end, stderr=pipe.end)
        time.sleep(3)
        assert run.poll() is None
        wait_for(lambda: pipe.lines() == [COMPLAINT, line])
        run.wait(30)


top = os.getcwd()
for name, test in list(globals().items()):
    if name.startswith("test_"):
        with tempfile.TemporaryDirectory(dir=top) as folder:
            os.chdir(folder)
            os.mkdir("work")
            test()
