#!/usr/bin/env python3
"""Tests that the built program, $PROGRAM, ends just when its folder is no longer where it began.

It tries each spelling of job/work with each thing that may become of it, in an empty folder.
"""
import os
import subprocess
import tempfile
from concurrent.futures import ThreadPoolExecutor
from itertools import product
from pathlib import Path

from helpers import wait_for

# Where the watcher starts, and what it calls the folder. `link` leads to job/work.
SPELLINGS = [
    (".", "{top}/job/work"),
    (".", "job/work/"),
    (".", "link"),
    ("job", "work"),
    ("job/other", "../work"),
    ("job/work", "."),
    ("job/work", "../work"),
    ("job/work", "{top}/job/work"),
    ("job/work/node", ".."),
]

LOSSES = [
    "rm -r job/work",
    "rm -r job/work; mkdir job/work",
    "rm -r job; mkdir -p job/work",
    "mv job/work job/old",
    "mv job/work old",
    "mv job/work old; mkdir job/work",
    "mv job/work old; touch job/work",
    "mv job/work old; ln -s ../old job/work",
    "mv job/work old; ln -s work job/work",
    "mv job old",
    "mv job old; mkdir -p job/work",
    "mv job old; touch job",
    "mv job old; ln -s old job",
]

HARMLESS = ["mv job/other job/else", "mv job/work/node job/work/done", "chmod 700 job job/work"]


def check(case):
    (place, spelling), change = case
    top = Path(tempfile.mkdtemp(dir=os.getcwd()))
    (top / "job/work/node").mkdir(parents=True)
    (top / "job/other").mkdir()
    (top / "link").symlink_to("job/work")
    folder = spelling.format(top=top)
    command = [os.environ["PROGRAM"], "watch", folder, "--excess", "1", "--poll", "1s"]
    with open(top / "log", "w") as log, open(top / "err", "w") as err:
        watcher = subprocess.Popen(command, cwd=top / place, stdout=log, stderr=err)
    try:
        wait_for(lambda: "files=0" in (top / "log").read_text(), case, seconds=20)
        subprocess.check_call(change, shell=True, cwd=top)
        if change in LOSSES:
            wait_for(lambda: watcher.poll() is not None, case, seconds=20)
            assert watcher.returncode == 2, case
            last_message = (top / "err").read_text().splitlines()[-1]
            assert last_message == f"enough: {folder} was removed or replaced", (case, last_message)
        else:
            (top / "job/work/a").write_text("4: 2 2\n")
            wait_for((top / "job/work/STOP").exists, case, seconds=20)
    finally:
        watcher.kill()
        watcher.wait()


with ThreadPoolExecutor(16) as pool:
    list(pool.map(check, product(SPELLINGS, LOSSES + HARMLESS)))
