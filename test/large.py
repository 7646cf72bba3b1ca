#!/usr/bin/env python3
"""Compares the built program, $PROGRAM, with pruning from scratch, on relations like a sieve's.

It runs in an empty folder. An argument sets how many relations to make.
"""
import itertools
import math
import os
import random
import shutil
import subprocess
import sys
import time
from collections import Counter
from pathlib import Path

COUNT = int(sys.argv[1]) if len(sys.argv) > 1 else 200_000
FILES = 8


def primes_between(low, high):
    flags = bytearray([1]) * (high - low)
    for n in range(2, math.isqrt(high) + 1):
        first = max(n * n, -(-low // n) * n) - low
        flags[first::n] = bytes(len(range(first, high - low, n)))
    return list(itertools.compress(range(low, high), flags))


def make_relations():
    """Maps each value to its primes: many small ones, and two large ones that need partners."""
    rng = random.Random(1)
    small = primes_between(2, COUNT // 2)
    large = primes_between(1 << 33, (1 << 33) + 20 * COUNT)
    relations = {}
    while len(relations) < COUNT:
        primes = [small[int(len(small) ** rng.random()) - 1] for _ in range(12)]
        primes += rng.choices(large, k=2)
        relations[rng.choice([1, -1]) * math.prod(primes)] = primes
    return relations


def core_of(values, relations):
    left = {}
    for value in values:
        odd = [prime for prime, power in Counter(relations[value]).items() if power % 2]
        left[value] = odd + [-1] * (value < 0)
    while True:
        weights = Counter(itertools.chain.from_iterable(left.values()))
        useful = {value: odd for value, odd in left.items() if all(weights[p] > 1 for p in odd)}
        if len(useful) == len(left):
            return set(left), len(weights)
        left = useful


def expect_status(watcher, files, relations):
    values = set().union(*files)
    core, primes = core_of(values, relations)
    expected = (
        f"files={len(files)} rejected=0 relations={len(values)} "
        f"core={len(core)} primes={primes} excess={len(core) - primes}\n"
    )
    assert expected in iter(watcher.stdout.readline, ""), f"never printed {expected}"
    return core


def deliver(number, values, relations):
    with open(f"work/{number}", "w") as file:
        file.writelines(f"{value}: {' '.join(map(str, relations[value]))}\n" for value in values)


def expect_saves(program, printed):
    """The second watcher has a folder of its own, since the first holds the lock on work."""
    subprocess.check_call([program, "count", "work", "--excess", "1", "--save", "counted"])
    assert Path("counted").read_text().splitlines() == printed

    shutil.copytree("work", "again", ignore=shutil.ignore_patterns("STOP"), copy_function=os.link)
    watcher = subprocess.Popen([program, "watch", "again", "--excess", "1", "--save", "watched"])
    try:
        deadline = time.monotonic() + max(120, COUNT // 2000)
        while not os.path.exists("again/STOP"):
            assert time.monotonic() < deadline, "STOP never came"
            time.sleep(0.001)
    finally:
        watcher.kill()
        watcher.wait()
    assert Path("watched").read_text().splitlines() == printed


def main():
    relations = make_relations()
    values = list(relations)
    share = COUNT // FILES
    files = [values[n * share : (n + 1) * share + share // 10] for n in range(FILES)]
    program = os.environ["PROGRAM"]
    os.mkdir("work")

    # The time limit ends a wait for a line that never comes.
    command = ["timeout", str(max(120, COUNT // 2000)), program, "watch", "work"]
    watcher = subprocess.Popen(command, stdout=subprocess.PIPE, text=True)
    try:
        for number, part in enumerate(files):
            deliver(number, part, relations)
        core = expect_status(watcher, files, relations)
        assert core, "the test needs a core"

        start = time.monotonic()
        printed = subprocess.check_output([program, "core", "work"], text=True).splitlines()
        print(f"{COUNT} relations, {len(core)} in the core, {time.monotonic() - start:.1f} s")
        assert sorted(int(line.split(":")[0]) for line in printed) == sorted(core)
        expect_saves(program, printed)

        for number in (7, 6):
            os.remove(f"work/{number}")
            expect_status(watcher, files[:number], relations)
    finally:
        watcher.terminate()
        watcher.wait()


main()
