#!/usr/bin/env python3
"""Tests the built program, $PROGRAM, with --poly. It runs in an empty folder.

A 23-digit job is compared with pruning by ideals from scratch, and then come the largest numbers.
"""
import itertools
import math
import os
import random
import subprocess
from collections import Counter

PROGRAM = os.environ["PROGRAM"]
FILES = 4


class Job:
    def __init__(self, name, n, rational, algebraic):
        self.name, self.sides = name, (rational, algebraic)
        os.mkdir(name)
        with open(f"{name}.poly", "w") as file:
            file.write(f"n: {n}\n")
            file.writelines(f"Y{i}: {y}\n" for i, y in enumerate(rational))
            file.writelines(f"c{i}: {c}\n" for i, c in enumerate(algebraic))

    def command(self, verb):
        return [PROGRAM, verb, self.name, "--poly", f"{self.name}.poly"]

    def values(self, a, b):
        return [
            sum(c * a**i * b ** (len(side) - 1 - i) for i, c in enumerate(side))
            for side in self.sides
        ]

    def factor(self, pairs):
        """Maps each pair to the primes of its two values."""
        values = " ".join(str(abs(value)) for pair in pairs for value in self.values(*pair))
        lines = subprocess.check_output("factor", input=values, text=True).splitlines()
        lists = [list(map(int, line.split()[1:])) for line in lines]
        return dict(zip(pairs, zip(lists[0::2], lists[1::2])))


def line(pair, sides):
    return ":".join(["%d,%d" % pair] + [",".join(f"{p:x}" for p in side) for side in sides]) + "\n"


def odd_ideals(pair, sides):
    a, b = pair
    ideals = sides[0] + [(p, a * pow(b, -1, p) % p if b % p else "infinity") for p in sides[1]]
    return [ideal for ideal, power in Counter(ideals).items() if power % 2]


def expect_status(watcher, files, relations):
    left = {pair: odd_ideals(pair, relations[pair]) for pair in itertools.chain(*files)}
    count = len(left)
    while True:
        weights = Counter(itertools.chain.from_iterable(left.values()))
        core = {pair: odd for pair, odd in left.items() if all(weights[i] > 1 for i in odd)}
        if len(core) == len(left):
            break
        left = core

    expected = (
        f"files={len(files)} rejected=0 relations={count} "
        f"core={len(core)} primes={len(weights)} excess={len(core) - len(weights)}\n"
    )
    assert expected in iter(watcher.stdout.readline, ""), f"never printed {expected}"
    return core, len(core) - len(weights)


def follow_a_job():
    m, algebraic = 10_000_019, [-4_099_771, 1_234_577, -2_718_281, 60]
    job = Job("job", sum(c * m**i for i, c in enumerate(algebraic)), [-m, 1], algebraic)
    pairs = [(a, b) for b in range(1, 250) for a in range(-1500, 1500) if math.gcd(a, b) == 1]
    relations = {
        pair: sides for pair, sides in job.factor(pairs).items() if max(map(max, sides)) < 1 << 17
    }

    # The files overlap, and each spells its lines in its own way.
    rng, found = random.Random(1), list(relations)
    share = len(found) // FILES
    files = [found[n * share : (n + 1) * share + share // 10] for n in range(FILES)]
    for number, part in enumerate(files):
        with open(f"job/{number}", "w") as file:
            for pair in part:
                sides = [{p for p in side if p > 300 * number} for side in relations[pair]]
                text = line(pair, [rng.sample(sorted(side), len(side)) for side in sides])
                file.write(text.upper() if number % 2 else text)

    # The time limit ends a wait for a line that never comes.
    command = ["timeout", "120"] + job.command("watch")
    watcher = subprocess.Popen(command, stdout=subprocess.PIPE, text=True)
    try:
        core, excess = expect_status(watcher, files, relations)
        assert excess >= 64 and watcher.stdout.readline() == "enough: wrote STOP\n"
        printed = subprocess.check_output(job.command("core"), text=True)
        assert printed == "".join(line(pair, relations[pair]) for pair in core)
        print(f"{len(found)} relations, {len(core)} in the core")

        for number in reversed(range(1, FILES)):
            os.remove(f"job/{number}")
            _, excess = expect_status(watcher, files[:number], relations)
        assert excess < 64, "the test needs too little in the end"
    finally:
        watcher.terminate()
        watcher.wait()


def complete_the_largest_line():
    """The values are 10^999·a and 10^998·(a + b)^8, where a is ten times a square."""
    job = Job("huge", 10**998, [0, 10**999], [10**998 * math.comb(8, i) for i in range(9)])
    root, prime = 960_383_881, 9_223_372_036_854_775_783
    pair = (10 * root**2, prime - 10 * root**2)
    sides = [[2] * 1000 + [5] * 1000 + [root] * 2, [2] * 998 + [5] * 998 + [prime] * 8]
    assert list(map(math.prod, sides)) == job.values(*pair)

    with open("huge/a", "w") as file:
        file.write(line(pair, [[root], [prime] * 230]) * 200)
    assert subprocess.check_output(job.command("core"), text=True) == line(pair, sides)


follow_a_job()
complete_the_largest_line()
