#!/usr/bin/env python3
"""Has a sweep offer rings to most of 3,000 wishers among 15,000 units, and several sweeps end them.

Each command should take seconds. sweep_many_wishes.py is about searches that are long.
"""
import fcntl
import random
import subprocess
import time
from concurrent.futures import ThreadPoolExecutor

from helpers import PROGRAM, numbered_spaces, seconds_used, write_roster, write_wishes

UNITS, WISHERS, WISHES = 15_000, 3_000, 20
SPACING = UNITS // WISHERS
MAX_SECONDS = 30


def run(today, *words):
    used, started = seconds_used(), time.monotonic()
    done = subprocess.run(
        [PROGRAM, "--wait=5m", "--today", today, "lot", *words], capture_output=True, text=True
    )
    used, taken = seconds_used() - used, time.monotonic() - started
    assert done.returncode == 0 and not done.stderr, (words, done.stderr)
    lines = done.stdout.splitlines()
    print(f"{words[0]} used {used:.1f} s, and took {taken:.1f} s: {lines[-1]}")
    assert used <= MAX_SECONDS
    return lines


def make_folder():
    """The wishers are evenly spaced, and each wants some of the others' spaces."""
    write_roster(numbered_spaces(range(UNITS)))
    run("2027-01-08", "init", "roster.csv")
    rng = random.Random(1)
    for wisher in range(WISHERS):
        others = rng.sample(range(wisher + 1, wisher + WISHERS), WISHES)
        write_wishes(wisher * SPACING, numbered_spaces(n % WISHERS * SPACING for n in others))


def rings_in(lines, label, ending):
    return [line.split(ending)[0].split()[1:] for line in lines if line.startswith(label)]


def sweep_until_busy(held_unit):
    """Holds one record from when the sweep has ended its first ring. Returns what it printed."""
    words = [PROGRAM, "--wait=50ms", "--today=2027-01-16", "lot", "sweep"]
    # The sweep can't get far ahead of a small pipe that isn't being read.
    with subprocess.Popen(words, stdout=subprocess.PIPE, bufsize=0, pipesize=4096) as sweep:
        first = sweep.stdout.readline()
        with open("lot/locks", "r+") as locks:
            fcntl.lockf(locks, fcntl.LOCK_EX, 1, held_unit)
            rest = sweep.stdout.read()
    assert sweep.returncode == 4
    return (first + rest).decode().splitlines()


def most_are_offered_a_ring_and_several_sweeps_end_them():
    offered = rings_in(run("2027-01-08", "sweep"), "Offered", ",")
    members = [unit for ring in offered for unit in ring]
    assert len(set(members)) == len(members) > WISHERS / 2
    assert [row.split(",")[1] for row in run("2027-01-16", "rings")[1:]] == members

    stopped = sweep_until_busy(held_unit=int(members[len(members) // 2][1:]))
    with ThreadPoolExecutor(2) as pool:
        first, second = pool.map(lambda _: run("2027-01-16", "sweep"), range(2))
    assert sorted(rings_in(stopped + first + second, "Expired", ".")) == sorted(offered)
    assert len(run("2027-01-16", "rings")) == 1


make_folder()
most_are_offered_a_ring_and_several_sweeps_end_them()
