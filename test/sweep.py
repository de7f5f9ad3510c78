#!/usr/bin/env python3
"""Sweeps 15,000 units, 3,000 of them with 20 wishes each, which should take seconds.

Processor time is judged, since a slow disk or a busy machine changes that least.
"""
import fcntl
import json
import os
import random
import resource
import subprocess
import time
from concurrent.futures import ThreadPoolExecutor

PROGRAM = os.environ["PROGRAM"]
UNITS, WISHERS, WISHES = 15_000, 3_000, 20
SPACING = UNITS // WISHERS
MAX_SECONDS = 30


def seconds_used():
    usage = resource.getrusage(resource.RUSAGE_CHILDREN)
    return usage.ru_utime + usage.ru_stime


def run(today, *words):
    used, started = seconds_used(), time.monotonic()
    done = subprocess.run(
        [PROGRAM, "--wait=5m", "--today", today, "lot", *words], capture_output=True, text=True
    )
    used, taken = seconds_used() - used, time.monotonic() - started
    assert done.returncode == 0 and not done.stderr, (words, done.stderr)
    lines = done.stdout.splitlines()
    print(f"{words[0]} used {used:.1f} s, and took {taken:.1f} s: {lines[-1]}")
    assert used <= MAX_SECONDS
    return lines


def make_folder():
    with open("roster.csv", "w") as roster:
        print("unit,space,accessible,needs_accessible", file=roster)
        for n in range(UNITS):
            print(f"U{n},S{n},no,no", file=roster)
    run("2027-01-08", "init", "roster.csv")


def write_wishes(choices):
    """Each wisher wants the spaces of some of choices(wisher). Posting them would offer the rings."""
    rng = random.Random(1)
    for wisher in range(WISHERS):
        wishes = [f"S{other % WISHERS * SPACING}" for other in rng.sample(choices(wisher), WISHES)]
        path = f"lot/residents/U{wisher * SPACING}.json"
        with open(path) as file:
            record = json.load(file)
        with open(path, "w") as file:
            json.dump({**record, "wishes": wishes}, file)


def every_search_is_long_and_finds_nothing():
    # Each of six blocks wants the next one's spaces, so every ring is one too long.
    block = WISHERS // 6
    write_wishes(lambda wisher: range((wisher // block + 1) * block, (wisher // block + 2) * block))
    assert run("2027-01-08", "sweep") == ["Swept: 0 expired, 0 offered."]


def rings_in(lines, label, ending):
    return [line.split(ending)[0].split()[1:] for line in lines if line.startswith(label)]


def sweep_until_busy(held_unit):
    """Holds one record from when the sweep has ended its first ring. Returns what it printed."""
    words = [PROGRAM, "--wait=50ms", "--today=2027-01-16", "lot", "sweep"]
    # The sweep can't get far ahead of a small pipe that isn't being read.
    with subprocess.Popen(words, stdout=subprocess.PIPE, bufsize=0, pipesize=4096) as sweep:
        first = sweep.stdout.readline()
        with open("lot/locks", "r+") as locks:
            fcntl.lockf(locks, fcntl.LOCK_EX, 1, held_unit)
            rest = sweep.stdout.read()
    assert sweep.returncode == 4
    return (first + rest).decode().splitlines()


def most_are_offered_a_ring_and_several_sweeps_end_them():
    write_wishes(lambda wisher: range(wisher + 1, wisher + WISHERS))
    offered = rings_in(run("2027-01-08", "sweep"), "Offered", ",")
    members = [unit for ring in offered for unit in ring]
    assert len(set(members)) == len(members) > WISHERS / 2
    assert [row.split(",")[1] for row in run("2027-01-16", "rings")[1:]] == members

    stopped = sweep_until_busy(held_unit=int(members[len(members) // 2][1:]))
    with ThreadPoolExecutor(2) as pool:
        first, second = pool.map(lambda _: run("2027-01-16", "sweep"), range(2))
    assert sorted(rings_in(stopped + first + second, "Expired", ".")) == sorted(offered)
    assert len(run("2027-01-16", "rings")) == 1


make_folder()
every_search_is_long_and_finds_nothing()
most_are_offered_a_ring_and_several_sweeps_end_them()
