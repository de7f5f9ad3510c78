#!/usr/bin/env python3
"""Sweeps 15,000 units with 200 wishes each, which should take seconds.

Processor time is judged, since a slow disk or a busy machine changes that least.
"""
import json
import os
import random
import resource
import subprocess

PROGRAM = os.environ["PROGRAM"]
UNITS, WISHES = 15_000, 200
MAX_SECONDS = 30


def seconds_used():
    usage = resource.getrusage(resource.RUSAGE_CHILDREN)
    return usage.ru_utime + usage.ru_stime


def make_folder():
    with open("roster.csv", "w") as roster:
        print("unit,space,accessible,needs_accessible", file=roster)
        for n in range(UNITS):
            print(f"U{n},S{n},no,no", file=roster)
    subprocess.run([PROGRAM, "lot", "init", "roster.csv"], check=True)


def write_wishes(wishes_of):
    for n in range(UNITS):
        record = {
            "unit": f"U{n}",
            "space": {"name": f"S{n}", "is_accessible": False},
            "needs_accessible": False,
            "wishes": [f"S{other}" for other in wishes_of(n)],
        }
        # Some disks flush a file that's emptied and written again, so this writes over it.
        with open(f"lot/residents/U{n}.json", "r+") as file:
            file.write(json.dumps(record))
            file.truncate()


def is_swept_in_time(wishes_of, offered):
    write_wishes(wishes_of)
    before = seconds_used()
    done = subprocess.run(
        [PROGRAM, "lot", "sweep"],
        stdout=subprocess.PIPE,
        text=True,
        preexec_fn=lambda: resource.setrlimit(resource.RLIMIT_CPU, (MAX_SECONDS, MAX_SECONDS)),
    )
    print(f"{wishes_of.__name__}: exit {done.returncode} after {seconds_used() - before:.1f} s")
    return done.returncode == 0 and done.stdout.endswith(f"Swept: 0 expired, {offered} offered.\n")


def some_of(spaces, n):
    return random.Random(n).sample(spaces, min(len(spaces), WISHES))


def nearer_spaces(n):
    return some_of(range(n), n)


def six_zones(n):
    """Each zone wants the next one's spaces, so every ring is one too long."""
    size = UNITS // 6
    first = (n // size + 1) % 6 * size
    return some_of(range(first, first + size), n)


def one_shortcut(n):
    """Everyone could swap with U0, until the first offer leaves only the six zones."""
    return range(1, UNITS) if n == 0 else [0] + [other for other in six_zones(n) if other != 0]


def scattered_pairs(n):
    """Two of every ten can swap. Their offer leaves a third with only nearer spaces to try."""
    if n % 10 == 0:
        return [n + 1, n + 2]
    return [n - n % 10] + nearer_spaces(n - n % 10)


make_folder()
shapes = [(nearer_spaces, 0), (six_zones, 0), (one_shortcut, 1), (scattered_pairs, 1500)]
failed = [shape.__name__ for shape, offered in shapes if not is_swept_in_time(shape, offered)]
assert not failed, failed
