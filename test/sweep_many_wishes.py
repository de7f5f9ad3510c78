#!/usr/bin/env python3
"""Times a sweep's searches among 15,000 units, for shapes of wishes that make them long.

Each sweep should take seconds. sweep_many_rings.py is about offering and ending the rings.
"""
import random
import resource
import subprocess

from helpers import PROGRAM, numbered_spaces, seconds_used, write_roster, write_wishes

UNITS, WISHES = 15_000, 200
MAX_SECONDS = 30


def is_swept_in_time(wishes_of, offered):
    for n in range(UNITS):
        write_wishes(n, numbered_spaces(wishes_of(n)))
    before = seconds_used()
    done = subprocess.run(
        [PROGRAM, "lot", "sweep"],
        capture_output=True,
        text=True,
        preexec_fn=lambda: resource.setrlimit(resource.RLIMIT_CPU, (MAX_SECONDS, MAX_SECONDS)),
    )
    print(f"{wishes_of.__name__}: exit {done.returncode} after {seconds_used() - before:.1f} s")
    summary = [f"Swept: 0 expired, {offered} offered."]
    return (done.returncode, done.stderr, done.stdout.splitlines()[offered:]) == (0, "", summary)


def some_of(spaces, n, count=WISHES):
    return random.Random(n).sample(spaces, min(len(spaces), count))


def nearer_spaces(n):
    return some_of(range(n), n)


def next_zone(n):
    size = UNITS // 6
    first = (n // size + 1) % 6 * size
    return range(first, first + size)


def six_zones(n):
    """Each zone wants the next one's spaces, so every ring is one too long."""
    return some_of(next_zone(n), n)


def sparse_zones(n):
    """The same, but just one unit in five takes part, with 20 wishes."""
    return some_of(next_zone(n)[::5], n, count=20) if n % 5 == 0 else []


def one_shortcut(n):
    """Everyone could swap with U0, until the first offer leaves only the six zones."""
    return range(1, UNITS) if n == 0 else [0] + [other for other in six_zones(n) if other != 0]


def scattered_pairs(n):
    """Two of every ten can swap. Their offer leaves a third with only nearer spaces to try."""
    if n % 10 == 0:
        return [n + 1, n + 2]
    return [n - n % 10] + nearer_spaces(n - n % 10)


write_roster(numbered_spaces(range(UNITS)))
subprocess.run([PROGRAM, "lot", "init", "roster.csv"], check=True)
shapes = [
    (nearer_spaces, 0),
    (six_zones, 0),
    (sparse_zones, 0),
    (one_shortcut, 1),
    (scattered_pairs, 1500),
]
failed = [shape.__name__ for shape, offered in shapes if not is_swept_in_time(shape, offered)]
assert not failed, failed
