#!/usr/bin/env python3
"""Long lists of wishes mustn't slow the terminals down.

A list reads every wish once, so it's the yardstick.
"""
import subprocess

from helpers import PROGRAM, seconds_used, write_roster, write_wishes

SPACES = [f"지하2층-{n:05}" for n in range(15_000)]
MAX_LISTS = 4  # How many lists' worth of time one command may take.


def timed(*words):
    before = seconds_used()
    subprocess.run([PROGRAM, "lot", *words], check=True, stdout=subprocess.DEVNULL)
    return seconds_used() - before


def is_quick(*words):
    taken, yardstick = timed(*words), timed("list")
    print(f"{words[0]} took {taken:.2f} s, and a list {yardstick:.2f} s")
    return taken <= MAX_LISTS * yardstick


def no_command_is_slowed_by_the_most_wishes():
    commands = [
        ["post", "U0", *SPACES[1:]],
        ["post", "U0", *reversed(SPACES[1:])],
        ["search", "U0"],
        ["post", f"U{len(SPACES) - 1}", SPACES[0]],
        ["show", "U0"],
        ["need", "U0", "yes"],
        ["mark", SPACES[-1], "yes"],
        ["confirm", "U0", SPACES[-1]],
        ["withdraw", "U0", *SPACES[1:]],
    ]
    slow = [words[0] for words in commands if not is_quick(*words)]
    assert not slow, slow


def other_peoples_wishes_dont_slow_a_search():
    for n in range(10, 30):  # These residents would take almost any space.
        write_wishes(n, SPACES[30:])
    assert is_quick("search", "U9")


write_roster(SPACES)
timed("init", "roster.csv")
no_command_is_slowed_by_the_most_wishes()
other_peoples_wishes_dont_slow_a_search()
