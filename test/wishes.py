#!/usr/bin/env python3
"""Long lists of wishes mustn't slow the terminals down.

A list reads every wish once, so it's the yardstick. Processor time is compared, since a slow disk or
a busy machine changes that least.
"""
import json
import os
import resource
import subprocess

PROGRAM = os.environ["PROGRAM"]
SPACES = [f"지하2층-{n:05}" for n in range(15_000)]
MAX_LISTS = 4  # How many lists' worth of time one command may take.


def seconds_used():
    usage = resource.getrusage(resource.RUSAGE_CHILDREN)
    return usage.ru_utime + usage.ru_stime


def timed(*words):
    before = seconds_used()
    subprocess.run([PROGRAM, "lot", *words], check=True, stdout=subprocess.DEVNULL)
    return seconds_used() - before


def is_quick(*words):
    taken, yardstick = timed(*words), timed("list")
    print(f"{words[0]} took {taken:.2f} s, and a list {yardstick:.2f} s")
    return taken <= MAX_LISTS * yardstick


def make_folder():
    with open("roster.csv", "w", encoding="utf-8") as roster:
        print("unit,space,accessible,needs_accessible", file=roster)
        for n, space in enumerate(SPACES):
            print(f"U{n},{space},no,no", file=roster)
    timed("init", "roster.csv")


def no_command_is_slowed_by_the_most_wishes():
    commands = [
        ["post", "U0", *SPACES[1:]],
        ["post", "U0", *reversed(SPACES[1:])],
        ["search", "U0"],
        ["post", f"U{len(SPACES) - 1}", SPACES[0]],
        ["show", "U0"],
        ["need", "U0", "yes"],
        ["mark", SPACES[-1], "yes"],
        ["confirm", "U0", SPACES[-1]],
        ["withdraw", "U0", *SPACES[1:]],
    ]
    slow = [words[0] for words in commands if not is_quick(*words)]
    assert not slow, slow


def other_peoples_wishes_dont_slow_a_search():
    # These residents would take almost any space. Writing that is quicker than posting it.
    for n in range(10, 30):
        with open(f"lot/residents/U{n}.json", "r+", encoding="utf-8") as file:
            record = {**json.load(file), "wishes": SPACES[30:]}
            file.seek(0)
            json.dump(record, file, ensure_ascii=False)
    assert is_quick("search", "U9")


make_folder()
no_command_is_slowed_by_the_most_wishes()
other_peoples_wishes_dont_slow_a_search()
