#!/usr/bin/env python3
"""Runs real processes of $PROGRAM against each other, under the kernel's real locks and signals."""
import fcntl
import random
import re
import subprocess
import time
from concurrent.futures import ThreadPoolExecutor

from helpers import PROGRAM, numbered_spaces, write_roster

PATIENT = "--wait=5m"  # A slow machine mustn't look like a held lock.


def start(folder, *words):
    return subprocess.Popen(
        [PROGRAM, folder, *words], stdout=subprocess.PIPE, stderr=subprocess.PIPE, text=True
    )


def finish(process):
    process.communicate()
    return process.returncode


def run(folder, *words):
    process = start(folder, PATIENT, *words)
    output, errors = process.communicate()
    assert process.returncode == 0 and not errors, (words, errors)
    return output


def make(folder, count):
    """Unit Un has space Sn. The first two spaces are accessible, and U0 needs that."""
    write_roster(numbered_spaces(range(count)), accessible=[0, 1], in_need=[0])
    run(folder, "init", "roster.csv")


def spaces(folder):
    return [line.split(",")[1] for line in run(folder, "list").splitlines()[1:]]


def make_ring_but_one(folder):
    """U2, U3 and U4 are in a ring that lacks only U4's confirmation."""
    make(folder, 5)
    for command in ["post U2 S3", "post U3 S4", "post U4 S2", "confirm U2 S3", "confirm U3 S4"]:
        run(folder, *command.split())


UNMOVED = ["S0", "S1", "S2", "S3", "S4"]
MOVED = ["S0", "S1", "S3", "S4", "S2"]


def a_held_record_stops_only_those_who_need_it():
    make_ring_but_one("held")
    with open("held/locks", "r+") as locks:
        fcntl.lockf(locks, fcntl.LOCK_EX, 1, 3)
        assert finish(start("held", "--wait=50ms", "confirm", "U4", "S2")) == 4
        assert finish(start("held", "--wait=50ms", "list")) == 4
        assert finish(start("held", "--wait=50ms", "mark", "S1", "no")) == 4
        assert "In a ring of 2" not in run("held", "post", "U0", "S1")
        assert "In a ring of 2" in run("held", "post", "U1", "S0")
        waiter = start("held", PATIENT, "confirm", "U4", "S2")
        time.sleep(0.2)
        assert waiter.poll() is None
    assert finish(waiter) == 0
    assert spaces("held") == MOVED


def a_withdrawal_or_the_last_confirmation_wins():
    for attempt in range(30):
        folder = f"race{attempt}"
        make_ring_but_one(folder)
        commands = [("confirm", "U4", "S2"), ("withdraw", "U2")]
        if attempt % 2:
            commands.reverse()
        processes = {words[0]: start(folder, PATIENT, *words) for words in commands}
        outcome = (finish(processes["confirm"]), finish(processes["withdraw"]), spaces(folder))
        assert outcome in [(0, 1, MOVED), (1, 0, UNMOVED)], outcome


def a_sweep_or_the_last_confirmation_wins():
    for attempt in range(30):
        folder = f"sweep{attempt}"
        make_ring_but_one(folder)
        commands = [("confirm", "U4", "S2"), ("sweep", "--today=2999-01-01")]
        if attempt % 2:
            commands.reverse()
        processes = {words[0]: start(folder, PATIENT, *words) for words in commands}
        swept = processes["sweep"].communicate()[0]
        confirmed = finish(processes["confirm"])
        outcome = (confirmed, spaces(folder), "Paused" in run(folder, "show", "U4"), swept)
        assert outcome in [
            (0, MOVED, False, "Swept: 0 expired, 0 offered.\n"),
            (1, UNMOVED, True, "Expired: U4 U2 U3. Paused: U4.\nSwept: 1 expired, 0 offered.\n"),
        ], outcome


def a_mark_or_the_last_confirmation_wins():
    for attempt in range(30):
        folder = f"mark{attempt}"
        make_ring_but_one(folder)
        run(folder, "mark", "S3", "yes")
        run(folder, "need", "U2", "yes")
        commands = [("confirm", "U4", "S2"), ("mark", "S3", "no")]
        if attempt % 2:
            commands.reverse()
        processes = {words[0]: start(folder, PATIENT, *words) for words in commands}
        outcome = (finish(processes["confirm"]), finish(processes["mark"]), spaces(folder))
        assert outcome in [(0, 1, MOVED), (0, 0, UNMOVED)], outcome


def marks_that_race_and_get_killed_leave_the_folder_sound():
    make_ring_but_one("marks")

    def office(n):
        """Marks one space over and over, and checks that nobody else's mark undoes it."""
        rng = random.Random(n)
        for _ in range(40):
            answer = rng.choice(["yes", "no"])
            process = start("marks", PATIENT, "mark", f"S{n}", answer)
            is_killed = rng.random() < 0.5
            if is_killed:
                time.sleep(rng.random() * 0.01)
                process.kill()
            code = finish(process)
            assert code == 0 or (is_killed and code == -9), code
            run("marks", "search", f"U{n}")
            row = run("marks", "list").splitlines()[n + 1]
            assert code != 0 or row == f"U{n},S{n},{answer},no", row

    with ThreadPoolExecutor(4) as pool:
        list(pool.map(office, range(1, 5)))
    for answer in ["U4 S2", "U2 S3", "U3 S4"]:  # The marks took the earlier confirmations away.
        assert spaces("marks") == UNMOVED
        run("marks", "confirm", *answer.split())
    assert spaces("marks") == MOVED


def busy_terminals_that_get_killed_keep_the_rules():
    count = 8
    make("crowd", count)

    def terminal(unit):
        """Acts for one resident, and returns how often they moved."""
        rng = random.Random(unit)
        own, agreed, moves = f"S{unit}", set(), 0
        for _ in range(120):
            status = run("crowd", "show", f"U{unit}")
            now = re.search(r"has space (S\d+)", status)[1]
            if now != own:
                assert now in agreed, (unit, own, now, agreed)
                own, agreed, moves = now, set(), moves + 1

            offer = re.search(r"To agree: confirm \S+ (\S+)", status)
            if rng.random() < 0.1:
                words = ["withdraw", f"U{unit}"]
            elif offer:
                words = ["confirm", f"U{unit}", offer[1]]
                agreed.add(offer[1])
            else:
                words = ["post", f"U{unit}", f"S{rng.randrange(count)}"]

            process = start("crowd", PATIENT, *words)
            is_killed = rng.random() < 0.25
            if is_killed:
                time.sleep(rng.random() * 0.01)
                process.kill()
            code = finish(process)
            assert code in (0, 1) or (is_killed and code == -9), (words, code)
            if words[0] == "withdraw" and code == 0:
                now = re.search(r"has space (S\d+)", run("crowd", "show", f"U{unit}"))[1]
                assert now == own, (unit, own, now)
                agreed = set()

            if unit == 0:
                held = spaces("crowd")
                assert sorted(held) == [f"S{n}" for n in range(count)], held
                assert held[0] in ("S0", "S1"), held
        return moves

    with ThreadPoolExecutor(count) as pool:
        moves = sum(pool.map(terminal, range(count)))
    assert moves > 0
    assert sorted(spaces("crowd")) == [f"S{n}" for n in range(count)]
    print(moves, "moves")


a_held_record_stops_only_those_who_need_it()
a_withdrawal_or_the_last_confirmation_wins()
a_sweep_or_the_last_confirmation_wins()
a_mark_or_the_last_confirmation_wins()
marks_that_race_and_get_killed_leave_the_folder_sound()
busy_terminals_that_get_killed_keep_the_rules()
