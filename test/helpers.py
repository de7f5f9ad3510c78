"""What the scripts share. In their rosters, unit number n is called Un."""
import json
import os
import resource

PROGRAM = os.environ["PROGRAM"]


def seconds_used():
    """The processor time of the commands that have ended.

    The scripts judge speed by this, since a slow disk or a busy machine changes it least.
    """
    usage = resource.getrusage(resource.RUSAGE_CHILDREN)
    return usage.ru_utime + usage.ru_stime


def numbered_spaces(numbers):
    return [f"S{n}" for n in numbers]


def write_roster(spaces, accessible=(), in_need=()):
    """Writes roster.csv, in which Un has spaces[n]. The other arguments list units' numbers."""
    with open("roster.csv", "w", encoding="utf-8") as roster:
        print("unit,space,accessible,needs_accessible", file=roster)
        for n, space in enumerate(spaces):
            answers = ["yes" if n in numbers else "no" for numbers in (accessible, in_need)]
            print(f"U{n}", space, *answers, sep=",", file=roster)


def write_wishes(n, spaces):
    """Leaves Un, in the folder lot, in no ring and with just these wishes.

    That's quicker than posting them, and starts no search.
    """
    # Some disks flush a file that's emptied and written again, so this writes over it.
    with open(f"lot/residents/U{n}.json", "r+", encoding="utf-8") as file:
        record = json.load(file)
        kept = {key: record[key] for key in ("unit", "space", "needs_accessible")}
        file.seek(0)
        file.write(json.dumps({**kept, "wishes": spaces}, ensure_ascii=False))
        file.truncate()
