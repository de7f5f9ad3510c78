#!/usr/bin/env python3
"""Runs README.md's examples in order. A text block shows what the command before it prints."""
import os
import re
import subprocess
from pathlib import Path

from helpers import PROGRAM

os.mkdir("bin")
os.symlink(PROGRAM, "bin/swapring")
os.environ["PATH"] = f"{os.path.abspath('bin')}:{os.environ['PATH']}"


def run(commands):
    done = subprocess.run(["sh", "-ec", commands], capture_output=True, encoding="utf-8")
    assert done.returncode == 0 and not done.stderr, (commands, done.stderr)
    return done.stdout


readme = (Path(__file__).resolve().parent.parent / "README.md").read_text(encoding="utf-8")
blocks = re.findall(r"^```(sh|text)\n(.*?)^```$", readme, flags=re.MULTILINE | re.DOTALL)
assert blocks
for kind, block in blocks:
    if kind == "sh":
        *earlier, last = block.splitlines()
        run("\n".join(earlier))
        printed = run(last)
    else:
        assert printed == block, (last, printed)
