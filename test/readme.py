#!/usr/bin/env python3
"""Runs the example in README.md with the built program, to see that it prints what's shown."""
import os
import re
import subprocess
import sys
from pathlib import Path

PROJECT = Path(__file__).resolve().parent.parent
os.mkdir("out")
os.symlink(os.path.abspath(os.environ["PROGRAM"]), "out/marker")
os.symlink(PROJECT / "examples", "examples")


def without_times(text):
    return re.sub(r" at \S+Z", "", text).rstrip()


# A command follows a dollar sign, and what it prints is indented below it.
readme = (PROJECT / "README.md").read_text(encoding="utf-8")
steps = re.findall(r"^    \$ (.*)\n((?:    [^$].*\n|\n)*)", readme, re.MULTILINE)
if not steps or "grades" not in steps[-1][0]:
    sys.exit("the example should end with the grades")

for command, indented in steps:
    shown = re.sub(r"(?m)^    ", "", indented)
    printed = subprocess.check_output(command.split(), stderr=subprocess.STDOUT, text=True)
    if without_times(printed) != without_times(shown):
        sys.exit(f"{command} printed:\n{printed}\nbut README.md shows:\n{shown}")
