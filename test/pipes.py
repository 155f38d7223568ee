#!/usr/bin/env python3
"""Gives the built program its survey through a pipe."""
import os

from planner import Planner

for name, elevation in [("a.csv", 100), ("b.csv", 200)]:
    with open(name, "w") as survey:
        survey.writelines(f"{x},{y},{elevation}\n" for x in (0, 400) for y in (0, 350))
os.mkfifo("named")
files = sorted(os.listdir())

# Nothing writes to the named pipe, so it has to be refused before it's read.
for arguments in ["<(cat a.csv)", "<(cat b.csv)", "named"]:
    with Planner(arguments) as planner:
        assert planner.wait_for("--plan|Press a")[0] == "--plan"
        assert planner.process.wait(60) == 1
assert sorted(os.listdir()) == files

with Planner("<(cat a.csv) --plan a.json") as planner:
    planner.wait_for("Press a")
    planner.press("ap", "Saved in")
    planner.type("q")
    assert planner.process.wait(60) == 0
with Planner("<(cat a.csv) --plan a.json") as planner:
    planner.wait_for("1 of 1")
