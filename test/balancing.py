#!/usr/bin/env python3
"""Times `b` on the plans that are hardest for it, and checks that the screen says it's working."""
from pathlib import Path

from planner import Planner, saved_pads, write_site

# A tilted lot has 30 buildings whose slopes are gentler than its tilt, so each splits its heights.
lot = {"x": 600, "y": 600, "width": 700, "length": 500, "height": 137, "tilt_east": 6, "side_slope": 2}
buildings = [{"x": 350 + 100 * i, "y": 440 + 80 * j, "width": 60, "length": 40,
              "height": 123 + 6.1 * i + 0.1 * j, "side_slope": 20}
             for i in range(6) for j in range(5)]


def open_tilted(others):
    write_site("tilted.csv", 1200, 0, lambda x, y: 100 + 0.06 * x, [lot] + buildings + others, shrinkage=15)
    return Planner("tilted.csv")


with open_tilted([]) as planner:
    planner.wait_for("Haul")
    planner.watch(0.5)
    before = saved_pads("tilted.csv")
    planner.type("bp")
    planner.wait_for("Balancing", seconds=1)
    planner.wait_for("(?s)BALANCED.*Saved in", seconds=36)
    after = saved_pads("tilted.csv")
    before[0]["height"] = after[0]["height"]
    assert [{key: now[key] for key in was} for was, now in zip(before, after)] == before

# Ctrl-C waits for `b`, and then quits without saving.
with open_tilted([]) as planner:
    planner.wait_for("Haul")
    before = Path("tilted.csv.plan.json").read_bytes()
    planner.type("b")
    planner.wait_for("Balancing")
    planner.type("\x03")
    assert planner.wait_for_exit() == 130
    assert Path("tilted.csv.plan.json").read_bytes() == before

# `b` is quick for any other group there too, or if a mound leaves no height that balances.
mound = {**lot, "y": 160, "length": 160, "height": 336, "side_slope": 0.25}
for others, keys, answer in [
    ([], "g", "The site balances"),
    ([], "\t" * 14, "The site balances"),
    ([mound], "", "No workable height"),
]:
    with open_tilted(others) as planner:
        planner.press(keys, "Haul")
        planner.watch(0.5)
        planner.type("b")
        planner.wait_for("Balancing", seconds=1)
        planner.wait_for(answer, seconds=60)
