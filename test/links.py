#!/usr/bin/env python3
"""Gives the built program a plan whose usual name is a link."""
import json
import os

from planner import Planner, saved_pads, write_site

pad = {"x": 200, "y": 175, "width": 100, "length": 100, "height": 101, "side_slope": 2}
write_site("s.csv", 400, 0, lambda x, y: 100, [pad])
os.rename("s.csv.plan.json", "bid1.json")
os.symlink("bid1.json", "s.csv.plan.json")

# It opens, but can't be saved.
with Planner("s.csv") as planner:
    planner.wait_for(r"Fill 385\.3 cy")
    planner.press("ap", r"(?s)\(not saved\).*The plan wasn't saved")
    assert len(saved_pads("s.csv")) == 1

# It's saved by its own name.
with Planner("s.csv --plan bid1.json") as planner:
    planner.wait_for("Haul")
    planner.press("ap", "Saved in")
with open("bid1.json") as file:
    assert len(json.load(file)["plan"]["pads"]) == 2
assert os.path.islink("s.csv.plan.json")
