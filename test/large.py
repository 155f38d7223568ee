#!/usr/bin/env python3
"""Runs the built program on large and extreme surveys, and checks its answers against geometry."""
import json
import math
import os

from planner import Planner, number, write_site

# A pad in the middle of an even hillside balances at the height of the ground there.
shots = int(os.environ.get("SHOTS", 200_000))
pad = {"x": 600, "y": 600, "width": 700, "length": 500, "height": 140}
write_site("hill.csv", 1200, shots, lambda x, y: 100 + x / 25 + y / 50, [pad])
with Planner("hill.csv") as planner:
    planner.press("", "Haul in")
    assert abs(number(planner.press("b", r"pad at ([\d.]+) ft")) - 136) <= 0.001
    planner.press("2", r"cut 18\.9")  # 19 at the corner, which is a foot from a cell's center
    planner.press("3", "at north 600")
    planner.press("p", "Saved in")

# A lot is cut just deep enough to make the fill for a building on it.
building = {"x": 600, "y": 600, "width": 200, "length": 100, "height": 102}
write_site("lot.csv", 1200, 100, lambda x, y: 100, [{**pad, "height": 99}, building])
with Planner("lot.csv") as planner:
    planner.press("", "Haul out")

    # By geometry, the building and its slopes are 46,850 cubic feet above a lot at 99.866.
    assert abs(number(planner.press("b", r"pad at ([\d.]+) ft")) - 99.866) <= 0.002

# The building's gentle slope meets its filled lot, and adds nothing to the lot's banks. So the fill
# is two blocks, each with four wedges and a cone.
drained = {**building, "height": 108.5, "side_slope": 20}
write_site("drained.csv", 1200, 100, lambda x, y: 100, [{**pad, "height": 108}, drained])
with Planner("drained.csv") as planner:
    exact = (8 * (700 * 500 + 1200 * 24 + math.pi * 24**2 / 3)
             + 0.5 * (200 * 100 + 300 * 10 + math.pi * 10**2 / 3)) / 27
    assert abs(number(planner.press("", r"Fill ([\d,.]+) cy")) - exact) < 2

# A lot with 30 buildings is carried to the middle of an even hillside. It balances lower than the
# ground there by what the buildings and their slopes would add, spread across it.
buildings = [{"x": 330 + 100 * (n % 6), "y": 440 + 80 * (n // 6), "width": 60, "length": 40, "height": 141}
             for n in range(30)]
write_site("estate.csv", 1200, 100, lambda x, y: 100 + x / 25 + y / 50, [{**pad, "x": 580}] + buildings)
with Planner("estate.csv") as planner:
    planner.press("", "Together off")
    planner.press("g\x1b[C", "East 600 ft")
    height = number(planner.press("b", r"pad at ([\d.]+) ft"))
    added = 30 * (60 * 40 + 100 * 3 + math.pi * 3**2 / 3)
    assert 136 - added / (700 * 500) < height < 136 - added / (800 * 600)
    planner.press("p", "Saved in")
    with open("estate.csv.plan.json") as file:
        lot, *carried = json.load(file)["plan"]["pads"]
    assert [(pad["x"], pad["height"] - lot["height"]) for pad in carried] == [
        ((building["x"] + 20) * 1000, 1000) for building in buildings
    ]

# On the widest survey allowed, a pad on flat ground is a block, four wedges and a cone.
side, height, reach = 400_000, 50_000, 150_000
pad = {"x": 500_000, "y": 500_000, "width": side, "length": side, "height": height}
write_site("plain.csv", 1_000_000, 100, lambda x, y: 0, [pad])
with Planner("plain.csv") as planner:
    exact = height * (side**2 + 2 * side * reach + math.pi * reach**2 / 3) / 27
    assert abs(number(planner.press("", r"Fill ([\d,.]+) cy")) / exact - 1) < 0.001
    planner.press("b", "pad at 0 ft")

    # A plan that was deleted is written again, with the permissions that any new file gets.
    os.remove("plain.csv.plan.json")
    planner.press("p", "Saved in")
    assert os.stat("plain.csv.plan.json").st_mode == os.stat("plain.csv").st_mode

# With the deepest paving, that pad is dug 6 ft below the stripped ground.
write_site("paved.csv", 1_000_000, 100, lambda x, y: 0, [{**pad, "height": 0, "paving": 10}], topsoil=4)
with Planner("paved.csv") as planner:
    area = side**2
    planner.press("", f"Spare topsoil {4 * area / 27:,.1f} cy")
    planner.press("4", f"Total.*{area:,}.*{6 * area / 27:,.1f}.*{10 * area / 27:,.1f}")
    planner.press("b", "pad at 6 ft")
