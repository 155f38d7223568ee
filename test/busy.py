#!/usr/bin/env python3
"""Types while the built program is busy. A simulated machine can't, since work takes no time there."""
import termios
import time

from planner import Planner, saved_pads, write_site

# A `p` that was pressed before the warning was drawn, or just after, keeps the other window's pads.
lot = {"x": 600, "y": 600, "width": 1000, "length": 1000, "height": 106}
buildings = [{"x": 220 + 190 * i, "y": 220 + 190 * j, "width": 50, "length": 40, "height": 107}
             for i in range(5) for j in range(5)]
write_site("shared.csv", 1200, 0, lambda x, y: 100 + x / 100, [lot] + buildings)
with Planner("shared.csv") as first, Planner("shared.csv") as second:
    first.wait_for("Haul")
    second.wait_for("Haul")
    first.press("aaap", "Saved in")
    second.type("gb")
    for _ in range(2):
        time.sleep(0.1)
        second.type("p")
    assert second.wait_for("has changed|Saved in")[0] == "has changed"

    # These keys arrive together, and the work between them doesn't count toward the second.
    second.type("+b+b+bkp")
    second.wait_for("Shrinkage 1%")
    second.type("p")
    second.watch(3)
    assert len(saved_pads("shared.csv")) == 29

    second.type("p")
    second.wait_for("Saved in")
    assert len(saved_pads("shared.csv")) == 26

# Nor does a second count while the terminal takes no output.
for keys in ["p", "qy"]:
    write_site("stalled.csv", 400, 0, lambda x, y: 100, [])
    with Planner("stalled.csv") as planner:
        planner.wait_for("Haul")
        planner.press("k", "not saved")
        write_site("stalled.csv", 400, 0, lambda x, y: 100, [lot])
        planner.set_flow(termios.TCOOFF)
        planner.type(keys)
        time.sleep(4)
        planner.type("p")
        time.sleep(1)
        planner.set_flow(termios.TCOON)
        planner.watch(1)
        assert len(saved_pads("stalled.csv")) == 1
        planner.watch(2)
        planner.type("p")
        planner.wait_for("Saved in")
