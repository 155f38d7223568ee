"""Drives the built program on a terminal of its own, for the scripts in this folder."""
import contextlib
import fcntl
import json
import os
import pty
import random
import re
import select
import struct
import subprocess
import termios
import time

# What a plan file multiplies each of a pad's settings by. Scripts give them as the screen shows them.
SCALES = {
    **dict.fromkeys(["x", "y", "width", "length", "height", "paving"], 1000),  # feet
    **dict.fromkeys(["tilt_east", "tilt_north"], 10),  # percent
    "side_slope": 100,  # run to rise, so 2 is 2:1
}


class Planner:
    def __init__(self, arguments):
        self.terminal, child_side = pty.openpty()
        fcntl.ioctl(self.terminal, termios.TIOCSWINSZ, struct.pack("HHHH", 60, 200, 0, 0))
        self.process = subprocess.Popen(
            ["bash", "-c", f'exec "$PROGRAM" {arguments}'],
            stdin=child_side, stdout=child_side, stderr=child_side,
        )
        self.device = os.ttyname(child_side)
        os.close(child_side)

    def __enter__(self):
        return self

    def __exit__(self, *_):
        self.process.kill()
        self.process.wait()

    def type(self, keys):
        os.write(self.terminal, keys.encode())

    def press(self, keys, pattern):
        """Types the keys, then Ctrl-L to have everything drawn again, and waits for the pattern."""
        if keys:
            self.type(keys + "\x0c")
        return self.wait_for(pattern)

    def set_flow(self, action):
        """Has the terminal stop or start taking output, as a stalled connection would."""
        device = os.open(self.device, os.O_RDWR | os.O_NOCTTY)
        termios.tcflow(device, action)
        os.close(device)

    def watch(self, seconds):
        """Takes what's drawn until nothing has been for this long."""
        while select.select([self.terminal], [], [], seconds)[0]:
            os.read(self.terminal, 1 << 20)

    def wait_for_exit(self, seconds=120):
        """Takes what's drawn until the program closes the terminal, and returns its exit code."""
        with contextlib.suppress(OSError):
            while select.select([self.terminal], [], [], seconds)[0] and os.read(self.terminal, 1 << 20):
                pass
        return self.process.wait(seconds)

    def wait_for(self, pattern, seconds=120):
        start, output = time.time(), b""
        while True:
            text = re.sub(r"(\x1b\[[0-9;?]*[a-zA-Z]| )+", " ", output.decode(errors="replace"))
            match = re.search(pattern, text)
            if match:
                print(f"{time.time() - start:5.2f} s: {match[0][-80:]}")
                return match
            left = max(start + seconds - time.time(), 0)
            assert select.select([self.terminal], [], [], left)[0], f"didn't see {pattern} in {seconds} s"
            output += os.read(self.terminal, 1 << 20)


def write_site(name, side, shots, elevation, pads, topsoil=0, shrinkage=0):
    """Writes a square survey of scattered shots, and a plan for it. The topsoil is in feet."""
    rng = random.Random(1)
    points = {(0, 0), (side, 0), (0, side), (side, side)}
    points |= {(round(rng.uniform(0, side), 2), round(rng.uniform(0, side), 2)) for _ in range(shots)}
    with open(name, "w") as survey:
        survey.writelines(f"{x},{y},{elevation(x, y):.3f}\n" for x, y in points)
    pads = [{key: round(value * SCALES[key]) for key, value in pad.items()} for pad in pads]
    plan = {"pads": pads, "shrinkage": shrinkage, "topsoil": round(topsoil * 1000)}
    with open(f"{name}.plan.json", "w") as file:
        json.dump({"units": "feet", "plan": plan}, file)


def number(match):
    return float(match[1].replace(",", ""))


def saved_pads(survey):
    with open(f"{survey}.plan.json") as file:
        return json.load(file)["plan"]["pads"]
