#!/usr/bin/env python3
"""Times the built program on a crowded panel, with and without things that are nowhere near it."""
import json
import math
import os
import subprocess
from pathlib import Path


def oval(x, y, corners):
    angles = [math.tau * corner / corners for corner in range(corners)]
    return {"outline": [[round(x + 180 * math.cos(a)), round(y + 240 * math.sin(a))] for a in angles]}


# The search gives up on these, and the refuter then spends its whole budget.
SIZES = [(456, 240), (552, 196), (368, 176), (488, 204), (460, 180), (480, 188), (508, 168)]
CROWDED = {
    "outline": [[0, 0], [1920, 0], [1920, 1520], [0, 1520]],
    "speeches": [
        {"id": f"s{turn}", "turn": turn, "width": width, "height": height, "speaker": [520 + 880 * (turn % 2), 1260]}
        for turn, (width, height) in enumerate(SIZES)
    ],
}


def solve(panels=(), faces=()):
    faces = [oval(520, 1160, 10), oval(1400, 1160, 10), *faces]
    Path("page.json").write_text(json.dumps({"panels": [CROWDED, *panels], "faces": faces}))
    solved = subprocess.run([os.environ["PROGRAM"], "solve", "page.json"], capture_output=True, timeout=100)
    assert solved.returncode == 4, solved
    return solved.stdout


solve(faces=[oval(960, 2000 + 500 * row, 1000) for row in range(22)])
