#!/usr/bin/env python3
"""Gives forged reports to the built program and to audit.py, and both have to refuse them."""
import json
import os
import subprocess
from pathlib import Path

from audit import audit

# The balloon's only place is at (72, 37).
PAGE = {
    "panels": [
        {
            "outline": [[0, 0], [144, 0], [144, 74], [0, 74]],
            "speeches": [{"id": "a", "turn": 1, "width": 92, "height": 42, "speaker": [143, 73]}],
        }
    ],
    "faces": [],
}


def run(*arguments):
    return subprocess.run([os.environ["PROGRAM"], *arguments], capture_output=True, text=True)


def expect_refused(page, report):
    Path("page.json").write_text(json.dumps(page))
    Path("report.json").write_text(json.dumps(report))
    assert run("check", "page.json", "report.json").returncode == 2, report
    try:
        verdict = audit(page, report)
    except ValueError:
        return
    raise AssertionError(f"the audit said {verdict!r} of {report}")


def impossible(*proof):
    return {"status": "unsolved", "problems": [{"verdict": "impossible", "balloons": ["a"], "proof": list(proof)}]}


# Splits between whole numbers drop the centers at 71 and 72, and leave only empty boxes.
EMPTY = {"no_room": 0}
expect_refused(PAGE, impossible({"split": [0, "x", 70.5]}, EMPTY, {"split": [0, "x", 71.25]}, EMPTY, EMPTY))
