#!/usr/bin/env python3
"""Gives forged reports to the built program and to audit.py, and both have to refuse them."""
import json

from audit import audit
from trials import box, page_of, run, speech

# The balloon's only place is at (72, 37).
PAGE = page_of([(box(0, 0, 144, 74), [speech(1, 92, 42, [143, 73], id="a")])])


def expect_refused(page, report):
    assert run("check", page, report).returncode == 2, report
    try:
        verdict = audit(page, report)
    except ValueError:
        return
    raise AssertionError(f"the audit said {verdict!r} of {report}")


def impossible(*proof):
    return {"status": "unsolved", "problems": [{"verdict": "impossible", "balloons": ["a"], "proof": list(proof)}]}


# Splits between whole numbers drop the centers at 71 and 72, and leave only empty boxes.
EMPTY = {"no_room": 0}
expect_refused(PAGE, impossible({"split": [0, "x", 70.5]}, EMPTY, {"split": [0, "x", 71.25]}, EMPTY, EMPTY))


def with_one_fraction(value):
    """Yields a copy for each number in the value, in which that number is a hair larger."""
    if isinstance(value, int):
        yield value + 2**-20
    elif isinstance(value, list):
        for at, item in enumerate(value):
            yield from (value[:at] + [changed] + value[at + 1 :] for changed in with_one_fraction(item))
    elif isinstance(value, dict):
        for key, item in value.items():
            yield from (value | {key: changed} for changed in with_one_fraction(item))


# Every test is exact only on whole numbers, so a fraction is refused wherever it is, in either file.
BLOCKED = PAGE | {"faces": [{"outline": [[70, 30], [80, 30], [80, 40]]}]}
for page, verdict in [(PAGE, "solved"), (BLOCKED, "impossible")]:
    report = json.loads(run("solve", page).stdout)
    assert audit(page, report) == verdict
    for forged in with_one_fraction([page, report]):
        expect_refused(*forged)
