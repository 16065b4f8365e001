#!/usr/bin/env python3
"""Gives hand-made chains to the built program and to audit.py, and both have to judge them alike."""
import json
import math
import os
import subprocess
from collections import Counter
from heapq import heappop, heappush
from pathlib import Path
from random import Random
from xml.etree import ElementTree

from audit import audit
from picture import check_picture, color_at


def run(*arguments):
    return subprocess.run([os.environ["PROGRAM"], *arguments], capture_output=True, text=True)


def rectangle(left, top, right, bottom):
    return [[left, top], [right, top], [right, bottom], [left, bottom]]


def speech(name, turn, speaker, **more):
    return {"id": name, "turn": turn, "width": 92, "height": 42, "speaker": speaker} | more


def page_of(speeches, *faces):
    panel = {"outline": rectangle(0, 0, 600, 400), "speeches": speeches}
    return {"panels": [panel], "faces": [{"outline": face} for face in faces]}


def box_around(points):
    normals = [(0, -1), (1, 0), (0, 1), (-1, 0)]
    return [{"a": a, "b": b, "c": max(a * x + b * y for x, y in points) + 1} for a, b in normals]


def balloon(name, x, y, tail=None, link=None, rx=71, ry=36):
    """A tail is its base and then its tip, and a link is p, q, r and s. The evidence is boxes."""
    made = {"id": name, "ellipse": {"center": [x, y], "rx": rx, "ry": ry}}
    evidence = {"ellipse": box_around([[x - rx, y - ry], [x + rx, y + ry]])}
    if tail:
        made["tail"], evidence["tail"] = {"base": tail[:2], "tip": tail[2]}, box_around(tail)
    if link:
        made["link"], evidence["link"] = {"from": link[:2], "to": link[2:]}, box_around(link)
    return made | {"evidence": evidence}


def judge(page, *balloons):
    """Returns the faults that `check` finds."""
    report = {"status": "solved", "balloons": list(balloons)}
    Path("page.json").write_text(json.dumps(page))
    Path("report.json").write_text(json.dumps(report))
    checked, drawn = (run(command, "page.json", "report.json") for command in ("check", "draw"))
    try:
        audit(page, report)
    except ValueError:
        assert (checked.returncode, checked.stdout) == (drawn.returncode, drawn.stdout) == (1, ""), report
    else:
        assert checked.returncode == drawn.returncode == 0, (checked.stderr, report)
        assert checked.stdout == f"verified: {len(balloons)} balloons, and every rule holds\n"
        check_picture(page, report, drawn.stdout)
    return [line.removeprefix("balloons: rejected: ") for line in checked.stderr.splitlines()]


def tail_under(x, y):
    return [[x - 8, y + 30], [x + 8, y + 30], [x, y + 84]]


FACE = rectangle(260, 150, 340, 230)
SPEECHES = [speech("a", 1, [300, 200]), speech("b", 2, [300, 200], joined=True)]
PAIR = page_of(SPEECHES, FACE)
TAIL, LINK = tail_under(300, 60), [[166, 54], [166, 66], [234, 54], [234, 66]]
A, B = balloon("a", 100, 60), balloon("b", 300, 60, TAIL, LINK)

assert judge(PAIR, A, B) == []
assert judge(PAIR, A, balloon("b", 300, 60, TAIL)) == ['"b" is joined, but has no link']

tailed = balloon("a", 100, 60, [[130, 88], [138, 80], [254, 168]])
lines = B["evidence"]["ellipse"] + [{"a": -1, "b": 1, "c": -160}]
faults = judge(PAIR, tailed, B | {"evidence": B["evidence"] | {"ellipse": lines}})
assert faults == [""""a" and "b" both have a tail, though they're in one chain"""]

grazed = page_of(SPEECHES, FACE, [[200, 66], [215, 120], [185, 120]])
assert judge(grazed, A, B) == ['the link of "b" may cover face 2']

interrupted = page_of([*SPEECHES, speech("c", 3, [200, 20], width=40, height=20)], FACE)
crossing = balloon("c", 200, 140, [[194, 124], [206, 124], [200, 26]], rx=34, ry=20)
assert judge(interrupted, A, B, crossing) == ['the tail of "c" may touch the link of "b"']

for part in ("tail", "link"):
    faults = judge(PAIR, A | {"evidence": A["evidence"] | {part: []}}, B)
    assert faults == [f'"a" has evidence for a {part}, but no {part}']
    others = {name: lines for name, lines in B["evidence"].items() if name != part}
    assert judge(PAIR, A, B | {"evidence": others})[0] == f'the {part} of "b" may leave its panel'

# This chain runs from right to left, has its tail on its first balloon, and has a gap in its turns.
chain = [speech(name, turn, [500, 200], joined=turn > 1) for name, turn in zip("abc", [1, 2, 5])]
reply = speech("d", 6, [100, 330], joined=False)
manga = page_of([*chain, reply], rectangle(460, 150, 540, 230), rectangle(60, 280, 140, 360))
assert not judge(
    manga | {"direction": "right_to_left"},
    balloon("a", 500, 60, tail_under(500, 60)),
    balloon("b", 320, 60, link=[[434, 54], [434, 66], [386, 54], [386, 66]]),
    balloon("c", 320, 160, link=[[314, 92], [326, 92], [314, 128], [326, 128]]),
    balloon("d", 100, 190, tail_under(100, 190)),
)

# These are hard to draw. They end on the rims, cross all the words, skim the tops, and are very thin.
HARD_LINKS = [
    [[170, 54], [170, 66], [230, 54], [230, 66]],
    [[30, 54], [30, 66], [370, 54], [370, 66]],
    [[100, 24], [100, 36], [300, 24], [300, 36]],
    [[166, 60], [166, 61], [234, 60], [234, 61]],
]
for link in HARD_LINKS:
    assert judge(PAIR, A, balloon("b", 300, 60, TAIL, link)) == []

# This link leaves a flat balloon far from its center.
flat = page_of([SPEECHES[0] | {"width": 260, "height": 4}, SPEECHES[1] | {"height": 10}], FACE)
drop = [[294, 25], [308, 24], [294, 48], [308, 48]]
low = balloon("b", 300, 60, [[292, 70], [308, 70], [300, 144]], drop, ry=13)
assert judge(flat, balloon("a", 195, 18, rx=190, ry=9), low) == []


def any_end(rng, center_x):
    x, y = center_x + rng.randint(-72, 72), rng.randint(22, 92)
    return [[x, y], [x + rng.randint(-10, 10), y + rng.randint(-2, 15)]]


links = [any_end(rng, 100) + any_end(rng, 300) for rng in map(Random, range(150))]
passed = Counter(not judge(PAIR, A, balloon("b", 300, 60, TAIL, link)) for link in links)
assert passed[True] >= 30 and passed[False] >= 30, passed


def last_chain():
    return ElementTree.fromstring(run("draw", "page.json", "report.json").stdout)[1][-1]


def is_one_white_shape(group, start, end):
    """Whether steps of one unit lead between the two points, all on white."""
    seen, frontier = {start}, [(0, start)]
    while frontier and end not in seen:
        _, (x, y) = heappop(frontier)
        for point in {(x + dx, y + dy) for dx in (-1, 0, 1) for dy in (-1, 0, 1)} - seen:
            seen.add(point)
            if color_at(group, point) == "white":
                heappush(frontier, (math.dist(point, end), point))
    return end in seen


# A smaller block of text gets the same ellipse with a thick outline, so the hard links can be used again.
for line, width, height in [(3, 89, 39), (12, 76, 26)]:
    thick = page_of([said | {"width": width, "height": height} for said in SPEECHES], FACE)
    thick["style"] = {"outline_width": line}
    for link in [LINK, *HARD_LINKS[:3]]:
        assert judge(thick, A, balloon("b", 300, 60, TAIL, link)) == []
        group = last_chain()
        assert is_one_white_shape(group, (100, 60), (300, 60)), link
        assert [color_at(group, (29 + line + more, 60)) for more in (-0.05, 0.05)] == ["black", "white"], link
    passed = Counter(not judge(thick, A, balloon("b", 300, 60, TAIL, link)) for link in links[:60])
    assert passed[True] >= 10, passed

thick = page_of([SPEECHES[0] | {"width": 254, "height": 1}, SPEECHES[1] | {"width": 89, "height": 7}], FACE)
thick["style"] = {"outline_width": 3}
assert judge(thick, balloon("a", 195, 18, rx=188, ry=9), low) == []
group = last_chain()
assert all(color_at(group, (x, y)) == "white" for x in (299, 301, 303) for y in range(18, 60))
