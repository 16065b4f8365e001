#!/usr/bin/env python3
"""Gives hand-made chains to the built program and to audit.py, and both have to judge them alike."""
import math
from collections import Counter
from heapq import heappop, heappush
from random import Random
from xml.etree import ElementTree

from audit import audit
from picture import check_picture, color_at
from trials import box, handmade, page_of, run, speech


def one_panel(speeches, *faces):
    return page_of([(box(0, 0, 600, 400), speeches)], faces)


def report_of(balloons):
    return {"status": "solved", "balloons": list(balloons)}


def judge(page, *balloons):
    """Returns the faults that `check` finds."""
    report = report_of(balloons)
    checked, drawn = (run(command, page, report) for command in ("check", "draw"))
    try:
        audit(page, report)
    except ValueError:
        assert (checked.returncode, checked.stdout) == (drawn.returncode, drawn.stdout) == (1, ""), report
    else:
        assert checked.returncode == drawn.returncode == 0, (checked.stderr, report)
        assert checked.stdout == f"verified: {len(balloons)} balloons, and every rule holds\n"
        check_picture(page, report, drawn.stdout)
    return [line.removeprefix("balloons: rejected: ") for line in checked.stderr.splitlines()]


def tail_under(x, y):
    return [[x - 8, y + 30], [x + 8, y + 30], [x, y + 84]]


FACE = box(260, 150, 340, 230)
SPEECHES = [speech(1, 92, 42, [300, 200], id="a"), speech(2, 92, 42, [300, 200], id="b", joined=True)]
PAIR = one_panel(SPEECHES, FACE)
TAIL, LINK = tail_under(300, 60), [[166, 54], [166, 66], [234, 54], [234, 66]]
A, B = handmade("a", 100, 60), handmade("b", 300, 60, TAIL, LINK)

assert judge(PAIR, A, B) == []
assert judge(PAIR, A, handmade("b", 300, 60, TAIL)) == ['"b" is joined, but has no link']

tailed = handmade("a", 100, 60, [[130, 88], [138, 80], [254, 168]])
lines = B["evidence"]["ellipse"] + [{"a": -1, "b": 1, "c": -160}]
faults = judge(PAIR, tailed, B | {"evidence": B["evidence"] | {"ellipse": lines}})
assert faults == [""""a" and "b" both have a tail, though they're in one chain"""]

grazed = one_panel(SPEECHES, FACE, [[200, 66], [215, 120], [185, 120]])
assert judge(grazed, A, B) == ['the link of "b" may cover face 2']

interrupted = one_panel([*SPEECHES, speech(3, 40, 20, [200, 20], id="c")], FACE)
crossing = handmade("c", 200, 140, [[194, 124], [206, 124], [200, 26]], rx=34, ry=20)
assert judge(interrupted, A, B, crossing) == ['the tail of "c" may touch the link of "b"']

for part in ("tail", "link"):
    faults = judge(PAIR, A | {"evidence": A["evidence"] | {part: []}}, B)
    assert faults == [f'"a" has evidence for a {part}, but no {part}']
    others = {name: lines for name, lines in B["evidence"].items() if name != part}
    assert judge(PAIR, A, B | {"evidence": others})[0] == f'the {part} of "b" may leave its panel'

# This chain runs from right to left, has its tail on its first balloon, and has a gap in its turns.
chain = [speech(turn, 92, 42, [500, 200], id=name, joined=turn > 1) for name, turn in zip("abc", [1, 2, 5])]
reply = speech(6, 92, 42, [100, 330], id="d", joined=False)
manga = one_panel([*chain, reply], box(460, 150, 540, 230), box(60, 280, 140, 360))
assert not judge(
    manga | {"direction": "right_to_left"},
    handmade("a", 500, 60, tail_under(500, 60)),
    handmade("b", 320, 60, link=[[434, 54], [434, 66], [386, 54], [386, 66]]),
    handmade("c", 320, 160, link=[[314, 92], [326, 92], [314, 128], [326, 128]]),
    handmade("d", 100, 190, tail_under(100, 190)),
)

# These are hard to draw. They end on the rims, cross all the words, skim the tops, and are very thin.
HARD_LINKS = [
    [[170, 54], [170, 66], [230, 54], [230, 66]],
    [[30, 54], [30, 66], [370, 54], [370, 66]],
    [[100, 24], [100, 36], [300, 24], [300, 36]],
    [[166, 60], [166, 61], [234, 60], [234, 61]],
]
for link in HARD_LINKS:
    assert judge(PAIR, A, handmade("b", 300, 60, TAIL, link)) == []

# This link leaves a flat balloon far from its center.
flat = one_panel([SPEECHES[0] | {"width": 260, "height": 4}, SPEECHES[1] | {"height": 10}], FACE)
drop = [[294, 25], [308, 24], [294, 48], [308, 48]]
low = handmade("b", 300, 60, [[292, 70], [308, 70], [300, 144]], drop, ry=13)
assert judge(flat, handmade("a", 195, 18, rx=190, ry=9), low) == []


def any_end(rng, center_x):
    x, y = center_x + rng.randint(-72, 72), rng.randint(22, 92)
    return [[x, y], [x + rng.randint(-10, 10), y + rng.randint(-2, 15)]]


links = [any_end(rng, 100) + any_end(rng, 300) for rng in map(Random, range(150))]
passed = Counter(not judge(PAIR, A, handmade("b", 300, 60, TAIL, link)) for link in links)
assert passed[True] >= 30 and passed[False] >= 30, passed


def drawn_chain(page, *balloons):
    """The picture of a sound layout that's all one chain."""
    assert judge(page, *balloons) == []
    return ElementTree.fromstring(run("draw", page, report_of(balloons)).stdout)[1][-1]


def is_one_white_shape(group, start, end):
    """Whether steps of one unit lead between the two points, all on white."""
    seen, frontier = {start}, [(0, start)]
    while frontier and end not in seen:
        _, (x, y) = heappop(frontier)
        for point in {(x + dx, y + dy) for dx in (-1, 0, 1) for dy in (-1, 0, 1)} - seen:
            seen.add(point)
            if color_at(group, point) == "white":
                heappush(frontier, (math.dist(point, end), point))
    return end in seen


# A smaller block of text gets the same ellipse with a thick outline, so the hard links can be used again.
for line, width, height in [(3, 89, 39), (12, 76, 26)]:
    thick = one_panel([said | {"width": width, "height": height} for said in SPEECHES], FACE)
    thick["style"] = {"outline_width": line}
    for link in [LINK, *HARD_LINKS[:3]]:
        group = drawn_chain(thick, A, handmade("b", 300, 60, TAIL, link))
        assert is_one_white_shape(group, (100, 60), (300, 60)), link
        assert [color_at(group, (29 + line + more, 60)) for more in (-0.05, 0.05)] == ["black", "white"], link
    passed = Counter(not judge(thick, A, handmade("b", 300, 60, TAIL, link)) for link in links[:60])
    assert passed[True] >= 10, passed

thick = one_panel([SPEECHES[0] | {"width": 254, "height": 1}, SPEECHES[1] | {"width": 89, "height": 7}], FACE)
thick["style"] = {"outline_width": 3}
group = drawn_chain(thick, handmade("a", 195, 18, rx=188, ry=9), low)
assert all(color_at(group, (x, y)) == "white" for x in (299, 301, 303) for y in range(18, 60))
