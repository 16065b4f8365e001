#!/usr/bin/env python3
"""Has the built program solve and draw pages with thick outlines, and measures what it drew."""
import math
from random import Random
from xml.etree import ElementTree

from picture import color_at, distance_to_line, mix, on_ellipse
from trials import PRINT, box, for_print, joined, page_of, scribble, solved_trial, speech, strip, tally


def check_white(page):
    """The padded text is on white, and white leads straight from each center into its tail and links.

    Returns the balloons.
    """
    _, report, picture = solved_trial(page)
    line, padding = page["style"]["outline_width"], page["style"]["padding"]
    speeches = [said for panel in page["panels"] for said in panel["speeches"]]
    balloons = report["balloons"]
    groups = iter(ElementTree.fromstring(picture)[1][1::2])
    for said, previous, balloon in zip(speeches, [None, *balloons], balloons):
        center = balloon["ellipse"]["center"]
        if "link" in balloon:
            start, end = (mix(*corners, 0.5) for corners in balloon["link"].values())
            ways = [(previous["ellipse"]["center"], start), (start, end), (end, center)]
        else:
            group, ways = next(groups), []
        if "tail" in balloon:
            base, tip = balloon["tail"]["base"], balloon["tail"]["tip"]
            middle = mix(*base, 0.5)
            if min(distance_to_line(corner, tip, middle) for corner in base) > line + 1:
                ways.append((center, middle))
        for way in ways:
            assert all(color_at(group, mix(*way, step / 200)) == "white" for step in range(201)), (way, page)

        # Even the thinnest line may take up to a unit from a corner of the padding.
        radii = [(said[side] + 2 * padding) / math.sqrt(2) - 1 for side in ("width", "height")]
        corners = [on_ellipse(center, *radii, eighth / 8) for eighth in (1, 3, 5, 7)]
        assert all(color_at(group, corner) == "white" for corner in corners), (said, page)
    return balloons


# A link is about 62 wide, so these lines are under a third of it, about a third, and well over.
for seed, line in enumerate([2, 4, 8, 20, 21, 28, 50, 100]):
    check_white(for_print(joined(strip(Random(seed), panels=1, speeches=4, side=700)), line))

# With no spacing, a link's sides are so short that rounding turns them.
for seed, line in enumerate([3, 12, 40]):
    page = joined(strip(Random(seed), panels=1, speeches=4, side=700))
    check_white(for_print(page, line, spacing=0, tail_width=16))

# The line is far thicker than these blocks of text.
for line in (5, 100):
    sizes = [(1, 1), (400, 1), (1, 200)]
    speeches = [speech(turn, *size, [1000, 1900]) for turn, size in enumerate(sizes)]
    style = {"padding": 0, "tail_width": 300, "outline_width": line}
    check_white(joined(page_of([(box(0, 0, 2000, 2000), speeches)], style=style)))

# These panels are too tight for their style, so the search falls back on smaller sizes.
tight = tally(6, lambda rng: for_print(strip(rng, panels=1, speeches=2, side=260), 12, tail_gap=4000))
assert tight["solved"] >= 3, tight


def down_a_slit(quarter_turns, slant, **style):
    """A print page whose speaker can only be reached between two faces that are 24 units apart."""

    def moved(x, y):
        x += round(slant * (y - 380))
        for _ in range(quarter_turns):
            x, y = -y, x
        return [x, y]

    border, *faces = (
        [moved(*corner) for corner in outline]
        for outline in (box(-300, -80, 300, 400), box(-300, 140, -12, 400), box(12, 140, 300, 400))
    )
    return page_of([(border, [speech(1, 92, 42, moved(0, 380))])], faces, style=PRINT | style)


# Each of these tails is narrowed from 64, and still gets its whole line. That leaves some white in
# it at 3, and none at 12.
for quarter_turns, slant in enumerate([0, 0.2, -0.3, 0.1]):
    for line, tail_gap in [(3, 48), (12, 4000)]:
        [balloon] = check_white(down_a_slit(quarter_turns, slant, outline_width=line, tail_gap=tail_gap))
        assert math.dist(*balloon["tail"]["base"]) <= 16, (quarter_turns, line, balloon)


def thickened(rng, reach):
    page = scribble(rng, reach)
    return page | {"style": page["style"] | {"outline_width": rng.randint(2, 100)}}


for reach in (400, 1_000_000):
    odd = tally(8, lambda rng: thickened(rng, reach))
    assert odd["solved"] and odd["impossible"], odd
