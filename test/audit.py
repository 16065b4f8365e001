"""A second check of a report, written from FORMAT.md. It shares no code with the solver.

usage: python3 test/audit.py PAGE REPORT
"""
import json
import sys
from fractions import Fraction
from math import isqrt

DEFAULT_STYLE = {"padding": 4, "tail_width": 16, "tail_gap": 12, "outline_width": 1}


def need(condition, what):
    if not condition:
        raise ValueError(f"not shown: {what}")


def has_fraction(value):
    if isinstance(value, dict):
        value = list(value.values())
    return any(map(has_fraction, value)) if isinstance(value, list) else isinstance(value, float)


def edges(outline):
    return list(zip(outline, outline[1:] + outline[:1]))


def turn(a, b, c):
    return (b[0] - a[0]) * (c[1] - a[1]) - (b[1] - a[1]) * (c[0] - a[0])


def encloses(outline, p):
    down = sum(a[1] <= p[1] < b[1] and turn(p, a, b) > 0 for a, b in edges(outline))
    up = sum(b[1] <= p[1] < a[1] and turn(p, a, b) < 0 for a, b in edges(outline))
    return down != up


def is_near(p, a, b, distance):
    dx, dy = b[0] - a[0], b[1] - a[1]
    along = Fraction((p[0] - a[0]) * dx + (p[1] - a[1]) * dy, dx * dx + dy * dy or 1)
    along = min(max(along, 0), 1)
    return (a[0] + along * dx - p[0]) ** 2 + (a[1] + along * dy - p[1]) ** 2 <= distance**2


def is_on(outline, p):
    return any(is_near(p, a, b, 0) for a, b in edges(outline))


def covers(speech, center, p):
    return sum(Fraction(p[i] - center[i], speech["radii"][i]) ** 2 for i in (0, 1)) <= 1


def is_before(shape, a, b, c):
    """A shape is some points and a pair of radii, which are zero unless it's an ellipse."""
    points, (rx, ry) = shape
    room = min(c - a * x - b * y for x, y in points)
    return room > 0 and room**2 > (a * rx) ** 2 + (b * ry) ** 2


def is_parted(shape, other, lines):
    lines = [(line["a"], line["b"], line["c"]) for line in lines]
    return any(is_before(other, -a, -b, -c) and is_before(shape, a, b, c) for a, b, c in lines)


def is_in_order(page, first, first_center, second, second_center):
    forward = -1 if page.get("direction") == "right_to_left" else 1
    drop = (second_center[1] - second["radii"][1]) - (first_center[1] - first["radii"][1])
    is_further = forward * (second_center[0] - first_center[0]) > 0
    return first["panel"] is not second["panel"] or drop >= (0 if is_further else 2 * first["radii"][1])


def speeches_of(page, style):
    def radius(side):
        return max(isqrt((side + 2 * style["padding"]) ** 2 // 2) + 1, 4) + style["outline_width"] - 1

    speeches = [
        dict(speech, panel=panel["outline"], radii=(radius(speech["width"]), radius(speech["height"])))
        for panel in page["panels"]
        for speech in panel.get("speeches", [])
    ]
    speeches.sort(key=lambda speech: speech["turn"])
    for previous, speech in zip([None, *speeches], speeches):
        if speech.get("joined"):
            need(previous and previous["panel"] is speech["panel"], "a chain is in one panel")
            need(previous["speaker"] == speech["speaker"], "a chain has one speaker")
    return speeches


def audit_tail(style, faces, speech, center, tail):
    (left, right), tip, speaker = tail["base"], tail["tip"], speech["speaker"]
    need(covers(speech, center, left) and covers(speech, center, right), "the tail is attached")
    need(not covers(speech, center, tip) and turn(tip, left, right), "the tail can be seen")
    need(is_near(left, right, right, style["tail_width"]), "the tail is narrow")
    need(turn(center, speaker, left) * turn(center, speaker, right) <= 0, "the base is on the way")
    need(is_near(tip, center, speaker, 1), "the tail is aimed")
    stops = [(speaker, speaker)]
    stops += [edge for face in faces if encloses(face, speaker) or is_on(face, speaker) for edge in edges(face)]
    if is_on(speech["panel"], speaker) or not encloses(speech["panel"], speaker):
        stops += edges(speech["panel"])
    need(any(is_near(tip, a, b, style["tail_gap"]) for a, b in stops), "the tail is long enough")


def audit_link(style, previous, own, link):
    for (speech, center), (left, right) in [(previous, link["from"]), (own, link["to"])]:
        need(covers(speech, center, left) and covers(speech, center, right), "the link is attached")
        need(is_near(left, right, right, style["tail_width"]), "the link is narrow")
    (p, q), (r, s) = link["from"], link["to"]
    diagonals_cross = turn(p, s, q) * turn(p, s, r) < 0 and turn(q, r, p) * turn(q, r, s) < 0
    need(diagonals_cross, "the link is convex")


def audit_chains(speeches, balloons):
    tail_counts = []
    for speech, balloon in zip(speeches, balloons):
        need(("link" in balloon) == speech.get("joined", False), "just the joined speeches have links")
        if "link" not in balloon:
            tail_counts.append(0)
        tail_counts[-1] += "tail" in balloon
    need(all(count == 1 for count in tail_counts), "each chain has one tail")


def audit_layout(page, style, faces, speeches, balloons):
    need([b["id"] for b in balloons] == [s["id"] for s in speeches], "each speech has a balloon")
    audit_chains(speeches, balloons)
    obstacles = [(edge, (0, 0)) for face in faces for edge in edges(face)]
    placed, previous_ellipse = [], None
    for speech, balloon in zip(speeches, balloons):
        ellipse = balloon["ellipse"]
        center = ellipse["center"]
        need((ellipse["rx"], ellipse["ry"]) == speech["radii"], "the ellipse fits its text")
        need(all(is_in_order(page, *earlier, speech, center) for earlier in placed), "the order")

        shapes = {"ellipse": ([center], speech["radii"])}
        if "tail" in balloon:
            tail = balloon["tail"]
            audit_tail(style, faces, speech, center, tail)
            shapes["tail"] = [tail["tip"], *tail["base"]], (0, 0)
        if "link" in balloon:
            link = balloon["link"]
            audit_link(style, placed[-1], (speech, center), link)
            shapes["link"] = link["from"] + link["to"], (0, 0)
        need(balloon["evidence"].keys() == shapes.keys(), "the evidence is for the balloon's shapes")

        border = [(edge, (0, 0)) for edge in edges(speech["panel"])]
        for part, shape in shapes.items():
            anchor, lines = shape[0][0], balloon["evidence"][part]
            need(encloses(speech["panel"], anchor), f"the {part} is in its panel")
            need(not any(encloses(face, anchor) for face in faces), f"the {part} is in no face")
            others = border + obstacles
            if part == "link":
                others = [other for other in others if other is not previous_ellipse]
                others += [shapes["tail"]] if "tail" in shapes else []
            need(all(is_parted(shape, other, lines) for other in others), f"the {part} is clear")
        obstacles += shapes.values()
        placed.append((speech, center))
        previous_ellipse = shapes["ellipse"]


def audit_proof(page, faces, named, steps):
    """A box is a range of x and a range of y. An ellipse is convex, so its corners speak for it."""

    def whole_range(speech, axis):
        values, radius = [corner[axis] for corner in speech["panel"]], speech["radii"][axis]
        return min(values) + radius, max(values) - radius - 1

    def corners(balloon):
        return [(x, y) for x in region[balloon, 0] for y in region[balloon, 1]]

    def always_covers(balloon, point):
        return all(covers(named[balloon], center, point) for center in corners(balloon))

    regions = [{(i, axis): whole_range(speech, axis) for i, speech in enumerate(named) for axis in (0, 1)}]
    for step in steps:
        region = regions.pop()
        match step:
            case {"split": [balloon, axis, at]}:
                key = balloon, "xy".index(axis)
                low, high = region[key]
                regions += [region | {key: (max(low, at + 1), high)}, region | {key: (low, min(high, at))}]
            case {"no_room": balloon}:
                need(any(region[balloon, axis][0] > region[balloon, axis][1] for axis in (0, 1)), step)
            case {"trespass": [balloon, point]}:
                in_face = any(encloses(face, point) for face in faces)
                need(in_face or not encloses(named[balloon]["panel"], point), step)
                need(always_covers(balloon, point), step)
            case {"overlap": [i, j, point]}:
                need(named[i] is not named[j] and always_covers(i, point) and always_covers(j, point), step)
            case {"disorder": [i, j]}:
                pairs = [(named[i], p, named[j], q) for p in corners(i) for q in corners(j)]
                need(named[i]["turn"] < named[j]["turn"], step)
                need(not any(is_in_order(page, *pair) for pair in pairs), step)
            case _:
                need(False, step)
    need(not regions, "every region is closed")


def audit(page, report):
    """Returns "solved", "impossible" or "gave_up", or raises an error if the evidence is wrong."""
    need(not has_fraction([page, report]), "every number is whole")
    style = DEFAULT_STYLE | page.get("style", {})
    faces = [face["outline"] for face in page["faces"]]
    speeches = speeches_of(page, style)
    if report["status"] == "solved":
        audit_layout(page, style, faces, speeches, report["balloons"])
        return "solved"

    by_id = {speech["id"]: speech for speech in speeches}
    proofs = [problem for problem in report["problems"] if problem["verdict"] == "impossible"]
    for problem in proofs:
        need(len(problem["balloons"]) <= len(speeches), "there are no more names than speeches")
        audit_proof(page, faces, [by_id[name] for name in problem["balloons"]], problem["proof"])
    return "impossible" if proofs else "gave_up"


if __name__ == "__main__":
    with open(sys.argv[1]) as page_file, open(sys.argv[2]) as report_file:
        print(audit(json.load(page_file), json.load(report_file)))
