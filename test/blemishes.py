"""Works out a valid layout's warnings from README.md's words, in fractions. It shares no code with the solver."""
import json
from fractions import Fraction

from audit import DEFAULT_STYLE, covers, edges, encloses, is_near, is_on, speeches_of, turn


def area(outline):
    return abs(sum(a[0] * b[1] - a[1] * b[0] for a, b in edges(outline)))


def ellipse_touches(outline, center, radii):
    unit = [[Fraction(corner[i] - center[i], radii[i]) for i in (0, 1)] for corner in outline]
    return encloses(outline, center) or any(is_near([0, 0], a, b, 1) for a, b in edges(unit))


def polygon_touches(outline, corners):
    def holds(outer, inner):
        return any(encloses(outer, corner) or is_on(outer, corner) for corner in inner)

    def cross(a, b, c, d):
        return turn(a, b, c) * turn(a, b, d) < 0 and turn(c, d, a) * turn(c, d, b) < 0

    crosses = any(cross(*mine, *theirs) for mine in edges(corners) for theirs in edges(outline))
    return crosses or holds(outline, corners) or holds(corners, outline)


def warnings(page, report):
    style = DEFAULT_STYLE | page.get("style", {})
    speeches, found = speeches_of(page, style), []
    for speech, balloon in zip(speeches, report.get("balloons", [])):
        name, center = json.dumps(speech["id"]), balloon["ellipse"]["center"]
        for other in speeches:
            if other["panel"] is speech["panel"] and covers(speech, center, other["speaker"]):
                found.append(f"the balloon of {name} covers the speaker of {json.dumps(other['id'])}")

        outlines = [(number, panel["outline"]) for number, panel in enumerate(page["panels"], 1)]
        smaller = [(number, outline) for number, outline in outlines if area(outline) < area(speech["panel"])]
        covered = [("balloon", n) for n, outline in smaller if ellipse_touches(outline, center, speech["radii"])]
        if tail := balloon.get("tail"):
            grown = {"radii": [radius + style["tail_width"] // 4 for radius in speech["radii"]]}
            if covers(grown, center, tail["tip"]):
                found.append(f"the tail of {name} is too short to see")
            covered += [("tail", n) for n, outline in smaller if polygon_touches(outline, [tail["tip"], *tail["base"]])]
        if link := balloon.get("link"):
            covered += [("link", n) for n, outline in smaller if polygon_touches(outline, link["from"] + link["to"][::-1])]
        found += [f"the {part} of {name} covers panel {number}" for part, number in covered]
    return [f"balloons: warning: {line}" for line in found]
