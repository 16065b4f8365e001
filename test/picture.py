"""Reads back what `draw` printed."""
import math
from functools import cache
from xml.etree import ElementTree

from audit import edges, encloses, turn


def check_picture(page, report, svg):
    """The guides are the page's own outlines, and all other ink is clipped to the audited shapes."""

    def tags(parent):
        return [child.tag.split("}")[1] for child in parent]

    def points(corners):
        return " ".join(f"{x},{y}" for x, y in corners)

    guides, ink = picture = ElementTree.fromstring(svg)
    drawn = [shape.get("points") for shape in guides if shape.get("points")]
    assert drawn == [points(area["outline"]) for area in page["panels"] + page["faces"]], page
    opacities = [float(shape.get("fill-opacity", 1)) for shape in guides if shape.get("points")]
    assert all(opacity <= 0.5 for opacity in opacities), "a guide hides those under it"
    assert not any(element.get("transform") for element in picture.iter())
    chains = []
    for balloon in report["balloons"]:
        if "link" not in balloon:
            chains.append([])
        chains[-1].append(balloon)
    line = page.get("style", {}).get("outline_width", 1)
    assert tags(ink) == ["clipPath", "g"] * len(chains), page
    assert len({clip.get("id") for clip in ink[::2]}) == len(chains)
    for chain, clip, group in zip(chains, ink[::2], ink[1::2]):
        ellipses = [balloon["ellipse"] for balloon in chain]
        [tail] = [balloon["tail"] for balloon in chain if "tail" in balloon]
        links = [balloon["link"]["from"] + balloon["link"]["to"][::-1] for balloon in chain[1:]]
        rims = [dict(zip(["cx", "cy", "rx", "ry"], map(str, [*e["center"], e["rx"], e["ry"]]))) for e in ellipses]
        polygons = [[tail["base"][0], tail["tip"], tail["base"][1]], *links]
        assert tags(clip) == ["ellipse"] * len(rims) + ["polygon"] * len(polygons)
        assert [shape.attrib for shape in clip] == rims + [{"points": points(corners)} for corners in polygons]
        assert group.attrib == {"clip-path": f"url(#{clip.get('id')})"}
        words = group[tags(group).index("text") :]
        assert [word.text for word in words] == [balloon["id"] for balloon in chain], "the words go on last"
        if line > 1:
            check_thick_outline(clip, group, ellipses, tail, links, line)
            continue
        for link, previous, own in zip(links, ellipses, ellipses[1:]):
            check_link(clip, group, link, [previous, own])


def check_link(clip, group, link, ellipses):
    """The link is white down its middle and where it crosses each rim, and the chain's edge is black."""

    def is_surrounded(point, distance):
        ring = [on_ellipse(point, distance, distance, step / 16) for step in range(16)]
        # The gap between two ellipses may be too fine to hit, so a jump from one to another is a miss.
        own = [rim for rim in rims if fills(rim, point)]
        shapes = (own or rims) + clip.findall("{*}polygon")
        return all(any(fills(shape, other) for shape in shapes) for other in ring)

    rims = clip.findall("{*}ellipse")
    p, q, s, r = link
    samples = []
    for step in range(41):
        left, right = mix(p, r, step / 40), mix(q, s, step / 40)
        middle = mix(left, right, 0.5)
        samples += [mix(left, right, 0.001), middle, mix(left, right, 0.999)]
        if not any(fills(rim, middle) for rim in rims):
            assert color_at(group, middle) == "white", (link, middle)
    for e in ellipses:
        samples += [on_ellipse(e["center"], e["rx"] - 0.01, e["ry"] - 0.01, step / 90) for step in range(90)]
        ring = [on_ellipse(e["center"], e["rx"] - 0.8, e["ry"] - 0.8, step / 720) for step in range(720)]
        samples += [point for point in ring if distance_to(link, point) < 10]
    for point in samples:
        if color_at(group, point) == "white":
            assert is_surrounded(point, 0.02), ("the outline is broken", link, point)
        elif min(distance_to([p, r], point), distance_to([q, s], point)) > 1:
            # That leaves out the sides' own lines, which run on to a point where they meet a rim's.
            assert not (is_surrounded(point, 1.2) and is_surrounded(point, 3)), ("a line is inside", link, point)


def check_thick_outline(clip, group, ellipses, tail, links, line):
    """Measures the line at each ellipse's four ends, and along the sides of the tail and links."""
    rims, necks = clip.findall("{*}ellipse"), clip.findall("{*}polygon")
    for e, rim in zip(ellipses, rims):
        # A tail or a link opens the rim where it lies, and on the way from its end to the center.
        ways = [corners_of(neck) for neck in necks]
        ways += [[e["center"], a, b] for way in ways for a, b in edges(way) if fills(rim, a) and fills(rim, b)]
        for quarter in range(4):
            depths = [0.05, line / 2, line - 0.05, line + 0.05]
            points = [on_ellipse(e["center"], e["rx"] - d, e["ry"] - d, quarter / 4) for d in depths]
            colors = [color_at(group, point) for point in points]
            is_open = any(encloses(way, point) for way in ways for point in points)
            assert colors == ["black"] * 3 + ["white"] or is_open, ("the rim's line", e, quarter, colors)
        for step in range(360):
            point = on_ellipse(e["center"], e["rx"] - 0.01, e["ry"] - 0.01, step / 360)
            is_in_neck = any(fills(neck, point) for neck in necks)
            assert color_at(group, point) == "black" or is_in_neck, ("the outline is broken", e, point)

    def check_across(left, right, sides, thinnest, thickest):
        for step in range(1, 40):
            point = mix(left, right, step / 40)
            depth = min(distance_to_line(*side, point) for side in sides)
            if not any(fills(rim, point) for rim in rims) and not thinnest - 0.05 <= depth <= thickest + 0.05:
                assert color_at(group, point) == ("black" if depth < thinnest else "white"), (sides, point)

    (p, q), tip = tail["base"], tail["tip"]
    for step in range(20):
        check_across(mix(p, tip, step / 20), mix(q, tip, step / 20), [(p, tip), (q, tip)], line, line)
    for p, q, s, r in links:
        widths = [distance_to_line(*corners) for corners in [(p, r, q), (p, r, s), (q, s, p), (q, s, r)]]
        thinnest, thickest = min(line, min(widths) / 3), min(line, max(widths) / 3)
        for step in range(21):
            left, right = mix(p, r, step / 20), mix(q, s, step / 20)
            check_across(left, right, [(p, r), (q, s)], thinnest, thickest)
            third = [mix(left, right, share) for share in (0.35, 0.5, 0.65)]
            if not any(fills(rim, point) for rim in rims for point in (left, *third, right)):
                assert all(color_at(group, point) == "white" for point in third), (p, q, s, r)


def distance_to_line(a, b, point):
    return abs(turn(a, b, point)) / math.dist(a, b)


def mix(a, b, share):
    return [a[axis] + share * (b[axis] - a[axis]) for axis in (0, 1)]


def on_ellipse(center, rx, ry, turns):
    return center[0] + rx * math.cos(math.tau * turns), center[1] + ry * math.sin(math.tau * turns)


def distance_to(outline, point):
    def to_edge(a, b):
        along = sum((point[axis] - a[axis]) * (b[axis] - a[axis]) for axis in (0, 1)) / (math.dist(a, b) ** 2 or 1)
        return math.dist(point, mix(a, b, min(max(along, 0), 1)))

    return min(to_edge(a, b) for a, b in edges(outline))


@cache
def corners_of(polygon):
    return [list(map(float, pair.split(","))) for pair in polygon.get("points").split()]


def fills(shape, point):
    if shape.get("points"):
        return encloses(corners_of(shape), point)
    cx, cy, rx, ry = (float(shape.get(name)) for name in ("cx", "cy", "rx", "ry"))
    return math.hypot((point[0] - cx) / rx, (point[1] - cy) / ry) <= 1


def color_at(group, point):
    """What a viewer paints at a point inside the group's clip, apart from the words."""
    for shape in reversed(group):
        if shape.get("stroke") and distance_to(corners_of(shape), point) <= float(shape.get("stroke-width")) / 2:
            return shape.get("stroke")
        if shape.tag.endswith(("ellipse", "polygon")) and fills(shape, point):
            return shape.get("fill", "black")
