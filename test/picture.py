"""Reads back what `draw` printed."""
import math
from functools import cache
from xml.etree import ElementTree

from audit import edges, encloses


def check_picture(page, report, svg):
    """The guides are the page's own outlines, and all other ink is clipped to the audited shapes."""

    def tags(parent):
        return [child.tag.split("}")[1] for child in parent]

    def points(corners):
        return " ".join(f"{x},{y}" for x, y in corners)

    guides, ink = picture = ElementTree.fromstring(svg)
    drawn = [shape.get("points") for shape in guides if shape.get("points")]
    assert drawn == [points(area["outline"]) for area in page["panels"] + page["faces"]], page
    opacities = [float(shape.get("fill-opacity", 1)) for shape in guides if shape.get("points")]
    assert all(opacity <= 0.5 for opacity in opacities), "a guide hides those under it"
    assert not any(element.get("transform") for element in picture.iter())
    chains = []
    for balloon in report["balloons"]:
        if "link" not in balloon:
            chains.append([])
        chains[-1].append(balloon)
    assert tags(ink) == ["clipPath", "g"] * len(chains), page
    assert len({clip.get("id") for clip in ink[::2]}) == len(chains)
    for chain, clip, group in zip(chains, ink[::2], ink[1::2]):
        ellipses = [balloon["ellipse"] for balloon in chain]
        [tail] = [balloon["tail"] for balloon in chain if "tail" in balloon]
        links = [balloon["link"]["from"] + balloon["link"]["to"][::-1] for balloon in chain[1:]]
        rims = [dict(zip(["cx", "cy", "rx", "ry"], map(str, [*e["center"], e["rx"], e["ry"]]))) for e in ellipses]
        polygons = [[tail["base"][0], tail["tip"], tail["base"][1]], *links]
        assert tags(clip) == ["ellipse"] * len(rims) + ["polygon"] * len(polygons)
        assert [shape.attrib for shape in clip] == rims + [{"points": points(corners)} for corners in polygons]
        assert group.attrib == {"clip-path": f"url(#{clip.get('id')})"}
        words = group[tags(group).index("text") :]
        assert [word.text for word in words] == [balloon["id"] for balloon in chain], "the words go on last"
        for link, previous, own in zip(links, ellipses, ellipses[1:]):
            check_link(clip, group, link, [previous, own])


def check_link(clip, group, link, ellipses):
    """The link is white down its middle and where it crosses each rim, and the chain's edge is black."""

    def is_surrounded(point, distance):
        ring = [on_ellipse(point, distance, distance, step / 16) for step in range(16)]
        # The gap between two ellipses may be too fine to hit, so a jump from one to another is a miss.
        own = [rim for rim in rims if fills(rim, point)]
        shapes = (own or rims) + clip.findall("{*}polygon")
        return all(any(fills(shape, other) for shape in shapes) for other in ring)

    rims = clip.findall("{*}ellipse")
    p, q, s, r = link
    samples = []
    for step in range(41):
        left, right = mix(p, r, step / 40), mix(q, s, step / 40)
        middle = mix(left, right, 0.5)
        samples += [mix(left, right, 0.001), middle, mix(left, right, 0.999)]
        if not any(fills(rim, middle) for rim in rims):
            assert color_at(group, middle) == "white", (link, middle)
    for e in ellipses:
        samples += [on_ellipse(e["center"], e["rx"] - 0.01, e["ry"] - 0.01, step / 90) for step in range(90)]
        ring = [on_ellipse(e["center"], e["rx"] - 0.8, e["ry"] - 0.8, step / 720) for step in range(720)]
        samples += [point for point in ring if distance_to(link, point) < 10]
    for point in samples:
        if color_at(group, point) == "white":
            assert is_surrounded(point, 0.02), ("the outline is broken", link, point)
        elif min(distance_to([p, r], point), distance_to([q, s], point)) > 1:
            # That leaves out the sides' own lines, which run on to a point where they meet a rim's.
            assert not (is_surrounded(point, 1.2) and is_surrounded(point, 3)), ("a line is inside", link, point)


def mix(a, b, share):
    return [a[axis] + share * (b[axis] - a[axis]) for axis in (0, 1)]


def on_ellipse(center, rx, ry, turns):
    return center[0] + rx * math.cos(math.tau * turns), center[1] + ry * math.sin(math.tau * turns)


def distance_to(outline, point):
    def to_edge(a, b):
        along = sum((point[axis] - a[axis]) * (b[axis] - a[axis]) for axis in (0, 1)) / (math.dist(a, b) ** 2 or 1)
        return math.dist(point, mix(a, b, min(max(along, 0), 1)))

    return min(to_edge(a, b) for a, b in edges(outline))


@cache
def corners_of(polygon):
    return [list(map(float, pair.split(","))) for pair in polygon.get("points").split()]


def fills(shape, point):
    if shape.get("points"):
        return encloses(corners_of(shape), point)
    cx, cy, rx, ry = (float(shape.get(name)) for name in ("cx", "cy", "rx", "ry"))
    return math.hypot((point[0] - cx) / rx, (point[1] - cy) / ry) <= 1


def color_at(group, point):
    """What a viewer paints at a point inside the group's clip, apart from the words."""
    for shape in reversed(group):
        if shape.get("stroke") and distance_to(corners_of(shape), point) <= float(shape.get("stroke-width")) / 2:
            return shape.get("stroke")
        if shape.tag.endswith(("ellipse", "polygon")) and fills(shape, point):
            return shape.get("fill", "black")
