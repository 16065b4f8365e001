"""Makes pages, runs the built program on them, and has audit.py judge each report."""
import json
import math
import os
import subprocess
from collections import Counter, namedtuple
from pathlib import Path
from random import Random
from statistics import mean

from audit import audit
from blemishes import warnings
from picture import check_picture

EXIT_CODES = {"solved": 0, "impossible": 3, "gave_up": 4}

# The sizes for a page that's four times as large as the defaults suit.
PRINT = {"padding": 16, "spacing": 32, "tail_width": 64, "tail_gap": 48, "outline_width": 8}

# Only a solved page has a picture.
Trial = namedtuple("Trial", ["verdict", "report", "picture"])


def run(command, page, report=None, timeout=None):
    """Runs a command on a page, and on any report. That's a dict, or else text that's passed on as it is."""
    files = {"page.json": page} | ({} if report is None else {"report.json": report})
    for name, content in files.items():
        Path(name).write_text(content if isinstance(content, str) else json.dumps(content))
    return subprocess.run([os.environ["PROGRAM"], command, *files], capture_output=True, text=True, timeout=timeout)


def trial(page):
    """Solves the page, and has all that the three commands print for it judged."""
    solved, picture = run("solve", page), None
    assert solved.stdout, (solved.stderr, page)
    report = json.loads(solved.stdout)
    verdict = audit(page, report)
    checked = run("check", page, solved.stdout)
    assert solved.returncode == checked.returncode == EXIT_CODES[verdict], page
    if verdict == "solved":
        assert solved.stderr.splitlines() == checked.stderr.splitlines() == warnings(page, report), page
        picture = run("draw", page, solved.stdout).stdout
        check_picture(page, report, picture)
    for problem in report.get("problems", []):
        if problem["verdict"] == "impossible":
            alone = run("solve", with_only(page, problem["balloons"]))
            assert alone.returncode == EXIT_CODES["impossible"], (problem["balloons"], page)
    return Trial(verdict, report, picture)


def solved_trial(page):
    result = trial(page)
    assert result.verdict == "solved", page
    return result


def layout_of(page):
    return solved_trial(page).report["balloons"]


def tally(count, make):
    return Counter(trial(make(Random(seed))).verdict for seed in range(count))


def middle(corners):
    return [mean(pair) for pair in zip(*corners)]


def tail_length(tail):
    return math.dist(tail["tip"], middle(tail["base"]))


def with_only(page, ids):
    panels = [
        dict(panel, speeches=[dict(said, joined=False) for said in panel["speeches"] if said["id"] in ids])
        for panel in page["panels"]
    ]
    return dict(page, panels=panels)


def box(left, top, right, bottom):
    return [[left, top], [right, top], [right, bottom], [left, bottom]]


def speech(turn, width, height, speaker, **more):
    return {"id": f"s{turn}", "turn": turn, "width": width, "height": height, "speaker": speaker} | more


def page_of(panels, faces=(), **more):
    """Each panel is an outline and its speeches, and each face is an outline."""
    listed = [{"outline": outline, "speeches": speeches} for outline, speeches in panels]
    return {"panels": listed, "faces": [{"outline": face} for face in faces]} | more


def box_around(points):
    normals = [(0, -1), (1, 0), (0, 1), (-1, 0)]
    return [{"a": a, "b": b, "c": max(a * x + b * y for x, y in points) + 1} for a, b in normals]


def handmade(name, x, y, tail=None, link=None, rx=71, ry=36):
    """A tail is its base and then its tip, and a link is p, q, r and s. The evidence is boxes."""
    made = {"id": name, "ellipse": {"center": [x, y], "rx": rx, "ry": ry}}
    evidence = {"ellipse": box_around([[x - rx, y - ry], [x + rx, y + ry]])}
    if tail:
        made["tail"], evidence["tail"] = {"base": tail[:2], "tip": tail[2]}, box_around(tail)
    if link:
        made["link"], evidence["link"] = {"from": link[:2], "to": link[2:]}, box_around(link)
    return made | {"evidence": evidence}


def strip(rng, panels, speeches, side, corners=10):
    """A row of square panels, with up to three people talking in each."""
    page = {"direction": rng.choice(["left_to_right", "right_to_left"]), "panels": [], "faces": []}
    for index in range(panels):
        left, people, mouths = index * side, rng.randint(1, 3), []
        for person in range(people):
            x, y = left + side * (2 * person + 1) // (2 * people), round(side * rng.uniform(0.6, 0.8))
            angles = [math.tau * corner / corners for corner in range(corners)]
            outline = [[round(x + 35 * math.cos(a)), round(y + 45 * math.sin(a))] for a in angles]
            page["faces"].append({"outline": outline})
            mouths.append([x, y + 20])
        turns = range(index * speeches, (index + 1) * speeches)
        said = [speech(t, rng.randint(40, 130), rng.randint(18, 60), rng.choice(mouths)) for t in turns]
        border = box(left, 0, left + side, side)
        page["panels"].append({"outline": border, "speeches": said})
    return page


def joined(page):
    for panel in page["panels"]:
        for previous, said in zip(panel["speeches"], panel["speeches"][1:]):
            said["joined"] = said["speaker"] == previous["speaker"]
    return page


def for_print(page, line, **style):
    """The page at four times the size."""

    def scaled(value):
        return [scaled(item) for item in value] if isinstance(value, list) else 4 * value

    speeches = [said for panel in page["panels"] for said in panel["speeches"]]
    for entry in page["panels"] + page["faces"] + speeches:
        entry |= {name: scaled(entry[name]) for name in ("outline", "width", "height", "speaker") if name in entry}
    return page | {"style": PRINT | {"outline_width": line} | style}


def scribble(rng, reach):
    """Outlines that cross themselves, overlap, repeat corners and run to the ends of the range."""

    def point():
        return [rng.choice([-reach, reach, rng.randint(-reach, reach)]) for _ in "xy"]

    def outline():
        return [point() for _ in range(rng.randint(3, 6))]

    def size():
        return rng.choice([1, 1, reach // 20, reach // 10, reach // 5, reach])

    return {
        "style": {"padding": 0, "spacing": size() - 1, "tail_width": max(size(), 4), "tail_gap": max(size(), 4)},
        "panels": [{"outline": outline(), "speeches": [speech(t, size(), size(), point())]} for t in (1, 2)],
        "faces": [{"outline": outline()} for _ in range(rng.randint(0, 1))],
    }
