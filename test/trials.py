"""Makes pages, runs the built program on them, and has audit.py judge each report."""
import json
import math
import os
import subprocess
from collections import Counter
from pathlib import Path
from random import Random

from audit import audit
from blemishes import warnings
from picture import check_picture

EXIT_CODES = {"solved": 0, "impossible": 3, "gave_up": 4}


def run(*arguments):
    return subprocess.run([os.environ["PROGRAM"], *arguments], capture_output=True, text=True)


def verdict_on(page):
    Path("page.json").write_text(json.dumps(page))
    solved = run("solve", "page.json")
    assert solved.stdout, (solved.stderr, page)
    Path("report.json").write_text(solved.stdout)
    report = json.loads(solved.stdout)
    verdict = audit(page, report)
    checked = run("check", "page.json", "report.json")
    assert solved.returncode == checked.returncode == EXIT_CODES[verdict], page
    if verdict == "solved":
        assert solved.stderr.splitlines() == checked.stderr.splitlines() == warnings(page, report), page
        check_picture(page, report, run("draw", "page.json", "report.json").stdout)
    for problem in report.get("problems", []):
        if problem["verdict"] == "impossible":
            Path("page.json").write_text(json.dumps(with_only(page, problem["balloons"])))
            assert run("solve", "page.json").returncode == EXIT_CODES["impossible"], (problem["balloons"], page)
    return verdict


def with_only(page, ids):
    panels = [
        dict(panel, speeches=[dict(said, joined=False) for said in panel["speeches"] if said["id"] in ids])
        for panel in page["panels"]
    ]
    return dict(page, panels=panels)


def box(left, top, right, bottom):
    return [[left, top], [right, top], [right, bottom], [left, bottom]]


def speech(turn, width, height, speaker, **more):
    return {"id": f"s{turn}", "turn": turn, "width": width, "height": height, "speaker": speaker} | more


def strip(rng, panels, speeches, side, corners=10):
    """A row of square panels, with up to three people talking in each."""
    page = {"direction": rng.choice(["left_to_right", "right_to_left"]), "panels": [], "faces": []}
    for index in range(panels):
        left, people, mouths = index * side, rng.randint(1, 3), []
        for person in range(people):
            x, y = left + side * (2 * person + 1) // (2 * people), round(side * rng.uniform(0.6, 0.8))
            angles = [math.tau * corner / corners for corner in range(corners)]
            outline = [[round(x + 35 * math.cos(a)), round(y + 45 * math.sin(a))] for a in angles]
            page["faces"].append({"outline": outline})
            mouths.append([x, y + 20])
        turns = range(index * speeches, (index + 1) * speeches)
        said = [speech(t, rng.randint(40, 130), rng.randint(18, 60), rng.choice(mouths)) for t in turns]
        border = [[left, 0], [left + side, 0], [left + side, side], [left, side]]
        page["panels"].append({"outline": border, "speeches": said})
    return page


def joined(page):
    for panel in page["panels"]:
        for previous, said in zip(panel["speeches"], panel["speeches"][1:]):
            said["joined"] = said["speaker"] == previous["speaker"]
    return page


def for_print(page, line, **style):
    """The page at four times the size."""

    def scaled(value):
        return [scaled(item) for item in value] if isinstance(value, list) else 4 * value

    speeches = [said for panel in page["panels"] for said in panel["speeches"]]
    for entry in page["panels"] + page["faces"] + speeches:
        entry |= {name: scaled(entry[name]) for name in ("outline", "width", "height", "speaker") if name in entry}
    sizes = {"padding": 16, "spacing": 32, "tail_width": 64, "tail_gap": 48, "outline_width": line}
    return page | {"style": sizes | style}


def scribble(rng, reach):
    """Outlines that cross themselves, overlap, repeat corners and run to the ends of the range."""

    def point():
        return [rng.choice([-reach, reach, rng.randint(-reach, reach)]) for _ in "xy"]

    def outline():
        return [point() for _ in range(rng.randint(3, 6))]

    def size():
        return rng.choice([1, 1, reach // 20, reach // 10, reach // 5, reach])

    return {
        "style": {"padding": 0, "spacing": size() - 1, "tail_width": max(size(), 4), "tail_gap": max(size(), 4)},
        "panels": [{"outline": outline(), "speeches": [speech(t, size(), size(), point())]} for t in (1, 2)],
        "faces": [{"outline": outline()} for _ in range(rng.randint(0, 1))],
    }


def tally(count, make):
    return Counter(verdict_on(make(Random(seed))) for seed in range(count))
