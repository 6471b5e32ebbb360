#!/usr/bin/env python3
"""Reads the built program's posters as SVG, and holds them against their accounts.

It shares no code with the program, and ends with a very crowded house.
"""
import os
import random
import re
import subprocess
import xml.etree.ElementTree as xml
from collections import Counter
from datetime import datetime, timedelta

SVG = "{http://www.w3.org/2000/svg}"
NUMBERS = dict(zip(
    "One Two Three Four Five Six Seven Eight Nine Ten Eleven Twelve Thirteen Fourteen Fifteen "
    "Sixteen Seventeen Eighteen Nineteen Twenty Thirty Forty Fifty Sixty Seventy Eighty Ninety".split(),
    [*range(1, 20), *range(20, 100, 10)]))


def toast(*arguments, account=""):
    command = [os.environ["PROGRAM"], *map(str, arguments)]
    return subprocess.run(command, input=account, stdout=subprocess.PIPE, encoding="utf-8", check=True).stdout


def number(words):
    return int(words.replace(",", "")) if words[0].isdigit() else sum(NUMBERS[w] for w in words.split("-"))


def seconds(words):
    parts = re.findall(r"(\S+) (Minute|Second)", words)
    return sum(number(n) * (60 if unit == "Minute" else 1) for n, unit in parts)


def read_log(account):
    rows = [line.split(", ") for line in account.splitlines() if line[:1].isdigit()]
    return sorted(((datetime.fromisoformat(at), who, room) for at, who, room in rows), key=lambda row: row[0])


def read_labels(root):
    """Each label's class, its text, and the box (left, top, right, bottom) of each line."""
    for group in root.iter(SVG + "g"):
        if group.get("class"):
            size = int(group.get("font-size"))
            assert size >= 20, size
            boxes = []
            for line in group:
                x, y = int(line.get("x")), int(line.get("y"))
                boxes.append((x, y - 0.8 * size, x + int(line.get("textLength")), y + 0.2 * size))
            yield group.get("class"), " ".join(line.text for line in group), boxes


def holds(outer, inner):
    return outer[0] <= inner[0] and outer[1] <= inner[1] and inner[2] <= outer[2] and inner[3] <= outer[3]


def check_lettering(root, labels):
    page = (0, 0, int(root.get("width")), int(root.get("height")))
    above = []
    for box in sorted((box for _, _, boxes in labels for box in boxes), key=lambda box: box[1]):
        assert holds(page, box), box
        above = [other for other in above if other[3] > box[1]]
        assert all(other[2] <= box[0] or box[2] <= other[0] for other in above), box
        above.append(box)


def check_hoops(root, labels, log):
    """A room is a papered rectangle, and it's named by the nameplate inside it."""
    rooms = []
    for group in root.iter(SVG + "g"):
        for paper in group.findall(SVG + "rect"):
            if paper.get("fill").startswith("url(#wallpaper"):
                dx, dy = map(int, re.fullmatch(r"translate\((\d+) (\d+)\) scale\(1\)", group.get("transform")).groups())
                x, y, width, height = (int(paper.get(key)) for key in ("x", "y", "width", "height"))
                rooms.append((x + dx, y + dy, x + dx + width, y + dy + height))

    def room_at(box):
        return next(room for room in rooms if holds(room, box))

    names = {room_at(boxes[0]): text for role, text, boxes in labels if role == "room"}
    hoops = sorted((int(text), names[room_at(boxes[0])]) for role, text, boxes in labels if role == "hoop")
    assert hoops == [(at + 1, room) for at, (_, _, room) in enumerate(log)]


def check_boasts(texts, log):
    hops = {(a[2], b[2], (b[0] - a[0]).total_seconds()) for a, b in zip(log, log[1:])}
    assert texts("boast")
    for boast in texts("boast"):
        if found := re.fullmatch(r"(.+) to (.+) in (.+)!", boast):
            assert (found[1], found[2], seconds(found[3])) in hops, boast
        elif found := re.fullmatch(r"(.+) and (.+) at Once!", boast):
            assert (found[1], found[2], 0) in hops, boast
        elif found := re.fullmatch(r"(.+) Played (\S+) Times!", boast):
            assert Counter(room for _, _, room in log)[found[1]] == number(found[2]), boast
        else:
            found = re.fullmatch(r"(\S+) Sightings? by (\S+) Witness(es)?!", boast)
            assert (number(found[1]), number(found[2])) == (len(log), len({who for _, who, _ in log})), boast

    assert sorted(texts("act")) == sorted({who for _, who, _ in log})
    for name, credit in zip(texts("act"), texts("credit")):
        seen = [row for row in log if row[1] == name]
        count, debut = re.fullmatch(r"(\S+) Sightings?\. Debut: (.+)", credit).groups()
        assert (number(count), debut) == (len(seen), f"{seen[0][2]} at {seen[0][0].time()}"), credit


def check(account, is_innocent):
    poster = toast("-", account=account)
    assert len(poster) < 30_000_000, "too large for a viewer to open"
    root = xml.fromstring(poster)
    labels, log = list(read_labels(root)), read_log(account)

    def texts(wanted):
        return [text for role, text, _ in labels if role == wanted]

    check_lettering(root, labels)
    check_hoops(root, labels, log)
    check_boasts(texts, log)
    assert texts("entry") == [f"{at.time()}, {who}, {room}" for at, who, room in log]
    assert ("THE STAR IS ABSENT" in texts("patter")) == is_innocent
    chairs = [use for use in root.iter(SVG + "use") if use.get("href") == "#chair_and_plate"]
    assert len(chairs) == (0 if is_innocent else 1)


def bedlam(rooms, sightings):
    """A log that jumps about at random, written out of order, with names that need escaping."""
    rng = random.Random(rooms)
    lines = [f"door: <R&{room}>, <R&{rng.randrange(room)}>" for room in range(1, rooms)]
    at = datetime(1927, 1, 5, 23)
    for _ in range(sightings):
        at += timedelta(seconds=rng.randrange(200))
        lines.append(f"{at}, Zoë {rng.randrange(rooms)}, <R&{rng.randrange(rooms)}>")
    rng.shuffle(lines)
    return "\n".join(lines)


for seed in range(20):
    check(toast("--seed", seed, "--as", "account"), is_innocent=False)
    check(toast("--seed", seed, "--innocent", "--as", "account"), is_innocent=True)
check(toast("--seed", 1, "--rooms", 200, "--as", "account"), is_innocent=False)
check(bedlam(3, 1000), is_innocent=False)
check(bedlam(500, 5000), is_innocent=False)
