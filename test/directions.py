#!/usr/bin/env python3
"""Puts the built program's lettering in the order that a viewer shows it, for names that run from right to left."""
import random
import re
import unicodedata
import xml.etree.ElementTree as xml
from itertools import groupby

from helpers.program import toast
from helpers.svg import SVG


def labels_of(account, *options):
    """The role and the lines of each label on the account's poster."""
    poster = toast("-", *options, account=account).stdout
    groups = xml.fromstring(poster).iter(SVG + "g")
    return [(group.get("class"), [line.text for line in group]) for group in groups if group.get("class")]


# One letter for each of Unicode's bidirectional classes. Any other is neutral, which is "_".
CLASSES = dict(L="L", R="R", AL="A", EN="E", AN="N", ES="+", ET="%", CS=",", NSM="~")

# Rules W1 to N1 of Unicode's bidirectional algorithm (UAX 9), for a line that runs from left to right.
# They leave out embeddings, which an account can't have, and paired brackets.
RULES = [
    (r"(.)~+", lambda found: found[1] * len(found[0])),
    (r"A[^LR]*", lambda found: found[0].replace("E", "N").replace("A", "R")),
    (r"(?<=E)[+,](?=E)", "E"),
    (r"(?<=N),(?=N)", "N"),
    (r"%*E%*", lambda found: "E" * len(found[0])),
    (r"[+%,]", "_"),
    (r"L[^R]*", lambda found: found[0].replace("E", "L")),
    (r"(?<=[REN])_+(?=[REN])", lambda found: "R" * len(found[0])),
]


def shown_order(line):
    """The positions of the line's visible characters, from left to right."""
    classes = "L" + "".join(CLASSES.get(unicodedata.bidirectional(c), "_") for c in line)
    for pattern, replacement in RULES:
        classes = re.sub(pattern, replacement, classes)
    order = list(range(len(line)))
    for kinds in ("EN", "REN"):
        for run in re.finditer(f"[{kinds}]+", classes[1:]):
            order[run.start():run.end()] = reversed(order[run.start():run.end()])
    return [at for at in order if unicodedata.category(line[at]) != "Cf"]


def shown(line):
    return "".join(line[at] for at in shown_order(line))


def check(lines, names):
    """Each name's part of a line is shown as it would be alone, and all else runs from left to right."""
    text = " ".join(lines)
    pieces = [(at,) for at in range(len(text))]
    for name in re.finditer("|".join(map(re.escape, sorted(names, key=len, reverse=True))), text):
        pieces[name.start():name.end()] = [name.span()] * len(name[0])
    for line in lines:
        runs = groupby(zip(pieces, line), key=lambda pair: pair[0])
        expected = "".join(shown("".join(c for _, c in run)) for _, run in runs)
        assert shown(line) == expected, (line, shown(line), expected)
        pieces = pieces[len(line) + 1:]


NAMES = [
    "דנה", "محمد", "חדר 2", "3 מטבח", "غرفة ٣", "١٢", "۴۵", "שָׂרָה", "סלון!", "-עליה", "ג׳ורג׳", "Old מרתף",
    "מחסן West", "غرفة النوم الكبيرة", "ﻣﻄﺒﺦ", "ދިވެހި", "𞤀𞤣", "2nd Bedroom", "3B", "101", "#7 Flat", "Hall", "Zoë",
    "Maud\u200f", "\u200fTom", "Cook\u061c", "\u200eיוני",
]
HOUSE = "הרצל 5, חיפה"  # Only a house's name can have a comma.


def random_account(seed):
    """Rooms in a row, so that routes are long, and a log that may need inventions."""
    rng = random.Random(seed)
    rooms, at = rng.sample(NAMES, 8), 0
    lines = [f"house: {HOUSE}", *(f"door: {a}, {b}" for a, b in zip(rooms, rooms[1:]))]
    for _ in range(12):
        at += rng.choice([0, 5, 200])
        seconds = f":{at % 60:02}" if rng.random() < 0.8 else ""
        lines.append(f"03:{at // 60:02}{seconds}, {rng.choice(NAMES)}, {rng.choice(rooms)}")
    return "\n".join(lines)


for witness, room in [("محمد", "2nd Bedroom"), ("דנה", "3B")]:
    [[entry]] = (lines for role, lines in labels_of(f"door: Hall, {room}\n03:12:00, {witness}, {room}") if role == "entry")
    assert shown(entry) == f"03:12:00, {witness[::-1]}, {room}", shown(entry)
for seed in range(60):
    for _, lines in labels_of(random_account(seed), *["--spread"] * (seed % 2)):
        check(lines, [*NAMES, HOUSE])
