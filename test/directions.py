#!/usr/bin/env python3
"""Puts the built program's lettering in the order that a viewer shows it, for names that run from right to left."""
import os
import re
import subprocess
import unicodedata
import xml.etree.ElementTree as xml

SVG = "{http://www.w3.org/2000/svg}"


def labels_of(account, *options):
    """The role and the lines of each label on the account's poster."""
    command = [os.environ["PROGRAM"], "-", *options]
    poster = subprocess.run(command, input=account, stdout=subprocess.PIPE, encoding="utf-8", check=True).stdout
    groups = xml.fromstring(poster).iter(SVG + "g")
    return [(group.get("class"), [line.text for line in group]) for group in groups if group.get("class")]


# One letter for each of Unicode's bidirectional classes. Any other is neutral, which is "_".
CLASSES = dict(L="L", R="R", AL="A", EN="E", AN="N", ES="+", ET="%", CS=",", NSM="~")

# Rules W1 to N1 of Unicode's bidirectional algorithm (UAX 9), for a line that runs from left to right.
# They leave out embeddings, which an account can't have, and paired brackets.
RULES = [
    (r"(.)~+", lambda found: found[1] * len(found[0])),
    (r"A[^LR]*", lambda found: found[0].replace("E", "N").replace("A", "R")),
    (r"(?<=E)[+,](?=E)", "E"),
    (r"(?<=N),(?=N)", "N"),
    (r"%*E%*", lambda found: "E" * len(found[0])),
    (r"[+%,]", "_"),
    (r"L[^R]*", lambda found: found[0].replace("E", "L")),
    (r"(?<=[REN])_+(?=[REN])", lambda found: "R" * len(found[0])),
]


def shown_order(line):
    """The positions of the line's visible characters, from left to right."""
    classes = "L" + "".join(CLASSES.get(unicodedata.bidirectional(c), "_") for c in line)
    for pattern, replacement in RULES:
        classes = re.sub(pattern, replacement, classes)
    order = list(range(len(line)))
    for kinds in ("EN", "REN"):
        for run in re.finditer(f"[{kinds}]+", classes[1:]):
            order[run.start():run.end()] = reversed(order[run.start():run.end()])
    return [at for at in order if unicodedata.category(line[at]) != "Cf"]


def shown(line):
    return "".join(line[at] for at in shown_order(line))


for witness, room in [("محمد", "2nd Bedroom"), ("דנה", "3B")]:
    [[entry]] = (lines for role, lines in labels_of(f"door: Hall, {room}\n03:12:00, {witness}, {room}") if role == "entry")
    assert shown(entry) == f"03:12:00, {witness[::-1]}, {room}", shown(entry)
