#!/usr/bin/env python3
"""Measures the built program's posters on paper, and holds them against the same ones in pixels."""
import random
import re
import xml.etree.ElementTree as xml
from fractions import Fraction

from helpers.program import toast
from helpers.svg import CREAM, SVG

NAMED = {"a0": (841, 1189), "a1": (594, 841)}
TENTH = Fraction(1, 10)
TWO_ROOMS = "door: Kitchen, Hall\n07:00:00, Cook, Kitchen\n07:00:05, Tom, Hall\n"


def contents(parts):
    return [(each.tag, each.attrib, each.text, len(each)) for part in parts for each in part.iter()]


def check(options, size):
    """Checks the sheet, and returns the poster's width and height on it, in millimeters.

    If its lettering would be under 2 mm, checks that it's refused, and returns None.
    """
    width, height = NAMED.get(size.lower()) or map(int, size.split("x"))
    plain = xml.fromstring(toast(*options.split(), account=TWO_ROOMS).stdout)
    page = int(plain.get("width")), int(plain.get("height"))
    finest = min(int(each.get("font-size")) for each in plain.iter() if each.get("font-size"))
    if finest * min(Fraction(width - 20, page[0]), Fraction(height - 20, page[1])) < 2:
        refusal = toast(*options.split(), "--paper", size, account=TWO_ROOMS, exit_code=2)
        assert refusal.stdout == "" and "--paper is too small" in refusal.stderr
        return None

    sheet = xml.fromstring(toast(*options.split(), "--paper", size, account=TWO_ROOMS).stdout)
    assert sheet.attrib == {
        **plain.attrib, "width": f"{width}mm", "height": f"{height}mm", "viewBox": f"0 0 {width} {height}"}
    title, ground, poster = sheet
    assert (ground.tag, ground.attrib) == (SVG + "rect", {"width": str(width), "height": str(height), "fill": CREAM})
    assert (poster.tag, poster.keys()) == (SVG + "g", ["transform"])
    assert contents([title, *poster]) == contents(plain), "it's the same poster, and all of it"

    placing = re.fullmatch(r"translate\((\S+) (\S+)\) scale\((\S+)\)", poster.get("transform"))
    left, top, scale = map(Fraction, placing.groups())
    across, down = page[0] * scale, page[1] * scale
    right, bottom = width - left - across, height - top - down
    assert abs(left - right) < TENTH and abs(top - bottom) < TENTH, (options, size)
    assert 10 <= min(left, top, right, bottom) < 10 + TENTH / 2, (options, size)
    assert finest * scale >= 2, (options, size)
    return round(float(across), 1), round(float(down), 1)


assert check("-", "A1") == (477.9, 821)
assert check("-", "500x1000") == (480, 824.6)
assert check("--seed 7 --spread", "a0") == (467.5, 1169)
rng = random.Random(1)
for seed in range(12):
    options = f"--seed {seed} --rooms {2 + seed}" + " --spread" * (seed % 2) + " --innocent" * (seed % 3 == 0)
    assert check(options, "A1")
    assert not check(options, "100x100")
    check(options, f"{rng.randint(100, 5000)}x{rng.randint(100, 5000)}")
assert check("--seed 1 --rooms 500", "5000x5000")
assert not check("--seed 1 --rooms 200", "A1")
check("--seed 1 --rooms 1000", "5000x5000")
