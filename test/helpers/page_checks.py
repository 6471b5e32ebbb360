"""Checks that a poster is legible, whatever its account."""
import re
from math import dist

from .svg import SVG, box_of, holds, middle, placed, position


def check_lettering(root, labels):
    page = (0, 0, int(root.get("width")), int(root.get("height")))
    above = []
    for box in sorted((box for label in labels for box in label.boxes), key=lambda box: box[1]):
        assert holds(page, box), box
        above = [other for other in above if other[3] > box[1]]
        assert all(other[2] <= box[0] or box[2] <= other[0] for other in above), box
        above.append(box)


def check_frame(root, labels):
    """One box around all of the lettering is clear of the border and its rosettes, wherever lines end."""
    frame = root.find("*[@clip-path]")[-1]
    scale = float(re.search(r"scale\((.+)\)", frame.get("transform"))[1])
    sides = zip(*(box for label in labels for box in label.boxes))
    left, top, right, bottom = (outermost(side) / scale for outermost, side in zip((min, min, max, max), sides))

    border, reach = list(map(int, re.findall(r"\d+", frame[0].get("d")))), int(frame[0].get("stroke-width")) / 2
    assert holds(border, (left - reach, top - reach, right + reach, bottom + reach))

    drawing = root.find(".//*[@id='rosette']")
    radius = int(drawing[0].get("r")) + int(drawing.get("stroke-width")) / 2
    rosettes = [position(each) for each in frame if each.get("href") == "#rosette"]
    assert len(rosettes) == 4
    for x, y in rosettes:
        nearest = min(max(x, left), right), min(max(y, top), bottom)
        assert dist((x, y), nearest) > radius, "the lettering reaches a rosette"


def check_layers(root, house):
    """No panel is painted over the house, nothing is painted over lettering, and no drawing is missing."""
    painted, inside = list(placed(root)), set(house.group.iter())
    elements = [element for element, _, _ in painted]
    lefts, tops, rights, bottoms = zip(*house.rooms.values())
    for element, (x, y), scale in painted[elements.index(house.group):]:
        if element.tag == SVG + "rect" and element not in inside:
            left, top, right, bottom = (scale * each for each in box_of(element))
            x, y = x - house.corner[0], y - house.corner[1]
            assert (x + right <= min(lefts) or x + left >= max(rights)
                    or y + bottom <= min(tops) or y + top >= max(bottoms)), element.attrib

    tags = [element.tag.removeprefix(SVG) for element in elements]
    assert set(tags[tags.index("text"):]) == {"g", "text"}
    wanted = {each.get("href")[1:] for each in root.iter(SVG + "use")}
    wanted |= {each.get("fill")[5:-1] for each in root.iter() if each.get("fill", "").startswith("url(#")}
    assert wanted <= {each.get("id") for each in root.iter()}


def brightness(ink):
    red, green, blue = ((int(ink[at:at + 2], 16) / 255) ** 2.2 for at in (1, 3, 5))
    return 0.21 * red + 0.72 * green + 0.07 * blue + 0.05


def check_contrast(root, labels):
    """Names and numbers stand out from the last panel or disc that was painted behind them."""
    grounds = []
    for element, (x, y), scale in placed(root):
        if element.tag == SVG + "rect":
            box = box_of(element)
        elif element.tag == SVG + "circle" and element.get("fill") != "none":
            cx, cy, radius = (int(element.get(key)) for key in ("cx", "cy", "r"))
            box = cx - radius, cy - radius, cx + radius, cy + radius
        else:
            continue
        grounds.append(([offset + scale * each for offset, each in zip((x, y, x, y), box)], element.get("fill")))

    for label in labels:
        if label.role not in ("patter", "boast", "fine_print"):  # Some of those are on curved shapes.
            ground = next(ink for box, ink in reversed(grounds) if holds(box, middle(label.boxes[0]) * 2))
            dark, light = sorted(map(brightness, (label.ink, ground)))
            assert light / dark >= 4.5, (label, ground)
