"""Reads a finished poster: its lettering, and the rooms of its cutaway."""
import re
import xml.etree.ElementTree as xml
from collections import namedtuple

SVG = "{http://www.w3.org/2000/svg}"
PINE, GOLD, PLUM, DARK, SMOKE = "#d9a866", "#f0b838", "#5b2260", "#2a1033", "#f1f4fb"
CREAM, WHITE = "#f6e7c1", "#fffaf0"
STAR = "the extra room"

# A box is (left, top, right, bottom), and a label has one for each of its lines.
Label = namedtuple("Label", "role text boxes ink")


def holds(outer, inner):
    return outer[0] <= inner[0] and outer[1] <= inner[1] and inner[2] <= outer[2] and inner[3] <= outer[3]


def middle(box):
    return (box[0] + box[2]) / 2, (box[1] + box[3]) / 2


def points_of(path):
    numbers = [float(each) for each in re.findall(r"-?[\d.]+", path.get("d"))]
    return list(zip(numbers[::2], numbers[1::2]))


def position(element):
    return tuple(map(int, re.match(r"translate\((-?\d+) (-?\d+)\)", element.get("transform")).groups()))


def box_of(rect):
    x, y, width, height = (int(rect.get(key)) for key in ("x", "y", "width", "height"))
    return x, y, x + width, y + height


def placed(group, corner=(0, 0), scale=1):
    """Each element in the order that it's painted, with the corner and the scale of its piece of the poster."""
    for element in group:
        yield element, corner, scale
        if element.tag == SVG + "g":
            found = re.fullmatch(r"translate\((\S+) (\S+)\) scale\((\S+)\)", element.get("transform", ""))
            x, y, enlargement = map(float, found.groups()) if found else (0, 0, 1)
            yield from placed(element, (corner[0] + x * scale, corner[1] + y * scale), scale * enlargement)


def figures(elements):
    """Where each person stands, and their coat, complexion and hat."""
    for body, head, hat in zip(elements, elements[1:], elements[2:]):
        if body.get("href") == "#body":
            yield position(body), (body.get("fill"), head.get("fill"), hat.get("href"))


def read_labels(root):
    for group in root.iter(SVG + "g"):
        if group.get("class"):
            size = int(group.get("font-size"))
            assert size >= 20, size
            boxes = []
            for line in group:
                x, y = int(line.get("x")), int(line.get("y"))
                boxes.append((x, y - 0.8 * size, x + int(line.get("textLength")), y + 0.2 * size))
            yield Label(group.get("class"), " ".join(line.text for line in group), boxes, group.get("fill"))


class Cutaway:
    """The picture of the house, measured from its own corner.

    A room is a papered rectangle, and it's named by the nameplate inside it. The extra room is dark.
    """

    def __init__(self, root, labels):
        def is_wallpaper(element):
            return element.get("fill", "").startswith("url(#wallpaper")

        [group] = (group for group in root.iter(SVG + "g") if any(map(is_wallpaper, group)))
        assert group.get("transform").endswith(" scale(1)")
        self.group, self.art, self.corner = group, list(group), position(group)
        dx, dy = self.corner
        self.labels = [label._replace(boxes=[(a - dx, b - dy, c - dx, d - dy) for a, b, c, d in label.boxes])
                       for label in labels]
        walls = [box_of(element) for element in self.art if is_wallpaper(element)]
        self.rooms = {label.text: next(box for box in walls if holds(box, label.boxes[0]))
                      for label in self.labels if label.role == "room"}
        assert sorted(self.rooms.values()) == sorted(walls)
        self.rooms.update((STAR, box_of(element)) for element in self.art if element.get("fill") == DARK)
        self.last_wall = max(at for at, each in enumerate(self.art) if is_wallpaper(each) or each.get("fill") == DARK)

    def rooms_at(self, point, reach=0):
        x, y = point
        return frozenset(name for name, (left, top, right, bottom) in self.rooms.items()
                         if left - reach <= x <= right + reach and top - reach <= y <= bottom + reach)

    def hangings(self, role):
        """The text of each label of this role, with the room that it's in and its middle."""
        for label in self.labels:
            if label.role == role:
                [box] = label.boxes
                [room] = self.rooms_at(middle(box))
                assert holds(self.rooms[room], box), label
                yield label.text, room, middle(box)

    def stamps(self, *names):
        return [element for element in self.art if element.get("href", "#")[1:] in names]


class Poster:
    def __init__(self, svg):
        self.root = xml.fromstring(svg)
        self.labels = list(read_labels(self.root))
        self.house = Cutaway(self.root, self.labels)

    def texts(self, role):
        return [label.text for label in self.labels if label.role == role]

    def with_small_print(self, role):
        """The text of each label of this role, and of the label that's printed directly below it."""
        for label, below in zip(self.labels, self.labels[1:]):
            if label.role == role:
                last, first = label.boxes[-1], below.boxes[0]
                assert 0 <= first[1] - last[3] < 2 * (first[3] - first[1]), (label, below)
                assert first[0] < last[2] and last[0] < first[2], (label, below)
                yield label.text, below.text
