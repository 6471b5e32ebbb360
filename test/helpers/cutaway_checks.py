"""Holds the picture of the house against the log, and against the ways and routes on the bill."""
import re
from collections import Counter, defaultdict
from math import atan2, degrees, dist

from .model import Way
from .svg import CREAM, GOLD, PINE, PLUM, SMOKE, STAR, SVG, WHITE
from .svg import box_of, figures, holds, middle, placed, points_of, position

HALF_WALL, VENT_RADIUS = 12, 17.5


def check_hoops(house, log):
    """Returns the center of the ring around each entry's number."""
    hoops = sorted((int(text), room, at) for text, room, at in house.hangings("hoop"))
    assert [hoop[:2] for hoop in hoops] == [(at + 1, room) for at, (_, _, room) in enumerate(log)]
    rings = {(int(each.get("cx")), int(each.get("cy"))) for each in house.art if each.tag == SVG + "circle"}
    centers = []
    for _, _, (x, y) in hoops:
        [center] = rings & {(int(x) + dx, int(y) + dy) for dx in range(-3, 4) for dy in range(-3, 4)}
        centers.append(center)
    assert len(rings) == len(set(centers)) == len(log)
    return centers


def check_doorways(house, ways):
    """Each way is drawn once, as what it is. Returns the point where it opens on each of its rooms."""
    drawn = []
    for stamp in house.stamps("door", "hatch", "secret_door", "secret_hatch"):
        rooms = house.rooms_at(position(stamp), reach=HALF_WALL)
        kind = "secret" if "secret" in stamp.get("href") else "door"
        drawn.append((Way(rooms, kind), dict.fromkeys(rooms, position(stamp))))

    # A duct has a vent at each end. If it's a passage, each vent is behind the passage's letter.
    inks, letters = defaultdict(set), defaultdict(list)
    for path in house.art:
        if path.get("stroke") in (PINE, GOLD, PLUM) and "L" in path.get("d", ""):
            inks[points_of(path)[0], points_of(path)[-1]].add(path.get("stroke"))
    for letter, room, at in house.hangings("passage"):
        letters[room].append((letter, at))
    vents = house.stamps("vent")
    for start, end in zip(vents[::2], vents[1::2]):
        ends = position(start), position(end)
        mouths = {room: at for at in ends for room in house.rooms_at(at)}
        marks = [letter for room, at in mouths.items() for letter, spot in letters[room] if dist(at, spot) < 5]
        colors = inks[ends] | {start.get("fill"), end.get("fill")}
        assert colors in ({PINE}, {GOLD, PLUM}), colors
        kind = "door" if colors == {PINE} else "secret"
        if marks:
            assert kind == "secret" and marks == [marks[0]] * 2, (mouths, marks)
            kind = f"Passage {marks[0]}"
        drawn.append((Way(frozenset(mouths), kind), mouths))

    assert Counter(way for way, _ in drawn) == Counter(ways.keys())
    assert sum(map(len, letters.values())) == 2 * sum(way.kind.startswith("Passage") for way in ways)
    return dict(drawn)


def check_vents(house):
    """No secret vent touches a known one, and no secret duct is painted across one."""
    known = []
    for element in house.art:
        if element.get("href") == "#vent" and element.get("fill") == PINE:
            known.append(position(element))
        elif element.get("href") == "#vent":
            assert all(dist(position(element), vent) >= 2 * VENT_RADIUS for vent in known), "a vent hides another"
        elif element.get("stroke") == PLUM:
            points = points_of(element)
            for (x1, y1), (x2, y2) in zip(points, points[1:]):
                for x, y in known:
                    nearest = sorted((x1, x, x2))[1], sorted((y1, y, y2))[1]
                    assert dist((x, y), nearest) >= VENT_RADIUS, "a duct hides a vent"


def check_smoke(house, hoops, origins, routes, doorways):
    """In front of the walls, smoke runs from hoop to hoop by the routes on the bill, and nowhere else."""
    strands = set()
    for element in house.art[house.last_wall:]:
        if element.get("stroke") == SMOKE:
            points = points_of(element if element.tag == SVG + "path" else element[0])
            strands.add((points[0], points[-1]))

    expected = set()
    for at, route in enumerate(routes):
        if route is None:
            [curl] = (strand for strand in strands if strand[1] == hoops[at])
            expected.add(curl)
            continue
        points = [hoops[origins[at + 1] - 1]]
        for room, way in route:
            [beyond] = way.rooms - {room}
            points += dict.fromkeys([doorways[way][room], doorways[way][beyond]])
        expected.update(zip(points, [*points[1:], hoops[at]]))
    assert strands == expected, strands ^ expected


def check_haze(house, rooms):
    """Just these rooms are filled with haze, which is in front of the walls and behind every name and hoop."""
    hazes = [each for each in house.art if each.get("id", "").startswith("haze")]
    assert sorted(box_of(haze[0]) for haze in hazes) == sorted(house.rooms[room] for room in rooms)
    if hazes:
        assert all(float(haze.get("fill-opacity")) >= 0.2 for haze in hazes)
        first_plate = next(at for at, each in enumerate(house.art) if each.get("fill") in (CREAM, WHITE))
        assert house.last_wall < house.art.index(hazes[0]) and house.art.index(hazes[-1]) < first_plate


def check_star(poster):
    """The extra room is in the middle of the page, with its one chair and plate in the spotlight."""
    root, house = poster.root, poster.house
    box = house.rooms[STAR]
    center = [offset + at for offset, at in zip(house.corner, middle(box))]
    assert abs(center[0] - int(root.get("width")) / 2) <= 1
    [beam] = (each for each in house.art[house.last_wall:] if each.get("fill") == "url(#beam)")
    [pool] = (each for each in house.art[house.last_wall:] if each.tag == SVG + "ellipse")
    [chair] = house.stamps("chair_and_plate")
    assert house.art.index(chair) > max(house.art.index(beam), house.art.index(pool))

    x, y, across, down = (int(pool.get(key)) for key in ("cx", "cy", "rx", "ry"))
    lit = (x - across, y - down, x + across, y + down)
    assert holds(box, lit) and holds(lit, position(chair) * 2) and 4 * across > box[2] - box[0]
    left, top, lamp, foot_right, floor, foot_left = map(int, re.findall(r"\d+", beam.get("d")))
    assert holds(box, (left, top, left + lamp, top)) and top - box[1] < 10
    assert (foot_left, foot_right, floor) == (lit[0], lit[2], y)

    lamps = [(each, scale) for each, _, scale in placed(root) if any(c.get("href") == "#spotlight" for c in each)]
    assert len(lamps) == 2
    for lamp, scale in lamps:
        x, y = (scale * each for each in position(lamp))
        aim = float(re.search(r"rotate\((.+)\)", lamp.get("transform"))[1])
        assert abs(aim - degrees(atan2(center[1] - y, center[0] - x))) < 1


def check_witnesses(poster, log):
    """Each room with a sighting pictures some of its own witnesses, dressed as they are on the bill."""
    house, names = poster.house, poster.texts("act")
    billed = list(figures(list(poster.root.iter(SVG + "use"))))[len(house.stamps("body")):]
    assert len(billed) == len(names)
    costumes, present = dict(zip(names, (costume for _, costume in billed))), defaultdict(set)
    for _, who, room in log:
        present[room].add(costumes[who])
    pictured = set()
    for feet, costume in figures(house.art):
        [room] = house.rooms_at(feet)
        assert costume in present[room], (room, costume)
        pictured.add(room)
    assert pictured == set(present)
