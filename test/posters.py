#!/usr/bin/env python3
"""Reads the built program's posters as SVG, and holds them against their accounts.

It shares no code with the program, and ends with a very crowded house.
"""
import random
import re
import xml.etree.ElementTree as xml
from collections import Counter, defaultdict
from datetime import datetime, timedelta
from math import atan2, degrees, dist

from helpers.model import Model, Way, exits_of
from helpers.program import toast
from helpers.svg import (CREAM, GOLD, PINE, PLUM, SMOKE, STAR, SVG, WHITE, Cutaway, box_of, figures, holds, middle,
                         placed, points_of, position, read_labels, with_small_print)

HALF_WALL, VENT_RADIUS = 12, 17.5
NUMBERS = dict(zip(
    "One Two Three Four Five Six Seven Eight Nine Ten Eleven Twelve Thirteen Fourteen Fifteen "
    "Sixteen Seventeen Eighteen Nineteen Twenty Thirty Forty Fifty Sixty Seventy Eighty Ninety".split(),
    [*range(1, 20), *range(20, 100, 10)]))

def number(words):
    return int(words.replace(",", "")) if words[0].isdigit() else sum(NUMBERS[w] for w in words.split("-"))


def seconds(words):
    parts = re.findall(r"(\S+) (Minute|Second)", words)
    return sum(number(n) * (60 if unit == "Minute" else 1) for n, unit in parts)


def plural(count, noun):
    return f"{count:,} {noun}{'' if count == 1 else 's'}"


def check_lettering(root, labels):
    page = (0, 0, int(root.get("width")), int(root.get("height")))
    above = []
    for box in sorted((box for label in labels for box in label.boxes), key=lambda box: box[1]):
        assert holds(page, box), box
        above = [other for other in above if other[3] > box[1]]
        assert all(other[2] <= box[0] or box[2] <= other[0] for other in above), box
        above.append(box)


def check_hoops(house, log):
    """Returns the center of the ring around each entry's number."""
    hoops = sorted((int(text), room, at) for text, room, at in house.hangings("hoop"))
    assert [hoop[:2] for hoop in hoops] == [(at + 1, room) for at, (_, _, room) in enumerate(log)]
    rings = {(int(each.get("cx")), int(each.get("cy"))) for each in house.art if each.tag == SVG + "circle"}
    centers = []
    for _, _, (x, y) in hoops:
        [center] = rings & {(int(x) + dx, int(y) + dy) for dx in range(-3, 4) for dy in range(-3, 4)}
        centers.append(center)
    assert len(rings) == len(set(centers)) == len(log)
    return centers


def check_doorways(house, ways):
    """Each way is drawn once, as what it is. Returns the point where it opens on each of its rooms."""
    drawn = []
    for stamp in house.stamps("door", "hatch", "secret_door", "secret_hatch"):
        rooms = house.rooms_at(position(stamp), reach=HALF_WALL)
        kind = "secret" if "secret" in stamp.get("href") else "door"
        drawn.append((Way(rooms, kind), dict.fromkeys(rooms, position(stamp))))

    # A duct has a vent at each end. If it's a passage, each vent is behind the passage's letter.
    inks, letters = defaultdict(set), defaultdict(list)
    for path in house.art:
        if path.get("stroke") in (PINE, GOLD, PLUM) and "L" in path.get("d", ""):
            inks[points_of(path)[0], points_of(path)[-1]].add(path.get("stroke"))
    for letter, room, at in house.hangings("passage"):
        letters[room].append((letter, at))
    vents = house.stamps("vent")
    for start, end in zip(vents[::2], vents[1::2]):
        ends = position(start), position(end)
        mouths = {room: at for at in ends for room in house.rooms_at(at)}
        marks = [letter for room, at in mouths.items() for letter, spot in letters[room] if dist(at, spot) < 5]
        colors = inks[ends] | {start.get("fill"), end.get("fill")}
        assert colors in ({PINE}, {GOLD, PLUM}), colors
        kind = "door" if colors == {PINE} else "secret"
        if marks:
            assert kind == "secret" and marks == [marks[0]] * 2, (mouths, marks)
            kind = f"Passage {marks[0]}"
        drawn.append((Way(frozenset(mouths), kind), mouths))

    assert Counter(way for way, _ in drawn) == Counter(ways.keys())
    assert sum(map(len, letters.values())) == 2 * sum(way.kind.startswith("Passage") for way in ways)
    return dict(drawn)


def check_vents(house):
    """No secret vent touches a known one, and no secret duct is painted across one."""
    known = []
    for element in house.art:
        if element.get("href") == "#vent" and element.get("fill") == PINE:
            known.append(position(element))
        elif element.get("href") == "#vent":
            assert all(dist(position(element), vent) >= 2 * VENT_RADIUS for vent in known), "a vent hides another"
        elif element.get("stroke") == PLUM:
            points = points_of(element)
            for (x1, y1), (x2, y2) in zip(points, points[1:]):
                for x, y in known:
                    nearest = sorted((x1, x, x2))[1], sorted((y1, y, y2))[1]
                    assert dist((x, y), nearest) >= VENT_RADIUS, "a duct hides a vent"


def check_smoke(house, hoops, origins, routes, doorways):
    """In front of the walls, smoke runs from hoop to hoop by the routes on the bill, and nowhere else."""
    strands = set()
    for element in house.art[house.last_wall:]:
        if element.get("stroke") == SMOKE:
            points = points_of(element if element.tag == SVG + "path" else element[0])
            strands.add((points[0], points[-1]))

    expected = set()
    for at, route in enumerate(routes):
        if route is None:
            [curl] = (strand for strand in strands if strand[1] == hoops[at])
            expected.add(curl)
            continue
        points = [hoops[origins[at + 1] - 1]]
        for room, way in route:
            [beyond] = way.rooms - {room}
            points += dict.fromkeys([doorways[way][room], doorways[way][beyond]])
        expected.update(zip(points, [*points[1:], hoops[at]]))
    assert strands == expected, strands ^ expected


def check_haze(house, rooms):
    """Just these rooms are filled with haze, which is in front of the walls and behind every name and hoop."""
    hazes = [each for each in house.art if each.get("id", "").startswith("haze")]
    assert sorted(box_of(haze[0]) for haze in hazes) == sorted(house.rooms[room] for room in rooms)
    if hazes:
        assert all(float(haze.get("fill-opacity")) >= 0.2 for haze in hazes)
        first_plate = next(at for at, each in enumerate(house.art) if each.get("fill") in (CREAM, WHITE))
        assert house.last_wall < house.art.index(hazes[0]) and house.art.index(hazes[-1]) < first_plate


def check_star(root, house):
    """The extra room is in the middle of the page, with its one chair and plate in the spotlight."""
    box = house.rooms[STAR]
    center = [offset + at for offset, at in zip(house.corner, middle(box))]
    assert abs(center[0] - int(root.get("width")) / 2) <= 1
    [beam] = (each for each in house.art[house.last_wall:] if each.get("fill") == "url(#beam)")
    [pool] = (each for each in house.art[house.last_wall:] if each.tag == SVG + "ellipse")
    [chair] = house.stamps("chair_and_plate")
    assert house.art.index(chair) > max(house.art.index(beam), house.art.index(pool))

    x, y, across, down = (int(pool.get(key)) for key in ("cx", "cy", "rx", "ry"))
    lit = (x - across, y - down, x + across, y + down)
    assert holds(box, lit) and holds(lit, position(chair) * 2) and 4 * across > box[2] - box[0]
    left, top, lamp, foot_right, floor, foot_left = map(int, re.findall(r"\d+", beam.get("d")))
    assert holds(box, (left, top, left + lamp, top)) and top - box[1] < 10
    assert (foot_left, foot_right, floor) == (lit[0], lit[2], y)

    lamps = [(each, scale) for each, _, scale in placed(root) if any(c.get("href") == "#spotlight" for c in each)]
    assert len(lamps) == 2
    for lamp, scale in lamps:
        x, y = (scale * each for each in position(lamp))
        aim = float(re.search(r"rotate\((.+)\)", lamp.get("transform"))[1])
        assert abs(aim - degrees(atan2(center[1] - y, center[0] - x))) < 1


def check_layers(root, house):
    """No panel is painted over the house, nothing is painted over lettering, and no drawing is missing."""
    painted, inside = list(placed(root)), set(house.group.iter())
    elements = [element for element, _, _ in painted]
    lefts, tops, rights, bottoms = zip(*house.rooms.values())
    for element, (x, y), scale in painted[elements.index(house.group):]:
        if element.tag == SVG + "rect" and element not in inside:
            left, top, right, bottom = (scale * each for each in box_of(element))
            x, y = x - house.corner[0], y - house.corner[1]
            assert (x + right <= min(lefts) or x + left >= max(rights)
                    or y + bottom <= min(tops) or y + top >= max(bottoms)), element.attrib

    tags = [element.tag.removeprefix(SVG) for element in elements]
    assert set(tags[tags.index("text"):]) == {"g", "text"}
    wanted = {each.get("href")[1:] for each in root.iter(SVG + "use")}
    wanted |= {each.get("fill")[5:-1] for each in root.iter() if each.get("fill", "").startswith("url(#")}
    assert wanted <= {each.get("id") for each in root.iter()}


def check_frame(root, labels):
    """One box around all of the lettering is clear of the border and its rosettes, wherever lines end."""
    frame = root.find("*[@clip-path]")[-1]
    scale = float(re.search(r"scale\((.+)\)", frame.get("transform"))[1])
    sides = zip(*(box for label in labels for box in label.boxes))
    left, top, right, bottom = (outermost(side) / scale for outermost, side in zip((min, min, max, max), sides))

    border, reach = list(map(int, re.findall(r"\d+", frame[0].get("d")))), int(frame[0].get("stroke-width")) / 2
    assert holds(border, (left - reach, top - reach, right + reach, bottom + reach))

    drawing = root.find(".//*[@id='rosette']")
    radius = int(drawing[0].get("r")) + int(drawing.get("stroke-width")) / 2
    rosettes = [position(each) for each in frame if each.get("href") == "#rosette"]
    assert len(rosettes) == 4
    for x, y in rosettes:
        nearest = min(max(x, left), right), min(max(y, top), bottom)
        assert dist((x, y), nearest) > radius, "the lettering reaches a rosette"


def brightness(ink):
    red, green, blue = ((int(ink[at:at + 2], 16) / 255) ** 2.2 for at in (1, 3, 5))
    return 0.21 * red + 0.72 * green + 0.07 * blue + 0.05


def check_contrast(root, labels):
    """Names and numbers stand out from the last panel or disc that was painted behind them."""
    grounds = []
    for element, (x, y), scale in placed(root):
        if element.tag == SVG + "rect":
            box = box_of(element)
        elif element.tag == SVG + "circle" and element.get("fill") != "none":
            cx, cy, radius = (int(element.get(key)) for key in ("cx", "cy", "r"))
            box = cx - radius, cy - radius, cx + radius, cy + radius
        else:
            continue
        grounds.append(([offset + scale * each for offset, each in zip((x, y, x, y), box)], element.get("fill")))

    for label in labels:
        if label.role not in ("patter", "boast", "fine_print"):  # Some of those are on curved shapes.
            ground = next(ink for box, ink in reversed(grounds) if holds(box, middle(label.boxes[0]) * 2))
            dark, light = sorted(map(brightness, (label.ink, ground)))
            assert light / dark >= 4.5, (label, ground)


def check_witnesses(root, house, names, log):
    """Each room with a sighting pictures some of its own witnesses, dressed as they are on the bill."""
    billed = list(figures(list(root.iter(SVG + "use"))))[len(house.stamps("body")):]
    assert len(billed) == len(names)
    costumes, present = dict(zip(names, (costume for _, costume in billed))), defaultdict(set)
    for _, who, room in log:
        present[room].add(costumes[who])
    pictured = set()
    for feet, costume in figures(house.art):
        [room] = house.rooms_at(feet)
        assert costume in present[room], (room, costume)
        pictured.add(room)
    assert pictured == set(present)


def check_boasts(labels, model, origins):
    log = model.log
    boasts, visits = list(with_small_print(labels, "boast")), Counter(room for _, _, room in log)
    assert bool(boasts) == bool(log) and len(boasts) <= 4 and len(set(boasts)) == len(boasts)
    for cry, fine_print in boasts:
        if found := re.fullmatch(r"(.+) to (.+) (in|Within) (.+)!", cry):
            check_race((found[1], found[2], seconds(found[4])), found[3] == "in", fine_print, model, origins)
        elif found := re.fullmatch(r"(.+) and (.+) at Once!", cry):
            check_race((found[1], found[2], 0), True, fine_print, model, origins)
        elif found := re.fullmatch(r"(.+) Played (\S+) Times!", cry):
            assert visits[found[1]] == number(found[2]) == max(visits.values()), cry
            assert fine_print == "No room has had it oftener.", fine_print
        else:
            found = re.fullmatch(r"(\S+) Sightings? by (\S+) Witness(es)?!", cry)
            assert (number(found[1]), number(found[2])) == (len(log), len({who for _, who, _ in log})), cry
            assert fine_print == f"In {plural(len(visits), 'room')}, by the nose alone.", fine_print


def check_race(hop, sounds_exact, fine_print, model, origins):
    first, second, remark = re.fullmatch(r"Nos\. (\d+) and (\d+)\. (.+)", fine_print).groups()
    first, second = int(first), int(second)
    assert first == origins[second] and model.hop_between(first, second) == hop, (hop, fine_print)
    assert sounds_exact == model.is_exact(first, second), (hop, fine_print)
    needed = model.seconds_by_doors(hop[0], hop[1])
    if needed is None:
        assert remark == "No known doors lead there at all.", (hop, remark)
    else:
        assert remark == f"The known doors need {plural(needed, 'second')}.", (hop, remark)


def check_acts(texts, log):
    assert sorted(texts("act")) == sorted({who for _, who, _ in log})
    for name, credit in zip(texts("act"), texts("credit")):
        seen = [row for row in log if row[1] == name]
        count, debut = re.fullmatch(r"(\S+) Sightings?\. Debut: (.+)", credit).groups()
        assert (number(count), debut) == (len(seen), f"{seen[0][2]} at {seen[0][0].clock}"), credit


def check_discoveries(labels, model):
    """Returns the seconds that each way takes, whether it's known or one that the bill lists."""
    ways, causes = dict(model.doors), {}
    for name, reason in with_small_print(labels, "discovery"):
        if found := re.fullmatch(r"(Passage [A-Z]+), from (.+) to (.+)", name):
            way = Way(frozenset((found[2], found[3])), found[1])
            assert STAR not in way.rooms and all(other.kind != way.kind for other in causes), name
        else:
            way = Way(frozenset((re.fullmatch(f"A door from (.+) to {STAR}", name)[1], STAR)), "secret")
        entry = int(re.search(r"\d+", reason)[0])
        if model.spreads:
            failure = f"the smell could not reach No. {entry}"
        else:
            failure = f"No. {entry} could not follow No. {entry - 1}"
        assert way not in ways and reason == f"Without it, {failure} in time.", (name, reason)
        ways[way], causes[way] = 0, entry

    assert sum(way.kind == "secret" for way in ways) <= 4
    for closed, entry in causes.items():
        assert model.nearest(exits_of(ways, closed), entry) is None, (closed, entry)
    return ways


def read_route(start, end, how):
    """The rooms that the bill's words lead out of, each with the way that's taken from it."""
    if how == "lingering":
        assert start == end
        return []
    route, here, passage = [], start, None
    for stop in [end] if how == "by the door" else [*re.fullmatch("via (.+)", how)[1].split(", "), end]:
        if stop.startswith("Passage "):
            passage = stop
        else:
            kind = passage or ("secret" if STAR in (here, stop) else "door")
            route.append((here, Way(frozenset((here, stop)), kind)))
            here, passage = stop, None
    return route


def check_running_order(labels, model, ways):
    """Returns where each entry came from, by number, and its printed route, or None if it opens a performance."""
    entries = list(with_small_print(labels, "entry"))
    assert [text for text, _ in entries] == [f"{at.clock}, {who}, {room}" for at, who, room in model.log]
    origins, routes, whole = {}, [], exits_of(ways)
    for entry, (_, arrival) in enumerate(entries, 1):
        if not model.sources[entry]:
            assert arrival == "Enter the smell.", arrival
            routes.append(None)
            continue
        innocent = model.innocent_source(entry)
        spent, source = innocent or model.nearest(whole, entry)
        start, end, gap = hop = model.hop_between(source, entry)
        if model.is_exact(source, entry):
            when = f"{plural(gap, 'second')} later" if gap else "At the same time"
        else:
            when = f"Within {plural(gap, 'second')}"
        when = f"From No. {source}, {when.lower()}, " if model.spreads else f"{when}, "
        assert arrival.startswith(when) and arrival.endswith("."), (hop, arrival)
        route = read_route(start, end, arrival[len(when):-1])
        assert sum(ways[way] for _, way in route) == spent <= gap, (hop, arrival)
        assert all(way.kind == "door" for _, way in route) == bool(innocent), (hop, arrival)
        origins[entry] = source
        routes.append(route)
    return origins, routes


def check_numbering(root, labels, log, routes):
    """Each entry has its number beside it, on purple for a mystery, and its day above it if that's new."""
    badges = [rect.get("fill") == PLUM for rect in root.iter(SVG + "rect") if rect.get("rx") == "17"]
    assert badges == [any(way.kind != "door" for _, way in route or []) for route in routes]
    places = [at for at, label in enumerate(labels) if label.role == "entry"]
    corners = [labels[place].boxes[0][:2] for place in places]
    assert corners == sorted(corners), "the entries run down one column and then the next"
    for at, place in enumerate(places):
        heading, badge, entry = labels[place - 2:place + 1]
        assert (badge.role, badge.text) == ("number", str(at + 1)), badge
        (_, top, right, bottom), line = badge.boxes[0], entry.boxes[0]
        assert top < line[3] and line[1] < bottom and 0 < line[0] - right < 4 * (bottom - top), badge
        day = log[at][0].start
        if routes[at] is None or day.date() != log[at - 1][0].start.date():
            assert heading.text == f"{day.day} {day:%B %Y}", (heading, day)


def check(account, spreads=False):
    """Checks the account's poster, and says whether the known doors explain its log."""
    poster = toast("-", *["--spread"] * spreads, account=account).stdout
    assert len(poster) < 30_000_000, "too large for a viewer to open"
    root = xml.fromstring(poster)
    labels, model = list(read_labels(root)), Model(account, spreads)
    log = model.log

    def texts(wanted):
        return [label.text for label in labels if label.role == wanted]

    check_lettering(root, labels)
    check_frame(root, labels)
    check_acts(texts, log)
    ways = check_discoveries(labels, model)
    origins, routes = check_running_order(labels, model, ways)
    check_boasts(labels, model, origins)
    check_numbering(root, labels, log, routes)

    house = Cutaway(root, labels)
    check_smoke(house, check_hoops(house, log), origins, routes, check_doorways(house, ways))
    visited = {room for _, _, room in log} | {room for route in routes for room, _ in route or []}
    check_haze(house, visited - {STAR} if spreads else set())
    assert any("Smell Spreads" in text for text in texts("patter")) == spreads
    check_vents(house)
    check_witnesses(root, house, texts("act"), log)
    check_layers(root, house)
    if len(log) <= 250:  # It takes quadratic time.
        check_contrast(root, labels)
    is_innocent = all(way.kind == "door" for way in ways)
    assert ("THE STAR IS ABSENT" in texts("patter")) == is_innocent
    chairs = [use for use in root.iter(SVG + "use") if use.get("href") == "#chair_and_plate"]
    assert len(chairs) == (0 if is_innocent else 1)
    assert (STAR in house.rooms) != is_innocent
    if not is_innocent:
        check_star(root, house)
    return is_innocent


def odd_house(seed):
    """A small house that needn't join up, and a log with ties and long silences, or with nothing."""
    rng = random.Random(seed)
    rooms = [f"Room {room}" for room in range(rng.randint(1, 12))]
    lines = [f"floor {rng.randint(-1, 2)}: {room}" for room in rooms]
    for _ in range(rng.randrange(2 * len(rooms) - 1)):
        lines.append("door: {}, {}, {}s".format(*rng.sample(rooms, 2), rng.choice([1, 10, 20, 30, 1500])))
    at = datetime(1927, 12, 31, 23)
    for _ in range(seed % 25):
        at += timedelta(seconds=rng.choice([0, 1, 10, 19, 20, 30, 60, 121, 3600, 3601]))
        lines.append(f"{at}, Witness {rng.randrange(5)}, {rng.choice(rooms)}")
    return "\n".join(lines)


def hand_kept(account, share):
    """The same account, with the seconds left off about this share of its times."""
    rng = random.Random(account)
    return re.sub(r":\d\d(?=,)", lambda found: "" if rng.random() < share else found[0], account)


def bedlam(rooms, sightings, slowest=200):
    """A log that jumps about at random, written out of order, with names that need escaping."""
    rng = random.Random(rooms)
    lines = [f"door: <R&{room}>, <R&{rng.randrange(room)}>" for room in range(1, rooms)]
    at = datetime(1927, 1, 5, 23)
    for _ in range(sightings):
        at += timedelta(seconds=rng.randrange(slowest))
        lines.append(f"{at}, Zoë {rng.randrange(rooms)}, <R&{rng.randrange(rooms)}>")
    rng.shuffle(lines)
    return "\n".join(lines)


def nightly(rooms, nights):
    """One busy room widens all the others, so the frame is enlarged far more than the bill."""
    lines = [f"floor 0: Room {room}" for room in range(rooms)]
    lines += [f"{datetime(1927, 1, 1, 3) + timedelta(days=night)}, Colonel Bunce, Room 0" for night in range(nights)]
    return "\n".join(lines)


for seed in [*range(20), 147]:
    for spreads in (False, True):
        assert not check(toast("--seed", seed, "--as", "account").stdout, spreads)
        assert check(toast("--seed", seed, "--innocent", "--as", "account").stdout, spreads)
for seed in range(100):
    for account in (odd_house(seed), hand_kept(odd_house(seed), share=0.5 if seed % 3 else 1)):
        assert check(account) <= check(account, spreads=True), "an innocent log must stay so"
assert not check(toast("--seed", 1, "--rooms", 200, "--as", "account").stdout)
assert check(nightly(6, 3650))
assert not check(bedlam(3, 1000))
assert not check(bedlam(500, 5000))
assert not check(bedlam(500, 5000, slowest=2), spreads=True)  # It's all one performance.
