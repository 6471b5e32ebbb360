"""Holds what a poster says against the model: its boasts, acts, discoveries and running order."""
import re
from collections import Counter

from .model import Way, exits_of
from .svg import PLUM, STAR, SVG

NUMBERS = dict(zip(
    "One Two Three Four Five Six Seven Eight Nine Ten Eleven Twelve Thirteen Fourteen Fifteen "
    "Sixteen Seventeen Eighteen Nineteen Twenty Thirty Forty Fifty Sixty Seventy Eighty Ninety".split(),
    [*range(1, 20), *range(20, 100, 10)]))


def number(words):
    return int(words.replace(",", "")) if words[0].isdigit() else sum(NUMBERS[w] for w in words.split("-"))


def seconds(words):
    parts = re.findall(r"(\S+) (Minute|Second)", words)
    return sum(number(n) * (60 if unit == "Minute" else 1) for n, unit in parts)


def plural(count, noun):
    return f"{count:,} {noun}{'' if count == 1 else 's'}"


def check_boasts(poster, model, origins):
    log = model.log
    boasts, visits = list(poster.with_small_print("boast")), Counter(room for _, _, room in log)
    assert bool(boasts) == bool(log) and len(boasts) <= 4 and len(set(boasts)) == len(boasts)
    for cry, fine_print in boasts:
        if found := re.fullmatch(r"(.+) to (.+) (in|Within) (.+)!", cry):
            check_race((found[1], found[2], seconds(found[4])), found[3] == "in", fine_print, model, origins)
        elif found := re.fullmatch(r"(.+) and (.+) at Once!", cry):
            check_race((found[1], found[2], 0), True, fine_print, model, origins)
        elif found := re.fullmatch(r"(.+) Played (\S+) Times!", cry):
            assert visits[found[1]] == number(found[2]) == max(visits.values()), cry
            assert fine_print == "No room has had it oftener.", fine_print
        else:
            found = re.fullmatch(r"(\S+) Sightings? by (\S+) Witness(es)?!", cry)
            assert (number(found[1]), number(found[2])) == (len(log), len({who for _, who, _ in log})), cry
            assert fine_print == f"In {plural(len(visits), 'room')}, by the nose alone.", fine_print


def check_race(hop, sounds_exact, fine_print, model, origins):
    first, second, remark = re.fullmatch(r"Nos\. (\d+) and (\d+)\. (.+)", fine_print).groups()
    first, second = int(first), int(second)
    assert first == origins[second] and model.hop_between(first, second) == hop, (hop, fine_print)
    assert sounds_exact == model.is_exact(first, second), (hop, fine_print)
    needed = model.seconds_by_doors(hop[0], hop[1])
    if needed is None:
        assert remark == "No known doors lead there at all.", (hop, remark)
    else:
        assert remark == f"The known doors need {plural(needed, 'second')}.", (hop, remark)


def check_acts(poster, log):
    assert sorted(poster.texts("act")) == sorted({who for _, who, _ in log})
    for name, credit in zip(poster.texts("act"), poster.texts("credit")):
        seen = [row for row in log if row[1] == name]
        count, debut = re.fullmatch(r"(\S+) Sightings?\. Debut: (.+)", credit).groups()
        assert (number(count), debut) == (len(seen), f"{seen[0][2]} at {seen[0][0].clock}"), credit


def check_discoveries(poster, model):
    """Returns the seconds that each way takes, whether it's known or one that the bill lists."""
    ways, causes = dict(model.doors), {}
    for name, reason in poster.with_small_print("discovery"):
        if found := re.fullmatch(r"(Passage [A-Z]+), from (.+) to (.+)", name):
            way = Way(frozenset((found[2], found[3])), found[1])
            assert STAR not in way.rooms and all(other.kind != way.kind for other in causes), name
        else:
            way = Way(frozenset((re.fullmatch(f"A door from (.+) to {STAR}", name)[1], STAR)), "secret")
        entry = int(re.search(r"\d+", reason)[0])
        if model.spreads:
            failure = f"the smell could not reach No. {entry}"
        else:
            failure = f"No. {entry} could not follow No. {entry - 1}"
        assert way not in ways and reason == f"Without it, {failure} in time.", (name, reason)
        ways[way], causes[way] = 0, entry

    assert sum(way.kind == "secret" for way in ways) <= 4
    for closed, entry in causes.items():
        assert model.nearest(exits_of(ways, closed), entry) is None, (closed, entry)
    return ways


def read_route(start, end, how):
    """The rooms that the bill's words lead out of, each with the way that's taken from it."""
    if how == "lingering":
        assert start == end
        return []
    route, here, passage = [], start, None
    for stop in [end] if how == "by the door" else [*re.fullmatch("via (.+)", how)[1].split(", "), end]:
        if stop.startswith("Passage "):
            passage = stop
        else:
            kind = passage or ("secret" if STAR in (here, stop) else "door")
            route.append((here, Way(frozenset((here, stop)), kind)))
            here, passage = stop, None
    return route


def check_running_order(poster, model, ways):
    """Returns where each entry came from, by number, and its printed route, or None if it opens a performance."""
    entries = list(poster.with_small_print("entry"))
    assert [text for text, _ in entries] == [f"{at.clock}, {who}, {room}" for at, who, room in model.log]
    origins, routes, whole = {}, [], exits_of(ways)
    for entry, (_, arrival) in enumerate(entries, 1):
        if not model.sources[entry]:
            assert arrival == "Enter the smell.", arrival
            routes.append(None)
            continue
        innocent = model.innocent_source(entry)
        spent, source = innocent or model.nearest(whole, entry)
        start, end, gap = hop = model.hop_between(source, entry)
        if model.is_exact(source, entry):
            when = f"{plural(gap, 'second')} later" if gap else "At the same time"
        else:
            when = f"Within {plural(gap, 'second')}"
        when = f"From No. {source}, {when.lower()}, " if model.spreads else f"{when}, "
        assert arrival.startswith(when) and arrival.endswith("."), (hop, arrival)
        route = read_route(start, end, arrival[len(when):-1])
        assert sum(ways[way] for _, way in route) == spent <= gap, (hop, arrival)
        assert all(way.kind == "door" for _, way in route) == bool(innocent), (hop, arrival)
        origins[entry] = source
        routes.append(route)
    return origins, routes


def check_numbering(poster, log, routes):
    """Each entry has its number beside it, on purple for a mystery, and its day above it if that's new."""
    root, labels = poster.root, poster.labels
    badges = [rect.get("fill") == PLUM for rect in root.iter(SVG + "rect") if rect.get("rx") == "17"]
    assert badges == [any(way.kind != "door" for _, way in route or []) for route in routes]
    places = [at for at, label in enumerate(labels) if label.role == "entry"]
    corners = [labels[place].boxes[0][:2] for place in places]
    assert corners == sorted(corners), "the entries run down one column and then the next"
    for at, place in enumerate(places):
        heading, badge, entry = labels[place - 2:place + 1]
        assert (badge.role, badge.text) == ("number", str(at + 1)), badge
        (_, top, right, bottom), line = badge.boxes[0], entry.boxes[0]
        assert top < line[3] and line[1] < bottom and 0 < line[0] - right < 4 * (bottom - top), badge
        day = log[at][0].start
        if routes[at] is None or day.date() != log[at - 1][0].start.date():
            assert heading.text == f"{day.day} {day:%B %Y}", (heading, day)
