"""A plain model of the reasoning, which works from an account's own text."""
import heapq
import re
from collections import defaultdict, namedtuple
from datetime import datetime
from functools import cache

# A way's kind is "door" for a known one, "secret" for a door of the extra room, or a passage's name.
Way = namedtuple("Way", "rooms kind")

# A time as its line gives it: the first moment that it may mean, and the clock.
When = namedtuple("When", "start clock")


def read_log(account):
    rows = [line.split(", ") for line in account.splitlines() if line[:1].isdigit()]
    log = [(When(datetime.fromisoformat(at), at.split()[1]), who, room) for at, who, room in rows]
    return sorted(log, key=lambda row: row[0].start)


def read_doors(account):
    """The seconds that each known door takes, by its way."""
    doors = {}
    for a, b, time in re.findall(r"^door: (.+?), (.+?)(?:, (\d+)s)?$", account, re.M):
        way, time = Way(frozenset((a, b)), "door"), int(time or 20)
        doors[way] = min(time, doors.get(way, time))
    return doors


def has_seconds(when):
    return when.clock.count(":") == 2


def leeway(when):
    return 1 if has_seconds(when) else 60


@cache
def longest_gap(apart, first_leeway, second_leeway):
    """Tries every second that each of two times may mean, given how far apart they start."""
    return max(abs(apart + b - a) for a in range(first_leeway) for b in range(second_leeway))


def may_be_within_an_hour(then, now):
    apart = (now.start - then.start).total_seconds()
    return any(abs(apart + b - a) <= 3600 for a in range(leeway(then)) for b in range(leeway(now)))


def exits_of(ways, closed=None):
    """Where each room leads and in how many seconds, with the closed way bricked up."""
    exits = defaultdict(list)
    for way, time in ways.items():
        if way != closed:
            a, b = way.rooms
            exits[a].append((b, time))
            exits[b].append((a, time))
    return exits


def distances(exits, start, ends, limit=float("inf")):
    """The seconds that the quickest routes take, to at least those of the ends that are within the limit."""
    queue, reached, wanted = [(0, start)], {}, set(ends)
    while queue and wanted:
        spent, here = heapq.heappop(queue)
        if here not in reached:
            reached[here] = spent
            wanted.discard(here)
            for there, time in exits[here]:
                if there not in reached and spent + time <= limit:
                    heapq.heappush(queue, (spent + time, there))
    return reached


class Model:
    """An account and a smell. Entries go by their numbers on the poster, which start at 1.

    `sources` has the numbers that each entry may have come from. A performance's first has none.
    """

    def __init__(self, account, spreads):
        self.log, self.doors, self.spreads = read_log(account), read_doors(account), spreads
        self.known_exits = exits_of(self.doors)
        self.sources, opening = {}, 1
        for entry in range(1, len(self.log) + 1):
            if entry > 1 and self.fades_before(entry, opening):
                opening = entry
            self.sources[entry] = range(opening if spreads else max(opening, entry - 1), entry)

    def fades_before(self, entry, opening):
        if self.hop_between(entry - 1, entry)[2] <= 3600:
            return False
        is_doubtful = may_be_within_an_hour(self.log[entry - 2][0], self.log[entry - 1][0])
        return not (self.spreads and is_doubtful and self.nearest_of(range(opening, entry), self.known_exits, entry))

    def hop_between(self, source, entry):
        """The rooms and seconds of the hop between two entries."""
        (then, _, start), (now, _, end) = self.log[source - 1], self.log[entry - 1]
        return start, end, longest_gap(int((now.start - then.start).total_seconds()), leeway(then), leeway(now))

    def is_exact(self, source, entry):
        return has_seconds(self.log[source - 1][0]) and has_seconds(self.log[entry - 1][0])

    def nearest_of(self, sources, exits, entry):
        """The seconds of the quickest route from any of these sources that's in time, and its number."""
        hops = {source: self.hop_between(source, entry) for source in sources}
        starts, ends, gaps = zip(*hops.values())
        away = distances(exits, ends[0], starts, max(gaps))
        return min(((away[start], source) for source, (start, _, gap) in hops.items()
                    if start in away and away[start] <= gap), default=None)

    def nearest(self, exits, entry):
        return self.nearest_of(self.sources[entry], exits, entry)

    def innocent_source(self, entry):
        """As `nearest`, if the smell is lingering or the known doors can bring it."""
        room = self.log[entry - 1][2]
        lingering = next(((0, source) for source in self.sources[entry] if self.log[source - 1][2] == room), None)
        return lingering or self.nearest(self.known_exits, entry)

    def seconds_by_doors(self, start, end):
        return distances(self.known_exits, start, [end]).get(end)
