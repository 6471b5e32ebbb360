"""Makes accounts that are harder on the poster than the program's own inventions."""
import random
import re
from datetime import datetime, timedelta


def odd_house(seed):
    """A small house that needn't join up, and a log with ties and long silences, or with nothing."""
    rng = random.Random(seed)
    rooms = [f"Room {room}" for room in range(rng.randint(1, 12))]
    lines = [f"floor {rng.randint(-1, 2)}: {room}" for room in rooms]
    for _ in range(rng.randrange(2 * len(rooms) - 1)):
        lines.append("door: {}, {}, {}s".format(*rng.sample(rooms, 2), rng.choice([1, 10, 20, 30, 1500])))
    at = datetime(1927, 12, 31, 23)
    for _ in range(seed % 25):
        at += timedelta(seconds=rng.choice([0, 1, 10, 19, 20, 30, 60, 121, 3600, 3601]))
        lines.append(f"{at}, Witness {rng.randrange(5)}, {rng.choice(rooms)}")
    return "\n".join(lines)


def hand_kept(account, share):
    """The same account, with the seconds left off about this share of its times."""
    rng = random.Random(account)
    return re.sub(r":\d\d(?=,)", lambda found: "" if rng.random() < share else found[0], account)


def bedlam(rooms, sightings, slowest=200):
    """A log that jumps about at random, written out of order, with names that need escaping."""
    rng = random.Random(rooms)
    lines = [f"door: <R&{room}>, <R&{rng.randrange(room)}>" for room in range(1, rooms)]
    at = datetime(1927, 1, 5, 23)
    for _ in range(sightings):
        at += timedelta(seconds=rng.randrange(slowest))
        lines.append(f"{at}, Zoë {rng.randrange(rooms)}, <R&{rng.randrange(rooms)}>")
    rng.shuffle(lines)
    return "\n".join(lines)


def nightly(rooms, nights):
    """One busy room widens all the others, so the frame is enlarged far more than the bill."""
    lines = [f"floor 0: Room {room}" for room in range(rooms)]
    lines += [f"{datetime(1927, 1, 1, 3) + timedelta(days=night)}, Colonel Bunce, Room 0" for night in range(nights)]
    return "\n".join(lines)
