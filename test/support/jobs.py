"""Jobs for the scripts."""
import math
import random

from support.server import LAST_SECOND, MAX_STOPS


def scatter(count, coordinate):
    """Draws the depot and `count` stops on a map, and returns the travel times between them."""
    places = [(coordinate(), coordinate()) for _ in range(count + 1)]
    return [[round(math.dist(a, b)) for b in places] for a in places]


def town(seed, count, width):
    rng = random.Random(seed)
    travel = scatter(count, lambda: rng.uniform(0, 900))
    opens = [rng.randrange(120 * count) for _ in range(count)]
    return {
        "start": 0,
        "stops": [{"opens": at, "closes": at + width, "service": 30} for at in opens],
        "travel": travel,
    }


def working_day(seed, width, side):
    """The largest van from 8:00 to 18:00, with a morning, a lunch and an afternoon break."""
    rng = random.Random(seed)
    travel = scatter(MAX_STOPS, lambda: rng.uniform(0, side))
    opens = [rng.randint(28_800, 64_800 - width) for _ in range(MAX_STOPS)]
    return {
        "start": 28_800,
        "end": 64_800,
        "stops": [{"opens": at, "closes": at + width, "service": 30} for at in opens],
        "travel": travel,
        "breaks": [
            {"opens": 34_200, "closes": 37_800, "seconds": 900},
            {"opens": 41_400, "closes": 48_600, "seconds": 2700},
            {"opens": 54_000, "closes": 57_600, "seconds": 900},
        ],
    }


def open_all_day():
    """The largest van, with a shift of eight hours in which every window is open."""
    rng = random.Random(1)
    return {
        "start": 0,
        "end": 28_800,
        "stops": [{"opens": 0, "closes": 28_800, "service": 30}] * MAX_STOPS,
        "travel": scatter(MAX_STOPS, lambda: rng.randrange(900)),
    }


def one_way_street(count):
    """Each stop is only in reach from the one numbered after it, so a first round takes longest."""
    places = range(count + 1)
    return {
        "start": 0,
        "end": 5,
        "stops": [{"opens": 0, "closes": 99, "service": 0}] * count,
        "travel": [[0 if b in (0, a, (a - 1) % (count + 1)) else 9 for b in places] for a in places],
    }


def long_lined():
    """The largest van with most of its legs closed, whose huge times make a line of 3.0 MB."""
    places = range(MAX_STOPS + 1)

    def leg(a, b):
        return 0 if a == b else LAST_SECOND if a * b and abs(a - b) > 10 else 1000 + abs(a - b)

    return {
        "start": 0,
        "stops": [{"opens": 0, "closes": 86_400, "service": 60}] * MAX_STOPS,
        "travel": [[leg(a, b) for b in places] for a in places],
    }


def first_stops(job, count):
    travel = [row[: count + 1] for row in job["travel"][: count + 1]]
    return job | {"stops": job["stops"][:count], "travel": travel}


LARGEST = [town(seed, MAX_STOPS, width) for seed, width in enumerate([900, 7200, 30_000, 90_000])]
