"""Jobs for the scripts."""
import math
import random

from support.server import MAX_STOPS


def town(seed, count, width):
    rng = random.Random(seed)
    places = [(rng.uniform(0, 900), rng.uniform(0, 900)) for _ in range(count + 1)]
    opens = [rng.randrange(120 * count) for _ in range(count)]
    return {
        "start": 0,
        "stops": [{"opens": at, "closes": at + width, "service": 30} for at in opens],
        "travel": [[round(math.dist(a, b)) for b in places] for a in places],
    }


def working_day(seed, width, side):
    """The largest van from 8:00 to 18:00, with a morning, a lunch and an afternoon break."""
    rng = random.Random(seed)
    places = [(rng.uniform(0, side), rng.uniform(0, side)) for _ in range(MAX_STOPS + 1)]
    opens = [rng.randint(28_800, 64_800 - width) for _ in range(MAX_STOPS)]
    return {
        "start": 28_800,
        "end": 64_800,
        "stops": [{"opens": at, "closes": at + width, "service": 30} for at in opens],
        "travel": [[round(math.dist(a, b)) for b in places] for a in places],
        "breaks": [
            {"opens": 34_200, "closes": 37_800, "seconds": 900},
            {"opens": 41_400, "closes": 48_600, "seconds": 2700},
            {"opens": 54_000, "closes": 57_600, "seconds": 900},
        ],
    }


def scattered():
    rng = random.Random(1)
    places = [(rng.randrange(900), rng.randrange(900)) for _ in range(MAX_STOPS + 1)]
    return {
        "start": 0,
        "end": 28_800,
        "stops": [{"opens": 0, "closes": 28_800, "service": 30}] * MAX_STOPS,
        "travel": [[round(math.dist(a, b)) for b in places] for a in places],
    }


def one_way_street(count):
    """Each stop is only in reach from the one numbered after it, so a first round takes longest."""
    places = range(count + 1)
    return {
        "start": 0,
        "end": 5,
        "stops": [{"opens": 0, "closes": 99, "service": 0}] * count,
        "travel": [[0 if b in (0, a, (a - 1) % (count + 1)) else 9 for b in places] for a in places],
    }


LARGEST = [town(seed, MAX_STOPS, width) for seed, width in enumerate([900, 7200, 30_000, 90_000])]
