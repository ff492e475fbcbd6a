#!/usr/bin/env python3
"""Checks that a dispatcher's share of the search doesn't depend on who else is at her address."""
import random
import statistics
from concurrent.futures import ThreadPoolExecutor

from support.client import Client, plan
from support.jobs import scattered
from support.server import running_server


def last_numbers(offices, deadline_ms):
    """Each office has an address, and this many dispatchers. Returns how far each one's vans got."""
    vans = b"".join(plan(str(van), scattered(), deadline_ms) for van in range(4))
    clients = [Client(f"127.0.0.{2 + at}") for at, size in enumerate(offices) for _ in range(size)]

    def dispatch(client):
        client.send(vans)
        return [reply["number"] for reply in client.until_done(4) if reply["type"] == "done"]

    with ThreadPoolExecutor(len(clients)) as pool:
        numbers = pool.map(dispatch, clients)
        return [sum((next(numbers) for _ in range(size)), []) for size in offices]


def check_level(groups):
    medians = [statistics.median(numbers) for numbers in groups]
    assert min(medians) > 1 and min(medians) >= 0.75 * max(medians), medians


def an_office_of_ten_gets_as_far_as_ten_with_their_own_addresses():
    office, *others = last_numbers([10] + [1] * 10, 5000)
    check_level([office, sum(others, [])])


def so_does_every_office_however_the_dispatchers_are_spread(seed):
    rng = random.Random(seed)
    edges = [0, *sorted(rng.sample(range(2, 16, 2), rng.randint(1, 4))), 16]
    check_level(last_numbers([end - start for start, end in zip(edges, edges[1:])], 4000))


if __name__ == "__main__":
    with running_server(STET_MEMORY="4G"):
        an_office_of_ten_gets_as_far_as_ten_with_their_own_addresses()
        for seed in range(3):
            so_does_every_office_however_the_dispatchers_are_spread(seed)
