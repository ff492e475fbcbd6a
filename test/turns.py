#!/usr/bin/env python3
"""Checks that connections get equal shares of the search, whatever they send and from wherever."""
import random
import statistics
import time
from concurrent.futures import ThreadPoolExecutor

from support.client import Client, accept, plan
from support.jobs import LARGEST, open_all_day, town
from support.load import crowd
from support.server import running_server


def connections_take_equal_turns():
    clients = crowd(100)
    vans = b"".join(plan(f"van {van}", LARGEST[1], 3000) for van in range(4))
    no_stops = town(1, 0, 900)

    # What each dispatcher also sends, at once and then every 30 ms.
    habits = {
        "nothing": [],
        "staggered deadlines": [b"".join(plan(f"short {n}", no_stops, 30 * n) for n in range(90))],
        "short calls": [plan(f"short {n}", no_stops, 10) for n in range(90)],
        "accepted calls": [plan("short", no_stops, 9000), accept("short")] * 45,
        "mistakes": [accept("nobody")] * 90,
        "a slow line": [b" "] * 89 + [accept("nobody")],
    }

    def rounds_found(client, habit):
        client.send(b"".join(accept(str(van)) for van in range(5)) + vans)
        for message in habit:
            client.send(message)
            time.sleep(0.03)
        while (reply := client.reply())["call"] != "van 0" or reply["type"] != "done":
            pass
        return reply["number"]

    with ThreadPoolExecutor(len(habits)) as pool:
        found = dict(zip(habits, pool.map(rounds_found, clients, habits.values())))
    assert 1 < max(found.values()) <= 2 * min(found.values()), found


def last_numbers(offices, deadline_ms):
    """Each office has an address, and this many dispatchers. Returns how far each one's vans got."""
    vans = b"".join(plan(str(van), open_all_day(), deadline_ms) for van in range(4))
    clients = [Client(f"127.0.0.{2 + at}") for at, size in enumerate(offices) for _ in range(size)]

    def dispatch(client):
        client.send(vans)
        return [reply["number"] for reply in client.until_done(4) if reply["type"] == "done"]

    with ThreadPoolExecutor(len(clients)) as pool:
        numbers = pool.map(dispatch, clients)
        return [sum((next(numbers) for _ in range(size)), []) for size in offices]


def check_level(groups):
    medians = [statistics.median(numbers) for numbers in groups]
    assert min(medians) > 1 and min(medians) >= 0.75 * max(medians), medians


def an_office_of_ten_gets_as_far_as_ten_with_their_own_addresses():
    office, *others = last_numbers([10] + [1] * 10, 5000)
    check_level([office, sum(others, [])])


def so_does_every_office_however_the_dispatchers_are_spread(seed):
    rng = random.Random(seed)
    edges = [0, *sorted(rng.sample(range(2, 16, 2), rng.randint(1, 4))), 16]
    check_level(last_numbers([end - start for start, end in zip(edges, edges[1:])], 4000))


if __name__ == "__main__":
    with running_server(STET_MEMORY="8G"):
        connections_take_equal_turns()

    with running_server(STET_MEMORY="4G"):
        an_office_of_ten_gets_as_far_as_ten_with_their_own_addresses()

        # On an idle server, whoever has her plans taken up first has every core to herself until the
        # others' are. That head start has nothing to do with her address, but can sway a small office.
        bystanders = crowd(8)
        for seed in range(3):
            so_does_every_office_however_the_dispatchers_are_spread(seed)
