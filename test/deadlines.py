#!/usr/bin/env python3
"""Checks on a real clock that deadlines and accepts are prompt, and disturb no other call."""
import random
import time
from concurrent.futures import ThreadPoolExecutor

from support.client import Client, accept, plan
from support.jobs import LARGEST, one_way_street, town
from support.load import (
    WORST_DELAY,
    check_prompt,
    crowd,
    lateness_of_a_short_call,
    others_who_keep_sending,
)
from support.model import check_call
from support.server import MAX_LINE, MAX_STOPS, running_server


def accepting_in_the_middle_of_a_search():
    client = Client()
    client.send(plan("a", LARGEST[2], 300_000))
    replies = [client.reply() for _ in range(3)]
    began = time.monotonic()
    client.send(accept("a"))
    replies += client.until_done()
    assert time.monotonic() - began <= WORST_DELAY
    check_call(replies, "a", LARGEST[2], "accepted")


def deadlines_and_accepts_are_prompt_while_twenty_vans_search():
    client = Client()
    client.send(b"".join(plan(str(van), LARGEST[van % 4], 300_000) for van in range(20)))
    while client.reply()["call"] != "19":
        pass

    check_prompt([lateness_of_a_short_call(client) for _ in range(20)])
    check_prompt([client.seconds_until_done(accept(str(van))) for van in range(20)])


def other_deadlines_during_a_slice_change_no_round():
    def first_rounds(other_requests):
        client = Client()
        client.send(plan("survivor", LARGEST[1], 300_000) + other_requests)
        rounds = []
        while len(rounds) < 120:  # Its search finds about 150.
            reply = client.reply()
            if reply["call"] == "survivor":
                rounds.append(reply["round"])
        client.send(accept("survivor"))
        return rounds

    # These have no stops, so they leave it all the time, and their deadlines fall in its slices.
    staggered = b"".join(plan(str(van), town(1, 0, 900), 3 * van) for van in range(99))
    assert first_rounds(staggered) == first_rounds(b"")


def a_name_used_again_during_a_slice_starts_from_the_beginning():
    client = Client()
    jobs = [town(seed, 100, 7200) for seed in (1, 2)]
    first_rounds = {}
    client.send(plan("a", jobs[0], 300_000))
    for which in [0, 0, 1, 1] * 10:
        client.send(accept("a") + plan("a", jobs[which], 300_000))
        client.until_done()
        updates = [client.reply() for _ in range(20)]
        assert updates == first_rounds.setdefault(which, updates)
    client.send(accept("a"))


def forty_dispatchers_keep_their_deadlines():
    job = town(9, 100, 3600)
    request = b"".join(plan(str(van), job, 1000) for van in range(5))

    def dispatch(_):
        client = Client()
        client.send(request)
        first = client.reply()
        began = time.monotonic()
        replies = [first] + client.until_done(5)
        return replies, time.monotonic() - began - 1

    with ThreadPoolExecutor(40) as pool:
        results = list(pool.map(dispatch, range(40)))
    check_prompt([delay for _, delay in results])
    for replies, _ in results:
        for van in range(5):
            check_call(replies, str(van), job, "deadline")


def no_kind_of_request_holds_up_other_dispatchers():
    no_stops = {"start": 0, "stops": [], "travel": [[0]]}
    requests = {
        "slow to place": plan("other", one_way_street(MAX_STOPS), 0),
        "slow to read": plan("other", no_stops | {"travel": [[0]] * (MAX_LINE // 6)}, 0),
        "slow to refuse": plan("other", no_stops | {str(n): 0 for n in range(MAX_LINE // 14)}, 0),
        "large": plan("other", LARGEST[1], 0),
        "searched": plan("other", LARGEST[3], 200),
        "tiny": accept("other"),
    }
    for kind, request in requests.items():
        print("while others send requests that are", kind, flush=True)
        client = Client()
        with others_who_keep_sending(request, count=24):
            check_prompt([lateness_of_a_short_call(client) for _ in range(10)])
            check_prompt([lateness_of_a_short_call(Client()) for _ in range(10)])


def every_kind_of_request_is_answered_promptly_on_a_crowded_server():
    clients = crowd(100)
    random.Random(0).shuffle(clients)  # In order, each would be asked just as her turn came.

    def check_answers(what, some_clients, request, answer):
        print("on a crowded server,", what, flush=True)
        delays = []
        for client in some_clients:
            time.sleep(0.01)  # so that her searches are waiting for a core
            began = time.monotonic()
            client.send(request)
            reply = client.reply()
            delays.append(time.monotonic() - began)
            assert (reply["type"], reply.get("reason")) == answer, reply
        check_prompt(delays)

    check_answers("an accept", clients[:15], accept("0"), ("done", "accepted"))
    check_answers("a mistake", clients[15:30], accept("nobody"), ("refused", "no_such_call"))
    check_answers("a plan", clients[30:45], plan("new", town(1, 20, 900), 0), ("update", None))
    check_answers("a bad line", clients[45:60], b"hello\n", ("done", "closing"))


if __name__ == "__main__":
    with running_server(STET_MEMORY="4G"):
        accepting_in_the_middle_of_a_search()
        deadlines_and_accepts_are_prompt_while_twenty_vans_search()
        other_deadlines_during_a_slice_change_no_round()
        a_name_used_again_during_a_slice_starts_from_the_beginning()
        forty_dispatchers_keep_their_deadlines()
        no_kind_of_request_holds_up_other_dispatchers()

    with running_server(STET_MEMORY="8G"):
        every_kind_of_request_is_answered_promptly_on_a_crowded_server()
