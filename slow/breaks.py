#!/usr/bin/env python3
"""Checks of the largest jobs with breaks, which would make the scripts in test/ too slow.

After `stet build`, run: PROGRAM=tmp/main PORT=9000 slow/breaks.py
"""
import sys
import time
from concurrent.futures import ThreadPoolExecutor
from pathlib import Path

sys.path.append(str(Path(__file__).parent.parent / "test"))
from support.client import Client, accept, plan
from support.jobs import one_way_street, working_day
from support.load import WORST_DELAY, check_prompt, lateness_of_a_short_call, others_who_keep_sending
from support.model import check_best_placing, check_call, check_no_room_with_breaks
from support.server import LAST_SECOND, MAX_STOPS, running_server


def twenty_vans_with_three_breaks():
    jobs = [working_day(seed, width, 250) for seed, width in enumerate([1800, 7200, 14_400, 36_000])]
    requests = b"".join(plan(str(van), jobs[van % 4], 3000) for van in range(20))
    client = Client()

    def send_and_accept():
        client.send(requests)
        time.sleep(1)
        accepted = time.monotonic()
        client.send(accept("0"))
        return accepted

    replies, began, ended = [], {}, {}
    with ThreadPoolExecutor(1) as pool:
        accepted = pool.submit(send_and_accept)
        while len(ended) < 20:
            replies.append(reply := client.reply())
            began.setdefault(reply["call"], time.monotonic())
            if reply["type"] != "update":
                ended[reply["call"]] = time.monotonic()

    delays = [ended.pop("0") - accepted.result()]
    check_prompt(delays + [at - began[call] - 3 for call, at in ended.items()])
    for van in range(20):
        reason = "deadline" if van else "accepted"
        assert check_call(replies, str(van), jobs[van % 4], reason, check_best_placing) > 1


def first_and_last_rounds_have_no_room():
    client = Client()
    for width in (1800, 14_400, 36_000):
        job = working_day(1, width, 900)
        client.send(plan("a", job, 1000))
        replies = client.until_done()
        check_call(replies, "a", job, "deadline", check_best_placing)
        assert replies[0]["round"]["unplaced"]
        for reply in (replies[0], replies[-1]):
            check_no_room_with_breaks(job, reply["round"])


def awkward_jobs():
    """One-way streets where the shift rules out the other slots, or the breaks do, or the windows."""
    street = one_way_street(MAX_STOPS)

    def breaks(closes, seconds):
        return [{"opens": at, "closes": closes, "seconds": seconds} for at in (0, closes, closes)]

    windows = {
        "end": LAST_SECOND,
        "stops": [{"opens": 0, "closes": 1000 * n, "service": 0} for n in range(1, MAX_STOPS + 1)],
        "travel": [
            [1000 * b + 1 if leg and not 0 < a < b else 0 for b, leg in enumerate(row)]
            for a, row in enumerate(street["travel"])
        ],
    }
    return [
        street | {"breaks": breaks(3, 1)},
        street | {"end": 999, "breaks": breaks(5, 1000)},
        street | {"end": 999, "breaks": breaks(5, 30)},
        street | windows | {"breaks": breaks(5, 30)},
    ]


def the_most_awkward_first_rounds_are_prompt():
    client = Client()
    for job in awkward_jobs():
        delay = client.seconds_until_done(plan("a", job, 0))
        print(f"an awkward first round took {delay:.2f} s", flush=True)
        assert delay <= WORST_DELAY


def breaks_do_not_hold_up_other_dispatchers():
    searched = [plan("other", working_day(1, 36_000, side), 200) for side in (250, 3000)]
    for request in searched + [plan("other", job, 0) for job in awkward_jobs()]:
        client = Client()
        with others_who_keep_sending(request, count=24):
            check_prompt([lateness_of_a_short_call(client) for _ in range(10)])


if __name__ == "__main__":
    with running_server(STET_MEMORY="4G"):
        twenty_vans_with_three_breaks()
        the_most_awkward_first_rounds_are_prompt()
        breaks_do_not_hold_up_other_dispatchers()
        first_and_last_rounds_have_no_room()
