#!/usr/bin/env python3
"""Sends the built server the largest jobs and lines that it allows, and some just beyond them."""
import time

from support.client import Client, plan
from support.jobs import LARGEST, one_way_street, town, working_day
from support.load import WORST_DELAY
from support.model import check_best_placing, check_call
from support.server import LAST_SECOND, MAX_LINE, MAX_STOPS, running_server


def twenty_vans_sent_before_any_reply_is_read():
    requests = b"".join(plan(str(van), LARGEST[van % 4], 2000) for van in range(20))
    client = Client()
    began = time.monotonic()
    client.send(requests)
    sent = time.monotonic()
    replies = client.until_done(20)
    assert began + 2 <= time.monotonic() <= sent + 2 + WORST_DELAY
    for van in range(20):
        assert check_call(replies, str(van), LARGEST[van % 4], "deadline") > 1


def the_largest_van_with_three_breaks():
    job = working_day(1, 7200, 250)
    client = Client()
    client.send(plan("a", job, 300))
    assert check_call(client.until_done(), "a", job, "deadline", check_best_placing) > 1


def the_largest_vans_with_a_late_window_end_with_less_driving():
    rested = working_day(1, 36_000, 250) | {"end": LAST_SECOND}
    rested["stops"][0] |= {"opens": 90_000, "closes": 90_000}
    client = Client()
    for job in (rested, rested | {"breaks": []}):
        client.send(plan("a", job, 300))
        *_, last, done = replies = client.until_done()
        check_call(replies, "a", job, "deadline", check_best_placing)
        assert done["round"]["driving"] < last["round"]["driving"]


def the_limits_are_exact():
    places = range(MAX_STOPS + 1)
    job = {
        "start": LAST_SECOND,
        "stops": [{"opens": LAST_SECOND, "closes": LAST_SECOND, "service": LAST_SECOND}] * MAX_STOPS,
        "travel": [[0 if a == b else LAST_SECOND for b in places] for a in places],
    }
    client = Client()
    client.send(plan("a", job, 100).rstrip().ljust(MAX_LINE) + b"\n")
    check_call(client.until_done(), "a", job, "deadline")

    client.send(plan("a", town(1, MAX_STOPS + 1, 900), 100))
    assert "at most 500 stops" in client.reply()["detail"]

    client.send(plan("a", one_way_street(1100), 100))
    reply = client.reply()
    assert reply["reason"] == "invalid" and "at most 500 stops" in reply["detail"]

    client.send(b" " * (MAX_LINE + 1) + b"\n")
    assert client.reply() == {"type": "goodbye", "reason": "line_too_long"}


if __name__ == "__main__":
    with running_server(STET_MEMORY="4G"):
        twenty_vans_sent_before_any_reply_is_read()
        the_largest_van_with_three_breaks()
        the_largest_vans_with_a_late_window_end_with_less_driving()
        the_limits_are_exact()
