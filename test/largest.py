#!/usr/bin/env python3
"""Runs the built server on real sockets and a real clock, with the largest jobs that it allows."""
import random
import socket
import time
from concurrent.futures import ThreadPoolExecutor

from support.client import Client, accept, plan
from support.jobs import LARGEST, one_way_street, town, working_day
from support.load import (
    WORST_DELAY,
    check_prompt,
    crowd,
    lateness_of_a_short_call,
    others_who_keep_sending,
)
from support.model import check_best_placing, check_call
from support.server import GRACE_PERIOD, LAST_SECOND, MAX_LINE, MAX_STOPS, running_server


def twenty_vans_sent_before_any_reply_is_read():
    requests = b"".join(plan(str(van), LARGEST[van % 4], 2000) for van in range(20))
    client = Client()
    began = time.monotonic()
    client.send(requests)
    sent = time.monotonic()
    replies = client.until_done(20)
    assert began + 2 <= time.monotonic() <= sent + 2 + WORST_DELAY
    for van in range(20):
        assert check_call(replies, str(van), LARGEST[van % 4], "deadline") > 1


def the_largest_van_with_three_breaks():
    job = working_day(1, 7200, 250)
    client = Client()
    client.send(plan("a", job, 300))
    assert check_call(client.until_done(), "a", job, "deadline", check_best_placing) > 1


def the_largest_vans_with_a_late_window_end_with_less_driving():
    rested = working_day(1, 36_000, 250) | {"end": LAST_SECOND}
    rested["stops"][0] |= {"opens": 90_000, "closes": 90_000}
    client = Client()
    for job in (rested, rested | {"breaks": []}):
        client.send(plan("a", job, 300))
        *_, last, done = replies = client.until_done()
        check_call(replies, "a", job, "deadline", check_best_placing)
        assert done["round"]["driving"] < last["round"]["driving"]


def accepting_in_the_middle_of_a_search():
    client = Client()
    client.send(plan("a", LARGEST[2], 300_000))
    replies = [client.reply() for _ in range(3)]
    began = time.monotonic()
    client.send(accept("a"))
    replies += client.until_done()
    assert time.monotonic() - began <= WORST_DELAY
    check_call(replies, "a", LARGEST[2], "accepted")


def deadlines_and_accepts_are_prompt_while_twenty_vans_search():
    client = Client()
    client.send(b"".join(plan(str(van), LARGEST[van % 4], 300_000) for van in range(20)))
    while client.reply()["call"] != "19":
        pass

    check_prompt([lateness_of_a_short_call(client) for _ in range(20)])
    check_prompt([client.seconds_until_done(accept(str(van))) for van in range(20)])


def other_deadlines_during_a_slice_change_no_round():
    def first_rounds(other_requests):
        client = Client()
        client.send(plan("survivor", LARGEST[1], 300_000) + other_requests)
        rounds = []
        while len(rounds) < 120:  # Its search finds about 150.
            reply = client.reply()
            if reply["call"] == "survivor":
                rounds.append(reply["round"])
        client.send(accept("survivor"))
        return rounds

    # These have no stops, so they leave it all the time, and their deadlines fall in its slices.
    staggered = b"".join(plan(str(van), town(1, 0, 900), 3 * van) for van in range(99))
    assert first_rounds(staggered) == first_rounds(b"")


def a_name_used_again_during_a_slice_starts_from_the_beginning():
    client = Client()
    jobs = [town(seed, 100, 7200) for seed in (1, 2)]
    first_rounds = {}
    client.send(plan("a", jobs[0], 300_000))
    for which in [0, 0, 1, 1] * 10:
        client.send(accept("a") + plan("a", jobs[which], 300_000))
        client.until_done()
        updates = [client.reply() for _ in range(20)]
        assert updates == first_rounds.setdefault(which, updates)
    client.send(accept("a"))


def forty_dispatchers_keep_their_deadlines():
    job = town(9, 100, 3600)
    request = b"".join(plan(str(van), job, 1000) for van in range(5))

    def dispatch(_):
        client = Client()
        client.send(request)
        first = client.reply()
        began = time.monotonic()
        replies = [first] + client.until_done(5)
        return replies, time.monotonic() - began - 1

    with ThreadPoolExecutor(40) as pool:
        results = list(pool.map(dispatch, range(40)))
    check_prompt([delay for _, delay in results])
    for replies, _ in results:
        for van in range(5):
            check_call(replies, str(van), job, "deadline")


def no_kind_of_request_holds_up_other_dispatchers():
    no_stops = {"start": 0, "stops": [], "travel": [[0]]}
    requests = {
        "slow to place": plan("other", one_way_street(MAX_STOPS), 0),
        "slow to read": plan("other", no_stops | {"travel": [[0]] * (MAX_LINE // 6)}, 0),
        "slow to refuse": plan("other", no_stops | {str(n): 0 for n in range(MAX_LINE // 14)}, 0),
        "large": plan("other", LARGEST[1], 0),
        "searched": plan("other", LARGEST[3], 200),
        "tiny": accept("other"),
    }
    for kind, request in requests.items():
        print("while others send requests that are", kind, flush=True)
        client = Client()
        with others_who_keep_sending(request, count=24):
            check_prompt([lateness_of_a_short_call(client) for _ in range(10)])
            check_prompt([lateness_of_a_short_call(Client()) for _ in range(10)])


def every_kind_of_request_is_answered_promptly_on_a_crowded_server():
    clients = crowd(100)
    random.Random(0).shuffle(clients)  # In order, each would be asked just as her turn came.

    def check_answers(what, some_clients, request, answer):
        print("on a crowded server,", what, flush=True)
        delays = []
        for client in some_clients:
            time.sleep(0.01)  # so that her searches are waiting for a core
            began = time.monotonic()
            client.send(request)
            reply = client.reply()
            delays.append(time.monotonic() - began)
            assert (reply["type"], reply.get("reason")) == answer, reply
        check_prompt(delays)

    check_answers("an accept", clients[:15], accept("0"), ("done", "accepted"))
    check_answers("a mistake", clients[15:30], accept("nobody"), ("refused", "no_such_call"))
    check_answers("a plan", clients[30:45], plan("new", town(1, 20, 900), 0), ("update", None))
    check_answers("a bad line", clients[45:60], b"hello\n", ("done", "closing"))


def connections_take_equal_turns():
    clients = crowd(100)
    vans = b"".join(plan(f"van {van}", LARGEST[1], 3000) for van in range(4))
    no_stops = town(1, 0, 900)

    # What each dispatcher also sends, at once and then every 30 ms.
    habits = {
        "nothing": [],
        "staggered deadlines": [b"".join(plan(f"short {n}", no_stops, 30 * n) for n in range(90))],
        "short calls": [plan(f"short {n}", no_stops, 10) for n in range(90)],
        "accepted calls": [plan("short", no_stops, 9000), accept("short")] * 45,
        "mistakes": [accept("nobody")] * 90,
        "a slow line": [b" "] * 89 + [accept("nobody")],
    }

    def rounds_found(client, habit):
        client.send(b"".join(accept(str(van)) for van in range(5)) + vans)
        for message in habit:
            client.send(message)
            time.sleep(0.03)
        while (reply := client.reply())["call"] != "van 0" or reply["type"] != "done":
            pass
        return reply["number"]

    with ThreadPoolExecutor(len(habits)) as pool:
        found = dict(zip(habits, pool.map(rounds_found, clients, habits.values())))
    assert 1 < max(found.values()) <= 2 * min(found.values()), found


def closing_the_sending_side_still_gets_every_round():
    client = Client()
    client.send(plan("a", LARGEST[1], 500).rstrip())
    client.socket.shutdown(socket.SHUT_WR)
    assert check_call(client.until_done(), "a", LARGEST[1], "deadline") > 1
    assert client.lines.read() == b""


def updates_do_not_put_off_the_end_of_the_grace_period(jobs):
    client = Client()
    client.send(b"".join(plan(str(van), job, 300_000) for van, job in enumerate(jobs)))
    client.socket.shutdown(socket.SHUT_WR)
    replies = [client.reply()]
    while replies[-1]["call"] != str(len(jobs) - 1):
        replies.append(client.reply())

    taken_up = time.monotonic()
    replies += client.until_done(len(jobs))
    assert abs(time.monotonic() - taken_up - GRACE_PERIOD) <= WORST_DELAY
    assert client.lines.read() == b""
    for van, job in enumerate(jobs):
        assert check_call(replies, str(van), job, "closing") > 1


def the_limits_are_exact():
    places = range(MAX_STOPS + 1)
    job = {
        "start": LAST_SECOND,
        "stops": [{"opens": LAST_SECOND, "closes": LAST_SECOND, "service": LAST_SECOND}] * MAX_STOPS,
        "travel": [[0 if a == b else LAST_SECOND for b in places] for a in places],
    }
    client = Client()
    client.send(plan("a", job, 100).rstrip().ljust(MAX_LINE) + b"\n")
    check_call(client.until_done(), "a", job, "deadline")

    client.send(plan("a", town(1, MAX_STOPS + 1, 900), 100))
    assert "at most 500 stops" in client.reply()["detail"]

    client.send(plan("a", one_way_street(1100), 100))
    reply = client.reply()
    assert reply["reason"] == "invalid" and "at most 500 stops" in reply["detail"]

    client.send(b" " * (MAX_LINE + 1) + b"\n")
    assert client.reply() == {"type": "goodbye", "reason": "line_too_long"}


def a_shutdown_in_the_middle_of_a_search(server):
    client = Client()
    client.send(plan("a", LARGEST[3], 300_000))
    first = client.reply()
    server.terminate()
    check_call([first] + client.until_done(), "a", LARGEST[3], "closing")
    assert client.reply() == {"type": "goodbye", "reason": "shutdown"}
    assert server.wait(10) == 0


def running_out_of_memory_only_refuses_new_calls():
    client = Client()
    replies = []
    for van in range(100):
        client.send(plan(str(van), LARGEST[0], 300_000))
        replies.append(client.reply())
        while replies[-1]["call"] != str(van):
            replies.append(client.reply())
        if replies[-1]["type"] == "refused":
            break
    assert van >= 20 and replies[-1] == {"type": "refused", "call": str(van), "reason": "busy"}

    client.send(accept("0"))
    check_call(replies + client.until_done(), "0", LARGEST[0], "accepted")


def a_full_server_turns_away_a_newcomer_and_keeps_its_calls(room):
    job = town(1, 5, 900)
    clients = [Client() for _ in range(room)]
    for client in clients:
        client.send(plan("a", job, 300_000))
    firsts = [client.reply() for client in clients]

    assert Client().reply() == {"type": "goodbye", "reason": "full"}
    for client, first in zip(clients, firsts):
        client.send(accept("a"))
        check_call([first] + client.until_done(), "a", job, "accepted")


def callers_who_have_hung_up_leave_their_places(room):
    job = town(1, 1, 900)
    for _ in range(room):
        client = Client()
        client.send(plan("a", job, 300_000))
        assert client.reply()["type"] == "update"
        client.hang_up()

    time.sleep(7)
    for client in [Client() for _ in range(room)]:
        client.send(plan("a", job, 0))
        check_call(client.until_done(), "a", job, "deadline")


def main():
    with running_server(STET_MEMORY="4G") as server:
        twenty_vans_sent_before_any_reply_is_read()
        the_largest_van_with_three_breaks()
        the_largest_vans_with_a_late_window_end_with_less_driving()
        accepting_in_the_middle_of_a_search()
        deadlines_and_accepts_are_prompt_while_twenty_vans_search()
        other_deadlines_during_a_slice_change_no_round()
        a_name_used_again_during_a_slice_starts_from_the_beginning()
        forty_dispatchers_keep_their_deadlines()
        no_kind_of_request_holds_up_other_dispatchers()
        closing_the_sending_side_still_gets_every_round()
        the_limits_are_exact()
        a_shutdown_in_the_middle_of_a_search(server)

    with running_server(STET_MEMORY="8G"):
        every_kind_of_request_is_answered_promptly_on_a_crowded_server()

    with running_server(STET_MEMORY="8G"):
        connections_take_equal_turns()

    with running_server(STET_MEMORY="512M"):
        a_full_server_turns_away_a_newcomer_and_keeps_its_calls(room=8)

    with running_server(STET_MEMORY="512M"):
        callers_who_have_hung_up_leave_their_places(room=8)

    with running_server(STET_MEMORY="512M"):
        updates_do_not_put_off_the_end_of_the_grace_period([town(n, 200, 7200) for n in range(20)])
        updates_do_not_put_off_the_end_of_the_grace_period(LARGEST * 5)

    with running_server(STET_MEMORY="128M"):
        running_out_of_memory_only_refuses_new_calls()


if __name__ == "__main__":
    main()
