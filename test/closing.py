#!/usr/bin/env python3
"""Checks how the built server closes connections: at a hang-up or a shutdown, or when it's full."""
import socket
import time

from support.client import Client, accept, plan
from support.jobs import LARGEST, town
from support.load import WORST_DELAY
from support.model import check_call
from support.server import GRACE_PERIOD, running_server


def closing_the_sending_side_still_gets_every_round():
    client = Client()
    client.send(plan("a", LARGEST[1], 500).rstrip())
    client.socket.shutdown(socket.SHUT_WR)
    assert check_call(client.until_done(), "a", LARGEST[1], "deadline") > 1
    assert client.lines.read() == b""


def a_shutdown_in_the_middle_of_a_search(server):
    client = Client()
    client.send(plan("a", LARGEST[3], 300_000))
    first = client.reply()
    server.terminate()
    check_call([first] + client.until_done(), "a", LARGEST[3], "closing")
    assert client.reply() == {"type": "goodbye", "reason": "shutdown"}
    assert server.wait(10) == 0


def a_full_server_turns_away_a_newcomer_and_keeps_its_calls(room):
    job = town(1, 5, 900)
    clients = [Client() for _ in range(room)]
    for client in clients:
        client.send(plan("a", job, 300_000))
    firsts = [client.reply() for client in clients]

    assert Client().reply() == {"type": "goodbye", "reason": "full"}
    for client, first in zip(clients, firsts):
        client.send(accept("a"))
        check_call([first] + client.until_done(), "a", job, "accepted")


def callers_who_have_hung_up_leave_their_places(room):
    job = town(1, 1, 900)
    for _ in range(room):
        client = Client()
        client.send(plan("a", job, 300_000))
        assert client.reply()["type"] == "update"
        client.hang_up()

    time.sleep(7)
    for client in [Client() for _ in range(room)]:
        client.send(plan("a", job, 0))
        check_call(client.until_done(), "a", job, "deadline")


def updates_do_not_put_off_the_end_of_the_grace_period(jobs):
    client = Client()
    client.send(b"".join(plan(str(van), job, 300_000) for van, job in enumerate(jobs)))
    client.socket.shutdown(socket.SHUT_WR)
    replies = [client.reply()]
    while replies[-1]["call"] != str(len(jobs) - 1):
        replies.append(client.reply())

    taken_up = time.monotonic()
    replies += client.until_done(len(jobs))
    assert abs(time.monotonic() - taken_up - GRACE_PERIOD) <= WORST_DELAY
    assert client.lines.read() == b""
    for van, job in enumerate(jobs):
        assert check_call(replies, str(van), job, "closing") > 1


if __name__ == "__main__":
    with running_server(STET_MEMORY="4G") as server:
        closing_the_sending_side_still_gets_every_round()
        a_shutdown_in_the_middle_of_a_search(server)

    with running_server(STET_MEMORY="512M"):
        a_full_server_turns_away_a_newcomer_and_keeps_its_calls(room=8)

    with running_server(STET_MEMORY="512M"):
        callers_who_have_hung_up_leave_their_places(room=8)

    with running_server(STET_MEMORY="512M"):
        updates_do_not_put_off_the_end_of_the_grace_period([town(n, 200, 7200) for n in range(20)])
        updates_do_not_put_off_the_end_of_the_grace_period(LARGEST * 5)
