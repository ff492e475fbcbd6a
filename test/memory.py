#!/usr/bin/env python3
"""Sends the built server more than fits in its memory, which may only get new plans refused."""
import json
import socket

from support.client import Client, accept, plan
from support.flood import Batch, at_once
from support.jobs import LARGEST, long_lined
from support.model import check_call
from support.server import MAX_LINE, running_server

LONG_LINED = long_lined()


def running_out_of_memory_only_refuses_new_calls():
    client = Client()
    replies = []
    for van in range(100):
        client.send(plan(str(van), LARGEST[0], 300_000))
        replies.append(client.reply())
        while replies[-1]["call"] != str(van):
            replies.append(client.reply())
        if replies[-1]["type"] == "refused":
            break
    assert van >= 20 and replies[-1] == {"type": "refused", "call": str(van), "reason": "busy"}

    client.send(accept("0"))
    check_call(replies + client.until_done(), "0", LARGEST[0], "accepted")


def eight_callers_with_fifty_large_plans_each():
    ended = at_once([([Batch(plan("NAME", LONG_LINED, 8000), 50)], 0)] * 8)
    assert set(ended) == {"deadline", "busy"}, ended


def callers_who_wait_before_they_read():
    van = plan("NAME", LARGEST[2], 15_000)
    ended = at_once([([Batch(van, 16), Batch(van, 50, after=4)], 8)] * 7 + [([Batch(van, 20)], 0)])
    assert set(ended) == {"deadline", "busy"}, ended


def eight_callers_with_twenty_large_plans_each_fit():
    ended = at_once([([Batch(plan("NAME", LONG_LINED, 8000), 20)], 0)] * 8)
    assert ended == {"deadline": 160}, ended


def twenty_of_the_longest_lines_are_taken_in_while_replies_wait():
    client = Client()
    client.socket.setsockopt(socket.SOL_SOCKET, socket.SO_RCVBUF, 1 << 16)
    mistakes = 20_000
    client.send(accept("n" * 200) * mistakes)
    for van in range(20):
        request = {"job": LONG_LINED, "call": str(van), "deadline_ms": 0, "type": "plan"}
        client.send(json.dumps(request).encode().ljust(MAX_LINE - (1 << 18)) + b"\n")
    assert all(client.reply()["reason"] == "no_such_call" for _ in range(mistakes))
    client.until_done(20)
    client.hang_up()


if __name__ == "__main__":
    with running_server(STET_MEMORY="128M"):
        running_out_of_memory_only_refuses_new_calls()

    with running_server(STET_MEMORY="512M"):
        eight_callers_with_fifty_large_plans_each()
        callers_who_wait_before_they_read()
        eight_callers_with_twenty_large_plans_each_fit()
        twenty_of_the_longest_lines_are_taken_in_while_replies_wait()
