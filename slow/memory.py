#!/usr/bin/env python3
"""More draws of test/memory_mixes.py, on larger servers, and the worst mix that we know of.

After `stet build`, run: PROGRAM=tmp/main PORT=9000 slow/memory.py
"""
import sys
from pathlib import Path

sys.path.append(str(Path(__file__).parent.parent / "test"))
from support.client import plan
from support.flood import (
    Batch,
    at_once,
    longest_lines,
    whatever_callers_send_each_request_gets_its_answer,
)
from support.jobs import first_stops, working_day
from support.server import running_server


def the_most_searches_and_then_the_longest_lines(room):
    """Jobs of 240 stops have the largest searches for the room that they take."""
    job = first_stops(working_day(1, 36_000, 250), 240) | {"end": 39_000}
    job["stops"] = [stop | {"opens": 0} for stop in job["stops"]]
    batches = [Batch(plan("NAME", job, 4000 * room), 100)]
    batches += [Batch(line, 5, answers, after=3 * room) for line, answers in longest_lines()]
    with running_server(STET_MEMORY=f"{64 * room}M"):
        assert at_once([(batches, 0)] * room)["busy"] > 0


if __name__ == "__main__":
    for room in (1, 2, 8):
        the_most_searches_and_then_the_longest_lines(room)
    for seed, room in enumerate([1, 2, 2, 3, 4, 8, 8, 16], 10):
        whatever_callers_send_each_request_gets_its_answer(seed, room)
