"""Callers who send more than fits in the server's memory, and check each answer that they get."""
import random
import time
from collections import Counter
from concurrent.futures import ThreadPoolExecutor

from support.client import Client, accept, plan
from support.jobs import first_stops, long_lined, working_day
from support.server import MAX_LINE, running_server


class Batch:
    """One line that's sent many times, with a new name in place of `NAME` each time."""

    def __init__(self, line, count, answers=("deadline", "busy"), after=0):
        self.line, self.count, self.answers, self.after = line, count, answers, after


def endings(batches, reads_after=0):
    """Plays one caller, and counts the reasons in the last replies to her requests."""
    client = Client()
    began = time.monotonic()

    def send():
        for which, batch in enumerate(batches):
            time.sleep(max(began + batch.after - time.monotonic(), 0))
            for number in range(batch.count):
                client.send(batch.line.replace(b"NAME", f"{which}.{number}".encode(), 1))

    opened, ended = set(), {}
    with ThreadPoolExecutor(1) as pool:
        sending = pool.submit(send)
        time.sleep(reads_after)
        while len(ended) < sum(batch.count for batch in batches):
            reply = client.reply()
            assert reply["type"] != "goodbye" and reply["call"] not in ended, reply
            is_first = reply["type"] == "refused" or reply["type"] == "update" and reply["number"] == 1
            assert is_first == (reply["call"] not in opened), reply
            opened.add(reply["call"])
            if reply["type"] != "update":
                assert reply["reason"] in batches[int(reply["call"].split(".")[0])].answers, reply
                ended[reply["call"]] = reply["reason"]
        sending.result()

    client.send(accept("nobody"))  # Her connection is still open, and has no more to say.
    assert client.reply() == {"type": "refused", "call": "nobody", "reason": "no_such_call"}
    client.hang_up()
    return Counter(ended.values())


def at_once(callers):
    with ThreadPoolExecutor(len(callers)) as pool:
        return sum(pool.map(lambda caller: endings(*caller), callers), Counter())


# From here on, a line is within the limits, and comes paired with the answers that it may get.
def van(job):
    return plan("NAME", job, 4000), {"deadline", "busy", "too_many_calls"}


def padded(line, answers):
    return line.rstrip().ljust(MAX_LINE - 10) + b"\n", answers


def nonsense(**fields):
    request = plan("NAME", {"start": 0, "stops": [], "travel": [[0]]} | fields, 0)
    return request.replace(b", ", b","), {"invalid"}


def costly_plans():
    """Plans whose calls hold much memory for as long as they're open."""
    day = working_day(1, 36_000, 2000)
    return [van(long_lined()), van(day), van(first_stops(day, 257)), padded(*van(day))]


def longest_lines():
    """Lines of nearly 4 MiB, which take much memory while they're read and parsed."""
    return [
        padded(*van(working_day(1, 36_000, 2000))),
        padded(accept("NAME"), {"no_such_call"}),
        nonsense(travel=[[0]] * (MAX_LINE // 4 - 100)),
        nonsense(travel=[[0] * (MAX_LINE // 2 - 100)]),
        nonsense(**{"n" * (MAX_LINE - 200): 0}),
    ]


def whatever_callers_send_each_request_gets_its_answer(seed, room):
    """Fills a server that has `room` connections. Each sends many plans, and then some long lines."""
    rng = random.Random(seed)
    with running_server(STET_MEMORY=f"{64 * room}M"):
        plans, longest = costly_plans(), longest_lines()
        callers = []
        for _ in range(room):
            batches = [Batch(line, rng.randint(30, 60), answers) for line, answers in rng.sample(plans, 2)]
            batches += [Batch(line, rng.randint(1, 8), answers) for line, answers in rng.sample(longest, 3)]
            callers.append((batches, rng.choice([0, 0, 1, 3])))
        assert at_once(callers)["deadline"] >= 20
