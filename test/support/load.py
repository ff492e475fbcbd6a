"""Keeps the server busy with other dispatchers, and judges how promptly it still answers."""
import statistics
import threading
import time
from concurrent.futures import ThreadPoolExecutor
from contextlib import contextmanager

from support.client import Client, plan
from support.jobs import town

# How late replies may be, in seconds. A busy machine holds up a few, and a slow server all of them.
USUAL_DELAY = 0.05
WORST_DELAY = 0.5


def check_prompt(delays):
    assert statistics.median(delays) <= USUAL_DELAY, sorted(delays)
    assert max(delays) <= WORST_DELAY, sorted(delays)


def lateness_of_a_short_call(client):
    return client.seconds_until_done(plan("short", town(1, 20, 900), 30)) - 0.03


@contextmanager
def others_who_keep_sending(request, count):
    """Each sends the request again as soon as its call is done or refused."""
    finished = threading.Event()

    def keep_sending(client):
        while not finished.is_set():
            client.send(request)
            while (reply := client.reply())["type"] == "update":
                pass
            assert reply["call"] == "other", reply

    with ThreadPoolExecutor(count) as pool:
        sending = pool.map(keep_sending, [Client() for _ in range(count)])
        try:
            yield
        finally:
            finished.set()
        list(sending)


def crowd(count):
    """Returns connections whose searches keep every core busy, and never find a better round."""
    all_at_the_depot = {
        "start": 0,
        "stops": [{"opens": 0, "closes": 0, "service": 0}] * 200,
        "travel": [[0] * 201] * 201,
    }
    requests = b"".join(plan(str(van), all_at_the_depot, 300_000) for van in range(5))
    clients = [Client() for _ in range(count)]
    for client in clients:
        client.send(requests)
        assert [client.reply()["number"] for _ in range(5)] == [1] * 5
    time.sleep(1)  # A connection's first slices go ahead of the others'.
    return clients
