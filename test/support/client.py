"""A dispatcher's side of a connection."""
import json
import socket
import time

from support.server import PORT


def plan(call, job, deadline_ms):
    request = {"type": "plan", "call": call, "deadline_ms": deadline_ms, "job": job}
    return json.dumps(request).encode() + b"\n"


def accept(call):
    return json.dumps({"type": "accept", "call": call}).encode() + b"\n"


class Client:
    def __init__(self, address="127.0.0.1"):
        self.socket = socket.create_connection(("127.0.0.1", PORT), 60, source_address=(address, 0))
        self.lines = self.socket.makefile("rb")
        self.send = self.socket.sendall

    def hang_up(self):
        self.lines.close()
        self.socket.close()

    def reply(self):
        return json.loads(self.lines.readline())

    def until_done(self, calls=1):
        replies = []
        while calls:
            replies.append(self.reply())
            assert replies[-1]["type"] in ("update", "done"), replies[-1]
            calls -= replies[-1]["type"] == "done"
        return replies

    def seconds_until_done(self, request):
        began = time.monotonic()
        self.send(request)
        self.until_done()
        return time.monotonic() - began
