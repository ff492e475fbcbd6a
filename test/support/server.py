"""Runs the built server, and has the limits that README.md gives for it."""
import fcntl
import os
import subprocess
from contextlib import contextmanager

PORT = int(os.environ["PORT"])

MAX_STOPS = 500
MAX_LINE = 4 << 20
LAST_SECOND = 2**32 - 1
GRACE_PERIOD = 5


@contextmanager
def running_server(**settings):
    command = [os.environ["PROGRAM"], "--listen", f"127.0.0.1:{PORT}"]
    with open(__file__) as turn:
        fcntl.flock(turn, fcntl.LOCK_EX)  # Scripts run side by side, and each needs all of the cores.
        with subprocess.Popen(command, stdout=subprocess.PIPE, env=os.environ | settings) as server:
            try:
                assert server.stdout.readline().startswith(b"listening")
                yield server
            finally:
                server.kill()
