#!/usr/bin/env python3
"""Like test/memory.py, but with drawn mixes of callers. Together they would take over a minute."""
from support.flood import whatever_callers_send_each_request_gets_its_answer


if __name__ == "__main__":
    for seed, room in enumerate([2, 4]):
        whatever_callers_send_each_request_gets_its_answer(seed, room)
