#!/usr/bin/env python3
"""Keeps the built server counting for a few minutes, while others load readings and sign in.

That takes in the store's first compaction, about a minute after it starts, which ends the snapshots
that are still being read. The gate doesn't run this. After `stet build`:

    PROGRAM=$PWD/tmp/main PORT=7400 slow/long_counts.py
"""
import concurrent.futures
import os
import random
import sys
import time

sys.path.insert(0, os.path.join(os.path.dirname(os.path.abspath(__file__)), "..", "test"))
from harness import Client, Server, sign_in_promptly

SIZE = 100_000_000
ENGINEERS = 25


def count_every_reading():
    """No saved summary holds under this draft, so the count goes through every reading."""
    client = sign_in_promptly(timeout=1_200).with_draft("deck", f"DRIFT 0 {SIZE} 0 900")
    return client.ask(f"COUNT 0 {SIZE} steel")


def check_long_counts():
    client, rng = Client(), random.Random(1)
    readings = " ".join(str(rng.randrange(1_000)) for _ in range(200_000))
    client.ask("TABLE steel 5:1 100:1000")
    for start in range(0, SIZE, 200_000):
        client.ask(f"LOAD deck {start} {readings}")

    alone = count_every_reading()

    # Counts share a core, so each of these takes as long as one over a far longer record.
    with concurrent.futures.ThreadPoolExecutor(ENGINEERS) as pool:
        counts = [pool.submit(count_every_reading) for _ in range(ENGINEERS)]
        start = 0
        while concurrent.futures.wait(counts, timeout=0.1).not_done:
            client.ask(f"LOAD pier {start} {readings}")
            start += 200_000
            sign_in_promptly()

    assert all(count.result() == alone for count in counts)


def check_a_shutdown_in_the_middle(server):
    with concurrent.futures.ThreadPoolExecutor(10) as pool:
        for _ in range(10):
            pool.submit(count_every_reading)  # These are cut short.
        time.sleep(1)
        server.stop_cleanly(seconds=6)


with Server() as server:
    check_long_counts()
    check_a_shutdown_in_the_middle(server)
