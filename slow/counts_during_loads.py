#!/usr/bin/env python3
"""Repeats long queries during a bulk load, in so little memory that the store ends their snapshots.

It takes about seven minutes, so the gate doesn't run it. After `stet build`:

    PROGRAM=$PWD/tmp/main PORT=7400 slow/counts_during_loads.py
"""
import concurrent.futures
import os
import random
import sys
import tempfile
import time

sys.path.insert(0, os.path.join(os.path.dirname(os.path.abspath(__file__)), "..", "test"))
from harness import Client, start_server

SIZE = 10_000_000
LINE = 200_000
SECONDS = 180
COUNT = f"COUNT 0 {SIZE} steel"


def draft_a_despike():
    client = Client()
    client.socket.settimeout(SECONDS)
    client.ask("OPEN deck")
    client.ask(f"DESPIKE 0 {SIZE} 400 50")
    return client


def keep_counting(alone):
    client, deadline = draft_a_despike(), time.time() + SECONDS
    while time.time() < deadline:
        assert client.ask(COUNT) == alone


def check_counts_while_loading(channel, start):
    client, rng = Client(), random.Random(1)
    client.ask("TABLE steel 5:1 100:1000")
    for tick in range(0, SIZE, LINE):
        readings = " ".join(map(str, rng.choices(range(1_000), k=LINE)))
        client.ask(f"LOAD deck {tick} {readings}")

    alone = draft_a_despike().ask(COUNT)
    with concurrent.futures.ThreadPoolExecutor(4) as pool:
        counts = [pool.submit(keep_counting, alone) for _ in range(4)]
        while not all(count.done() for count in counts):
            assert client.ask(f"LOAD {channel} {start} {readings}") == [f"OK added={LINE}\n"]
            start += LINE

    for count in counts:
        count.result()


for channel, start in [("pier", 0), ("deck", SIZE + 100)]:
    with tempfile.TemporaryDirectory() as folder:
        os.chdir(folder)
        server = start_server(STET_MEMORY="256MB")
        try:
            check_counts_while_loading(channel, start)
        finally:
            server.kill()
            server.wait()
