#!/usr/bin/env python3
"""Repeats long queries during a bulk load, in so little memory that the store ends their snapshots.

It takes about seven minutes, so the gate doesn't run it. After `stet build`:

    PROGRAM=$PWD/tmp/main PORT=7400 slow/counts_during_loads.py
"""
import concurrent.futures
import os
import random
import sys
import time

sys.path.insert(0, os.path.join(os.path.dirname(os.path.abspath(__file__)), "..", "test"))
from harness import Client, Server

SIZE = 10_000_000
LINE = 200_000
SECONDS = 180
DESPIKE = f"DESPIKE 0 {SIZE} 400 50"
COUNT = f"COUNT 0 {SIZE} steel"


def keep_counting(alone):
    client = Client(timeout=SECONDS).with_draft("deck", DESPIKE)
    deadline = time.time() + SECONDS
    while time.time() < deadline:
        assert client.ask(COUNT) == alone


def check_counts_while_loading(channel, start):
    client, rng = Client(), random.Random(1)
    client.ask("TABLE steel 5:1 100:1000")
    for tick in range(0, SIZE, LINE):
        readings = " ".join(map(str, rng.choices(range(1_000), k=LINE)))
        client.ask(f"LOAD deck {tick} {readings}")

    alone = Client(timeout=SECONDS).with_draft("deck", DESPIKE).ask(COUNT)
    with concurrent.futures.ThreadPoolExecutor(4) as pool:
        counts = [pool.submit(keep_counting, alone) for _ in range(4)]
        while not all(count.done() for count in counts):
            assert client.ask(f"LOAD {channel} {start} {readings}") == [f"OK added={LINE}\n"]
            start += LINE

    for count in counts:
        count.result()


for channel, start in [("pier", 0), ("deck", SIZE + 100)]:
    with Server(STET_MEMORY="256MB"):
        check_counts_while_loading(channel, start)
