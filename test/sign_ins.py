#!/usr/bin/env python3
"""Signs in to the built server while long queries keep it busy.

The test runner sets PROGRAM and PORT.
"""
import concurrent.futures
import random

from harness import Client, Server, sign_in_promptly

SIZE = 4_000_000


def sign_in_and_ask(query):
    sign_in_promptly().with_draft("deck", f"DESPIKE 0 {SIZE} 400 50").ask(query)


with Server():
    loader = Client()
    loader.ask("TABLE steel 5:1 100:1000")
    loader.load("deck", random.Random(1).choices(range(1_000), k=SIZE))

    queries = [f"COUNT 0 {SIZE} steel"] * 20 + [f"REPAIRS 0 {SIZE}"] * 5
    with concurrent.futures.ThreadPoolExecutor(len(queries)) as pool:
        running = [pool.submit(sign_in_and_ask, query) for query in queries]
        while concurrent.futures.wait(running, timeout=0.1).not_done:
            sign_in_promptly()

    for query in running:
        query.result()
