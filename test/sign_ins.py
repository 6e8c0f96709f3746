#!/usr/bin/env python3
"""Signs in to the built server while long queries keep it busy.

The test runner sets PROGRAM and PORT, and starts this in an empty folder.
"""
import concurrent.futures
import random

from harness import Client, sign_in_promptly, start_server

SIZE = 4_000_000


def ask_under_a_despike(query):
    client = sign_in_promptly()
    client.ask("OPEN deck")
    client.ask(f"DESPIKE 0 {SIZE} 400 50")
    client.ask(query)


server = start_server()
try:
    loader = Client()
    loader.ask("TABLE steel 5:1 100:1000")
    loader.load("deck", random.Random(1).choices(range(1_000), k=SIZE))

    queries = [f"COUNT 0 {SIZE} steel"] * 20 + [f"REPAIRS 0 {SIZE}"] * 5
    with concurrent.futures.ThreadPoolExecutor(len(queries)) as pool:
        running = [pool.submit(ask_under_a_despike, query) for query in queries]
        while concurrent.futures.wait(running, timeout=0.1).not_done:
            sign_in_promptly()

    for query in running:
        query.result()
finally:
    server.kill()
