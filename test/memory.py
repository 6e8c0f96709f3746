#!/usr/bin/env python3
"""Runs the built server with too little memory, which mustn't cost anyone their draft.

The test runner sets PROGRAM and PORT.
"""
import concurrent.futures
import itertools

from harness import Client, Server

MASK = "MASK 0 1"
DRAFT = ["draft kind=mask from=0 to=1\n", "OK channel=deck revision=0 draft=1\n"]


def check_a_count_that_does_not_fit():
    client = Client().with_draft("deck", MASK)
    client.ask("COUNT 0 999999 steel", expected="ERR busy")
    assert client.ask("DRAFT") == DRAFT
    client.ask("COUNT 0 1000 steel")


def fill_memory(client, numbers):
    """Saves these damage tables, which are kept in memory, until there's no room for another."""
    rows = " ".join(f"{size}:{size}" for size in range(1, 4_097))
    for number in numbers:
        [reply] = client.ask(f"TABLE filler{number} {rows}", expected=("OK", "ERR down"))
        if reply.startswith("ERR"):
            return


def check_counts_that_do_not_fit_together():
    """Each count takes about 1 MB while it corrects a block, and there's room for a few dozen."""
    clients = [Client().with_draft("deck", MASK, "DESPIKE 0 1000000 1 1") for _ in range(100)]
    count = "COUNT 0 1000000 steel"
    alone = clients[0].ask(count)

    fill_memory(clients[0], range(2_600))
    with concurrent.futures.ThreadPoolExecutor(len(clients)) as pool:
        assert all(reply == alone for reply in pool.map(lambda client: client.ask(count), clients))


def check_requests_of_every_size():
    """With memory full, a request gets its usual reply or a refusal that changes nothing."""
    client = Client().with_draft("deck", MASK)
    sizes = [10, 1_000, 5_000, 10_000, 20_000, 40_000, 70_000, 100_000]
    reads = ["CHANNELS", "HISTORY"]
    reads += [f"READ 0 {size}" for size in sizes] + [f"COUNT 0 {size} steel" for size in sizes]
    usual = {request: client.ask(request) for request in reads}

    fill_memory(Client(), itertools.count())
    for request in reads:
        reply = client.ask(request, expected=("OK", "ERR busy"))
        assert reply == usual[request] or reply == ["ERR busy try again later\n"], request
        assert client.ask("DRAFT") == DRAFT

    for size in sizes:
        [reply] = client.ask(f"LOAD pier{size} 0" + " 1 2 3 4 5" * size, ("OK", "ERR busy", "ERR down"))
        is_saved = any(f"name=pier{size} " in line for line in client.ask("CHANNELS"))
        assert is_saved == (reply == f"OK added={5 * size}\n"), reply
        assert client.ask("DRAFT") == DRAFT


with Server(STET_MEMORY="256MB"):
    loader = Client()
    loader.ask("TABLE steel 1:1")

    # Each swing is larger than the last, so a count has to hold them all.
    loader.load("deck", [tick if tick % 2 else -tick for tick in range(1_000_000)])
    check_requests_of_every_size()
    check_a_count_that_does_not_fit()

with Server(STET_MEMORY="256MB"):
    loader = Client()
    loader.ask("TABLE steel 1:1")
    loader.load("deck", [tick * tick % 1_009 for tick in range(1_000_000)])
    check_counts_that_do_not_fit_together()
