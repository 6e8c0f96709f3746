#!/usr/bin/env python3
"""Runs the built server with too little memory, which mustn't cost anyone their draft.

The test runner sets PROGRAM and PORT, and starts this in an empty folder.
"""
from harness import Client, start_server

DRAFT = ["draft kind=mask from=0 to=1\n", "OK channel=deck revision=0 draft=1\n"]


def start_a_draft():
    client = Client()
    client.ask("OPEN deck")
    client.ask("MASK 0 1")
    return client


def check_a_count_that_does_not_fit():
    client = start_a_draft()
    client.ask("COUNT 0 999999 steel", expected="ERR busy")
    assert client.ask("DRAFT") == DRAFT
    client.ask("COUNT 0 1000 steel")


server = start_server(STET_MEMORY="80MB")
try:
    loader = Client()
    loader.ask("TABLE steel 1:1")

    # Each swing is larger than the last, so a count has to hold them all.
    loader.load("deck", [tick if tick % 2 else -tick for tick in range(1_000_000)])
    check_a_count_that_does_not_fit()
finally:
    server.kill()
