#!/usr/bin/env python3
"""Sends README.md's examples to the built server, in order, and compares each reply.

The test runner sets PROGRAM and PORT.
"""
import pathlib
import re
import textwrap

from harness import Client, Server

readme = (pathlib.Path(__file__).parent.parent / "README.md").read_text()
sign_in, *examples = re.findall(r"^    > (.*)\n((?:    [^>].*\n)+)", readme, re.MULTILINE)
assert sign_in[0].startswith("AUTH ") and examples

with Server():
    client = Client()
    for request, shown in examples:
        reply = "".join(client.ask(request, expected=("OK", "ERR")))
        assert reply == textwrap.dedent(shown), f"{request} gave {reply}"
