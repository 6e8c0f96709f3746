"""Starts the built server and talks to it, for the scripts."""
import os
import socket
import subprocess
import time

PORT = int(os.environ["PORT"])
TOKEN = "0123456789abcdef0123"


def start_server(**settings):
    server = subprocess.Popen(
        [os.environ["PROGRAM"], "--listen", f"127.0.0.1:{PORT}"],
        env={**os.environ, "TOKENS": f"ann:{TOKEN}", **settings},
        stdout=subprocess.PIPE,
    )
    assert server.stdout.readline().startswith(b"listening")
    return server


class Client:
    def __init__(self):
        self.socket = socket.create_connection(("127.0.0.1", PORT), timeout=60)
        self.replies = self.socket.makefile()
        self.ask(f"AUTH {TOKEN}")

    def ask(self, request, expected="OK"):
        """Returns the reply's lines."""
        self.socket.sendall(f"{request}\n".encode())
        lines = []
        while not lines or not lines[-1].startswith(("OK", "ERR")):
            lines.append(self.replies.readline())
            assert lines[-1], f"no reply to {request[:40]}"
        assert lines[-1].startswith(expected), f"{request[:40]} gave {lines[-1]}"
        return lines

    def load(self, channel, values):
        """None is a sample that the logger missed."""
        words = ["NAN" if value is None else str(value) for value in values]
        for start in range(0, len(words), 100_000):
            self.ask(f"LOAD {channel} {start} " + " ".join(words[start:start + 100_000]))

    def cycles_by_range(self, start, end):
        lines = self.ask(f"COUNT {start} {end} cubic 100")
        bins = [dict(word.split("=") for word in line.split()[1:]) for line in lines if line.startswith("bin ")]
        return {int(row["range"]): float(row["cycles"]) for row in bins}


def sign_in_promptly():
    began = time.monotonic()
    client = Client()
    waited = time.monotonic() - began
    assert waited < 2, f"an AUTH waited {waited:.1f} s"
    return client
