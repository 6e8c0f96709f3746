"""Starts the built server and talks to it, for the scripts."""
import os
import socket
import subprocess
import tempfile
import time

PROGRAM = os.path.abspath(os.environ["PROGRAM"])
PORT = int(os.environ["PORT"])
TOKEN = "0123456789abcdef0123"


class Server:
    """Runs the server on new data, for the length of a `with` block."""

    def __init__(self, **settings):
        self.settings = settings

    def __enter__(self):
        self.folder = tempfile.TemporaryDirectory()
        self.start()
        return self

    def __exit__(self, *_):
        self.kill()
        self.folder.cleanup()

    def start(self):
        self.process = subprocess.Popen(
            [PROGRAM, "--listen", f"127.0.0.1:{PORT}"],
            cwd=self.folder.name,
            env={**os.environ, "TOKENS": f"ann:{TOKEN}", **self.settings},
            stdout=subprocess.PIPE,
        )
        assert self.process.stdout.readline().startswith(b"listening")

    def kill(self):
        self.process.kill()
        self.process.wait()

    def crash_and_restart(self):
        self.kill()
        self.start()

    def stop_cleanly(self, seconds):
        self.process.terminate()
        assert self.process.wait(seconds) == 0, "the server didn't stop cleanly"


class Client:
    def __init__(self, timeout=60):
        self.socket = socket.create_connection(("127.0.0.1", PORT), timeout=timeout)
        self.replies = self.socket.makefile()
        self.ask(f"AUTH {TOKEN}")

    def ask(self, request, expected="OK"):
        """Returns the reply's lines."""
        self.socket.sendall(f"{request}\n".encode())
        lines = []
        while not lines or not lines[-1].startswith(("OK", "ERR")):
            lines.append(self.replies.readline())
            assert lines[-1], f"no reply to {request[:40]}"
        assert lines[-1].startswith(expected), f"{request[:40]} gave {lines[-1]}"
        return lines

    def load(self, channel, values):
        """None is a sample that the logger missed."""
        words = ["NAN" if value is None else str(value) for value in values]
        for start in range(0, len(words), 100_000):
            self.ask(f"LOAD {channel} {start} " + " ".join(words[start:start + 100_000]))

    def with_draft(self, channel, *corrections):
        """Opens the channel and drafts these corrections. Returns this client."""
        self.ask(f"OPEN {channel}")
        for correction in corrections:
            self.ask(correction)
        return self


def sign_in_promptly(timeout=60):
    began = time.monotonic()
    client = Client(timeout)
    waited = time.monotonic() - began
    assert waited < 2, f"an AUTH waited {waited:.1f} s"
    return client
