#!/usr/bin/env python3
"""Drives the built broker over real sockets. The test runner sets PROGRAM and PORT."""
import json
import os
import socket
import subprocess

PORT = int(os.environ["PORT"])
BACKEND_TOKEN = os.urandom(16).hex()


class Client:
    def __init__(self, role, token):
        self.socket = socket.create_connection(("127.0.0.1", PORT), timeout=60)
        self.lines = self.socket.makefile("rb")
        self.send(role, token=token)
        self.greeting = self.next()

    def send(self, kind, **fields):
        self.socket.sendall(json.dumps({"type": kind, **fields}).encode() + b"\n")

    def next(self):
        return json.loads(self.lines.readline())

    def ask(self, kind, **fields):
        self.send(kind, **fields)
        return self.next()


def start_broker():
    broker = subprocess.Popen(
        [os.environ["PROGRAM"], "--listen", f"127.0.0.1:{PORT}"],
        env={**os.environ, "BACKEND_TOKENS": f"app:{BACKEND_TOKEN}"},
        stdout=subprocess.PIPE,
    )
    assert broker.stdout.readline().startswith(b"listening on")
    return broker


broker = start_broker()
try:
    backend = Client("backend", BACKEND_TOKEN)
    assert backend.ask("enroll", person="ann", device="phone", privacy="open")["type"] == "enrolled"

    broker.terminate()
    assert broker.wait(timeout=30) == 0
finally:
    broker.kill()
