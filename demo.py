#!/usr/bin/env python3
"""Starts a broker, and takes a backend and two devices through a message. Build it first."""
import json
import os
import socket
import subprocess
import tempfile

PROGRAM = os.environ.get("PROGRAM", "tmp/main")
BACKEND_TOKEN = os.urandom(16).hex()


class Client:
    """One connection, which prints each line that it sends (>) or receives (<)."""

    def __init__(self, name, port):
        self.name = name
        self.socket = socket.create_connection(("127.0.0.1", port), timeout=30)
        self.lines = self.socket.makefile()

    def print(self, arrow, line):
        shown = {key: "..." if key in ["token", "posted_at"] else line[key] for key in line}
        print(f"{self.name:7} {arrow} {json.dumps(shown, separators=(',', ':'))}", flush=True)

    def receive(self):
        line = json.loads(self.lines.readline())
        self.print("<", line)
        return line

    def ask(self, **request):
        self.print(">", request)
        self.socket.sendall(json.dumps(request).encode() + b"\n")
        return self.receive()


def connect_device(port, backend, name, privacy, idle_seconds):
    token = backend.ask(type="enroll", person="ann", device=name, privacy=privacy)["token"]
    device = Client(name, port)
    device.ask(type="device", token=token)
    device.ask(type="report", screen="locked", idle_seconds=idle_seconds)
    return device


def play(port):
    print("# The backend enrolls Ann's devices, and each signs in and reports its screen.")
    backend = Client("backend", port)
    backend.ask(type="backend", token=BACKEND_TOKEN)
    phone = connect_device(port, backend, "phone", "private", idle_seconds=20)
    laptop = connect_device(port, backend, "laptop", "open", idle_seconds=300)

    print("\n# Both get a copy. The phone was touched last, so it rings, but it gets no text.")
    message = dict(conversation="lunch", number=1)
    backend.ask(type="post", person="ann", **message, sender="Bob", text="Noon?")
    for device in [laptop, phone, phone]:
        device.receive()

    print("\n# Nobody responds for ten seconds, so the ring moves on.")
    for device in [phone, laptop]:
        device.receive()

    print("\n# Ann reads it on the laptop, which clears it everywhere.")
    laptop.ask(type="read", **message)
    for device in [laptop, laptop, phone]:
        device.receive()


if __name__ == "__main__":
    with tempfile.TemporaryDirectory() as folder:
        broker = subprocess.Popen(
            [PROGRAM, "--listen", "127.0.0.1:0", "--data", f"{folder}/data"],
            env={**os.environ, "BACKEND_TOKENS": f"app:{BACKEND_TOKEN}"},
            stdout=subprocess.PIPE,
            stderr=subprocess.DEVNULL,
        )
        try:
            play(port=int(broker.stdout.readline().split(b":")[-1]))
        finally:
            broker.terminate()
            broker.wait()
