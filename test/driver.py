"""What the scripts share. They drive the built broker, whose path is in PROGRAM."""
import contextlib
import json
import os
import resource
import socket
import subprocess
import tempfile
import threading
import time
from concurrent.futures import ProcessPoolExecutor

BACKEND_TOKEN = os.urandom(16).hex()
OK = {"type": "ok"}
UNAVAILABLE = {"type": "error", "reason": "unavailable"}
NOT_POSTED = {"type": "error", "reason": "not_posted"}
TOO_MANY_MUTES = {"type": "error", "reason": "too_many_mutes"}


class Broker:
    """Runs the broker on a data folder, and kills it at the end of the `with` block."""

    def __init__(self, data, memory=None, max_files=None):
        def limit_files():
            resource.setrlimit(resource.RLIMIT_NOFILE, (max_files, max_files))

        settings = {"BACKEND_TOKENS": f"app:{BACKEND_TOKEN}"}
        if memory:
            settings["STET_MEMORY"] = memory
        self.process = subprocess.Popen(
            [os.environ["PROGRAM"], "--listen", "127.0.0.1:0", "--data", data],
            env={**os.environ, **settings},
            stdout=subprocess.PIPE,
            preexec_fn=limit_files if max_files else None,
        )
        line = self.process.stdout.readline()
        assert line.startswith(b"listening on")
        self.port = int(line.split(b":")[-1])

    def __enter__(self):
        return self

    def __exit__(self, *_):
        self.process.kill()
        self.process.wait()

    def connect_backend(self):
        backend = Client(self.port, "backend", BACKEND_TOKEN)
        assert backend.greeting == OK, backend.greeting
        return backend

    def connect_backends(self, count):
        return [self.connect_backend() for _ in range(count)]

    def sign_in(self, token):
        """Returns a device that hasn't reported, and may have been refused."""
        return Client(self.port, "device", token)

    def connect_device(self, token, screen="locked", idle_seconds=0):
        device = self.sign_in(token)
        assert device.ask("report", screen=screen, idle_seconds=idle_seconds) == OK
        return device

    def enroll_all(self, people, devices_each=1):
        """Enrolls d0, d1 and so on for each of p0, p1 and so on, and returns their tokens."""
        with contextlib.closing(self.connect_backend()) as backend:
            return [
                backend.enroll(f"p{i}", f"d{j}") for i in range(people) for j in range(devices_each)
            ]

    def sign_in_all(self, tokens):
        """Returns the devices that were welcomed, by their tokens. The rest must be told why."""
        devices = {token: self.sign_in(token) for token in tokens}
        welcomed = {token: each for token, each in devices.items() if each.greeting != UNAVAILABLE}
        assert all(each.greeting["type"] == "welcome" for each in welcomed.values())
        return welcomed

    def ask_until_refused(self, kind, requests):
        """Has a backend send each request's fields, and returns how many there was room for."""
        accepted = 0
        with contextlib.closing(self.connect_backend()) as backend:
            for fields in requests:
                if (reply := backend.ask(kind, **fields)) == UNAVAILABLE:
                    break
                assert reply["type"] == "enrolled" if kind == "enroll" else reply == OK, reply
                accepted += 1
        return accepted

    def post_until_refused(self, messages, text="hi"):
        """Posts each (person, conversation, number), and returns how many there was room for."""
        posts = (
            dict(person=person, conversation=conversation, number=number, sender="Bob", text=text)
            for person, conversation, number in messages
        )
        return self.ask_until_refused("post", posts)


class Client:
    def __init__(self, port, role, token):
        self.socket = socket.create_connection(("127.0.0.1", port), timeout=60)
        self.lines = self.socket.makefile("rb")
        self.send(role, token=token)
        self.greeting = self.next()

    def send(self, kind, **fields):
        self.socket.sendall(json.dumps({"type": kind, **fields}).encode() + b"\n")

    def next(self):
        return json.loads(self.lines.readline())

    def ask(self, kind, **fields):
        self.send(kind, **fields)
        return self.next()

    def next_of(self, kind):
        while (line := self.next())["type"] != kind:
            assert line["type"] != "error", line
        return line

    def close(self):
        self.lines.close()
        self.socket.close()

    def enroll(self, person, device, privacy="open"):
        return self.ask("enroll", person=person, device=device, privacy=privacy)["token"]

    def post(self, person, conversation, number, sender="Bob", text="hello"):
        fields = dict(conversation=conversation, number=number, sender=sender, text=text)
        assert self.ask("post", person=person, **fields) == OK


class PromptDevice:
    """Has a device that was welcomed read all that it's sent, and report every 30 seconds."""

    def __init__(self, client):
        self.client, self.copies, self.is_cut_off = client, set(), False
        for job in [self.read, self.report]:
            threading.Thread(target=job, daemon=True).start()

    def read(self):
        with contextlib.suppress(OSError, ValueError):
            while (line := self.client.next())["type"] != "error":
                if line["type"] == "show":
                    self.copies.add((line["conversation"], line["number"]))
        self.is_cut_off = True

    def report(self):
        with contextlib.suppress(OSError):
            while not self.is_cut_off:
                self.client.send("report", screen="locked", idle_seconds=0)
                time.sleep(30)

    def expect_copies(self, count):
        deadline = time.monotonic() + 60
        while len(self.copies) < count and not self.is_cut_off and time.monotonic() < deadline:
            time.sleep(0.05)
        assert (len(self.copies), self.is_cut_off) == (count, False), f"{len(self.copies)} copies"


def lower_priority():
    """Gives way to run.py, which runs at the same time and has to keep up with real turns."""
    os.nice(10)


def run_in_own_folder(check, *arguments):
    began = time.monotonic()
    with tempfile.TemporaryDirectory() as folder:
        check(f"{folder}/data", *arguments)
    return f"{time.monotonic() - began:.1f} s"


def run_side_by_side(checks, at_once):
    """Runs each (check, *arguments) in a process of its own, and gives it a data folder."""
    with ProcessPoolExecutor(at_once) as pool:
        runs = [pool.submit(run_in_own_folder, *check) for check in checks]
    for check, run in zip(checks, runs):
        names = [getattr(part, "__name__", part) for part in check]
        print(*names, repr(run.exception()) if run.exception() else run.result())
    for run in runs:
        run.result()
