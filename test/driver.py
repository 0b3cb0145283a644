"""What the scripts need to drive the built broker, whose path is in PROGRAM."""
import contextlib
import json
import os
import resource
import socket
import subprocess
import tempfile
import threading
import time
from concurrent.futures import ProcessPoolExecutor

BACKEND_TOKEN = os.urandom(16).hex()
OK = {"type": "ok"}
UNAVAILABLE = {"type": "error", "reason": "unavailable"}

port = None  # Clients connect to the broker that was started last.


class Client:
    def __init__(self, role, token):
        self.socket = socket.create_connection(("127.0.0.1", port), timeout=60)
        self.lines = self.socket.makefile("rb")
        self.send(role, token=token)
        self.greeting = self.next()

    def send(self, kind, **fields):
        self.socket.sendall(json.dumps({"type": kind, **fields}).encode() + b"\n")

    def next(self):
        return json.loads(self.lines.readline())

    def ask(self, kind, **fields):
        self.send(kind, **fields)
        return self.next()

    def next_of(self, kind):
        while (line := self.next())["type"] != kind:
            assert line["type"] != "error", line
        return line

    def close(self):
        self.lines.close()
        self.socket.close()

    def enroll(self, person, device, privacy="open"):
        return self.ask("enroll", person=person, device=device, privacy=privacy)["token"]

    def post(self, person, conversation, number, sender="Bob", text="hello"):
        fields = dict(conversation=conversation, number=number, sender=sender, text=text)
        assert self.ask("post", person=person, **fields) == OK


def connect_device(token, screen="locked", idle_seconds=0):
    device = Client("device", token)
    assert device.ask("report", screen=screen, idle_seconds=idle_seconds) == OK
    return device


class PromptDevice:
    """Has a device that was welcomed read all that it's sent, and report every 30 seconds."""

    def __init__(self, client):
        self.client, self.copies, self.is_cut_off = client, set(), False
        for job in [self.read, self.report]:
            threading.Thread(target=job, daemon=True).start()

    def read(self):
        with contextlib.suppress(OSError, ValueError):
            while (line := self.client.next())["type"] != "error":
                if line["type"] == "show":
                    self.copies.add((line["conversation"], line["number"]))
        self.is_cut_off = True

    def report(self):
        with contextlib.suppress(OSError):
            while not self.is_cut_off:
                self.client.send("report", screen="locked", idle_seconds=0)
                time.sleep(30)

    def expect_copies(self, count):
        deadline = time.monotonic() + 60
        while len(self.copies) < count and not self.is_cut_off and time.monotonic() < deadline:
            time.sleep(0.05)
        assert (len(self.copies), self.is_cut_off) == (count, False), f"{len(self.copies)} copies"


def start_broker(data="data", max_files=None, **settings):
    global port

    def limit_files():
        resource.setrlimit(resource.RLIMIT_NOFILE, (max_files, max_files))

    broker = subprocess.Popen(
        [os.environ["PROGRAM"], "--listen", "127.0.0.1:0", "--data", data],
        env={**os.environ, "BACKEND_TOKENS": f"app:{BACKEND_TOKEN}", **settings},
        stdout=subprocess.PIPE,
        preexec_fn=limit_files if max_files else None,
    )
    line = broker.stdout.readline()
    assert line.startswith(b"listening on")
    port = int(line.split(b":")[-1])
    return broker


@contextlib.contextmanager
def small_broker(data, memory="96M", max_files=None):
    broker = start_broker(data, max_files, STET_MEMORY=memory)
    try:
        yield
    finally:
        broker.kill()
        broker.wait()


def post_until_refused(messages, text="hi"):
    """Posts each (person, conversation, number), and returns how many there was room for."""
    with contextlib.closing(Client("backend", BACKEND_TOKEN)) as backend:
        assert backend.greeting == OK
        for posted, (person, conversation, number) in enumerate(messages):
            fields = dict(conversation=conversation, number=number, sender="Bob", text=text)
            if (reply := backend.ask("post", person=person, **fields)) != OK:
                assert reply == UNAVAILABLE, reply
                return posted
    return len(messages)


def run_in_own_folder(check, *arguments):
    began = time.monotonic()
    with tempfile.TemporaryDirectory() as folder:
        check(f"{folder}/data", *arguments)
    return f"{time.monotonic() - began:.1f} s"


def run_side_by_side(checks, at_once):
    """Runs each (check, *arguments) in a process of its own, and gives it a data folder."""
    with ProcessPoolExecutor(at_once) as pool:
        runs = [pool.submit(run_in_own_folder, *check) for check in checks]
    for check, run in zip(checks, runs):
        names = [getattr(part, "__name__", part) for part in check]
        print(*names, repr(run.exception()) if run.exception() else run.result())
    for run in runs:
        run.result()
