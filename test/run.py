#!/usr/bin/env python3
"""Drives the built broker over real sockets, with the largest inputs."""
import json
import time
from concurrent.futures import ThreadPoolExecutor

from driver import NOT_POSTED, OK, TOO_MANY_MUTES, UNAVAILABLE, Broker, run_side_by_side

HIGHEST_NUMBER = 2**53 - 1
LONGEST_SENDER, LONGEST_TEXT = "\x01" * 256, "\x01" * 4096  # JSON takes six bytes for each.


def overfill_inbox(backend, person):
    """Posts 20 more of the longest messages than an inbox holds."""
    for i in range(520):
        backend.post(person, f"{i:064}", HIGHEST_NUMBER, LONGEST_SENDER, LONGEST_TEXT)


def receive_full_inbox(broker, token):
    """Connects a device, and checks that it gets what's left of those."""
    device = broker.connect_device(token)
    copies = [device.next_of("show") for _ in range(500)]
    assert [int(copy["conversation"]) for copy in copies] == list(range(20, 520))
    assert all((copy["sender"], copy["text"]) == (LONGEST_SENDER, LONGEST_TEXT) for copy in copies)
    return device


def check_ring_moves(broker, backend):
    phone = broker.connect_device(backend.enroll("ann", "phone", "private"), idle_seconds=5)
    laptop = broker.connect_device(backend.enroll("ann", "laptop"), idle_seconds=2**32 - 1)
    posted = time.monotonic()
    backend.post("ann", "chat", 1)
    assert "text" not in phone.next_of("show")
    assert laptop.next_of("show")["text"] == "hello"
    assert phone.next()["type"] == "ring"

    assert laptop.next()["type"] == "ring"
    assert time.monotonic() - posted >= 11
    assert phone.next()["type"] == "hush"
    assert laptop.ask("read", conversation="chat", number=1) == OK
    assert phone.next()["type"] == "clear"


def check_largest_inbox(broker, backend):
    """Sends the largest inbox to the most devices."""
    person = "p" * 64
    overfill_inbox(backend, person)
    tokens = [backend.enroll(person, f"{i:064}") for i in range(16)]
    with ThreadPoolExecutor(16) as pool:
        devices = list(pool.map(lambda token: receive_full_inbox(broker, token), tokens))

    devices[0].send("read", conversation=f"{519:064}", number=HIGHEST_NUMBER)
    for device in devices:
        assert int(device.next_of("clear")["conversation"]) == 519


def check_most_waiting_reads(broker, backend):
    """The most devices race for a person's 100 waits, with the longest ids and highest number."""
    person, number = "w" * 64, HIGHEST_NUMBER
    devices = [broker.connect_device(backend.enroll(person, f"{i:064}")) for i in range(16)]
    conversations = [f"{i:064}" for i in range(160)]

    def read_ten(i):
        own = conversations[10 * i : 10 * i + 10]
        return [devices[i].ask("read", conversation=each, number=number) for each in own]

    with ThreadPoolExecutor(16) as pool:
        replies = sum(pool.map(read_ten, range(16)), [])
    assert (replies.count(OK), replies.count(NOT_POSTED)) == (100, 60)

    for conversation, reply in zip(conversations, replies):
        backend.post(person, conversation, number, LONGEST_SENDER, LONGEST_TEXT)
        if reply == NOT_POSTED:
            assert devices[0].next_of("show")["conversation"] == conversation
    backend.post(person, "last", 1)
    assert devices[0].next_of("show")["conversation"] == "last"


def check_most_mutes(broker, backend):
    """The most devices race for a person's 100 mutes, with the longest ids and the longest time."""
    person, year = "m" * 64, 31_536_000
    devices = [broker.connect_device(backend.enroll(person, f"{i:064}")) for i in range(16)]
    conversations = ['"' * 61 + f"{i:03}" for i in range(160)]

    def mute_ten(i):
        own = conversations[10 * i : 10 * i + 10]
        return [devices[i].ask("mute", conversation=each, seconds=year) for each in own]

    with ThreadPoolExecutor(16) as pool:
        replies = sum(pool.map(mute_ten, range(16)), [])
    assert (replies.count(OK), replies.count(TOO_MANY_MUTES)) == (100, 60)

    muted = [each for each, reply in zip(conversations, replies) if reply == OK]
    for device in devices:
        mutes = device.ask("list_mutes")["mutes"]
        assert [mute["conversation"] for mute in mutes] == muted
        assert all(year - 60 < mute["seconds"] <= year for mute in mutes)

    for conversation in muted:
        backend.post(person, conversation, 1)
    for device in devices:
        assert [device.next().get("conversation") for _ in muted] == muted
        assert device.ask("list_mutes")["type"] == "mutes"  # No ring came before it.


def check_most_calls(broker, backend):
    """A full inbox of calls rings on one of the most devices, and then all moves to the next."""
    person = "c" * 64
    tokens = [backend.enroll(person, f"{i:064}") for i in range(16)]
    for i in range(500):
        backend.post(person, f"{i:064}", 1)
    devices = [broker.connect_device(token, idle_seconds=60 * i) for i, token in enumerate(tokens)]
    for device in devices[:2]:
        assert len({device.next_of("ring")["conversation"] for _ in range(500)}) == 500

    for device in devices[2:]:
        assert [device.next()["type"] for _ in range(500)] == ["show"] * 500
        assert device.ask("list_mutes")["type"] == "mutes"  # No ring came before it.


def check_most_passes(broker, backend):
    """Two of the most devices pass a full inbox of calls, with the longest ids and number."""
    person, number = "n" * 64, HIGHEST_NUMBER
    tokens = [backend.enroll(person, f"{i:064}") for i in range(16)]
    conversations = [f"{i:064}" for i in range(500)]
    for conversation in conversations:
        backend.post(person, conversation, number)
    devices = [broker.connect_device(token, idle_seconds=60 * i) for i, token in enumerate(tokens)]

    for device in devices[:2]:
        rings = [device.next_of("ring") for _ in conversations]
        assert sorted(ring["conversation"] for ring in rings) == conversations
        for conversation in conversations:
            device.send("pass", conversation=conversation, number=number)
        assert [device.next()["type"] for _ in range(1000)] == ["ok", "hush"] * 500
    assert devices[2].next_of("ring")["number"] == number


def check_slow_link(broker, backend):
    """A device that reads 100 KB a second rings without waiting for a full inbox."""
    for number in range(1, 501):
        backend.post("sam", "chat", number, text="x" * 4096)
    began = time.monotonic()
    phone = broker.connect_device(backend.enroll("sam", "phone"))
    lines = []
    while not lines or lines[-1]["type"] != "ring":
        lines.append(phone.next())
        time.sleep(len(json.dumps(lines[-1])) / 100_000)

    assert time.monotonic() - began < 2
    assert [(line["type"], line["number"]) for line in lines] == [("show", 500), ("ring", 500)]
    assert [phone.next_of("show")["number"] for _ in range(499)] == list(range(1, 500))


def check_many_people(broker, backend):
    people = [f"person-{i}" for i in range(200)]
    phones = [broker.connect_device(backend.enroll(each, "phone"), "unlocked") for each in people]
    tablets = [broker.connect_device(backend.enroll(each, "tablet")) for each in people]

    def post_own_name(person):
        broker.connect_backend().post(person, "chat", 1, text=person)

    with ThreadPoolExecutor(16) as pool:
        list(pool.map(post_own_name, people))

    for person, phone, tablet in zip(people, phones, tablets):
        assert phone.next()["text"] == tablet.next()["text"] == person
        assert phone.next()["type"] == "ring"


def check_kill_and_stop(data):
    """After a kill, what was read stays read and the rest is delivered. A stop says goodbye."""
    with Broker(data) as broker:
        backend = broker.connect_backend()
        overfill_inbox(backend, "bob")
        backend.post("ann", "chat", 1)
        phone = broker.sign_in(backend.enroll("ann", "phone"))
        assert phone.ask("read", conversation="chat", number=1) == OK
        anns_token, bobs_token = backend.enroll("ann", "tablet"), backend.enroll("bob", "tablet")
        backend.post("ann", "chat", 2)

    with Broker(data) as broker:
        broker.connect_backend().post("ann", "chat", 1)
        tablet = broker.connect_device(anns_token)
        assert tablet.next()["number"] == 2
        receive_full_inbox(broker, bobs_token)

        broker.process.terminate()
        assert tablet.next() == UNAVAILABLE
        assert broker.process.wait(timeout=30) == 0


def on_new_broker(data, check):
    with Broker(data) as broker:
        check(broker, broker.connect_backend())


if __name__ == "__main__":
    checks = [
        (on_new_broker, check_ring_moves),
        (on_new_broker, check_largest_inbox),
        (on_new_broker, check_most_waiting_reads),
        (on_new_broker, check_most_mutes),
        (on_new_broker, check_most_calls),
        (on_new_broker, check_most_passes),
        (on_new_broker, check_slow_link),
        (on_new_broker, check_many_people),
        (check_kill_and_stop,),
    ]
    run_side_by_side(checks, at_once=1)  # Several have to keep up with real turns.
