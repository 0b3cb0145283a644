#!/usr/bin/env python3
"""Drives the built broker over real sockets, with the largest inputs."""
import json
import time
from concurrent.futures import ThreadPoolExecutor

from driver import BACKEND_TOKEN, OK, UNAVAILABLE, Client, connect_device, start_broker

NOT_POSTED = {"type": "error", "reason": "not_posted"}
TOO_MANY_MUTES = {"type": "error", "reason": "too_many_mutes"}


def check_ring_moves(backend):
    phone = connect_device(backend.enroll("ann", "phone", "private"), idle_seconds=5)
    laptop = connect_device(backend.enroll("ann", "laptop"), idle_seconds=2**32 - 1)
    posted = time.monotonic()
    backend.post("ann", "chat", 1)
    assert "text" not in phone.next_of("show")
    assert laptop.next_of("show")["text"] == "hello"
    assert phone.next()["type"] == "ring"

    assert laptop.next()["type"] == "ring"
    assert time.monotonic() - posted >= 11
    assert phone.next()["type"] == "hush"
    assert laptop.ask("read", conversation="chat", number=1) == OK
    assert phone.next()["type"] == "clear"


def check_largest_inbox(backend):
    """Overfills an inbox with the longest messages, and sends it to the most devices."""
    person, sender, text, number = "p" * 64, "\x01" * 256, "\x01" * 4096, 2**53 - 1
    for i in range(520):
        backend.post(person, f"{i:064}", number, sender, text)

    def receive_backlog(token):
        device = connect_device(token)
        copies = [device.next_of("show") for _ in range(500)]
        assert [int(copy["conversation"]) for copy in copies] == list(range(20, 520))
        assert all((copy["sender"], copy["text"]) == (sender, text) for copy in copies)
        return device

    tokens = [backend.enroll(person, f"{i:064}") for i in range(16)]
    with ThreadPoolExecutor(16) as pool:
        devices = list(pool.map(receive_backlog, tokens))

    devices[0].send("read", conversation=f"{519:064}", number=number)
    for device in devices:
        assert int(device.next_of("clear")["conversation"]) == 519


def check_most_waiting_reads(backend):
    """The most devices race for a person's 100 waits, with the longest ids and highest number."""
    person, number = "w" * 64, 2**53 - 1
    devices = [connect_device(backend.enroll(person, f"{i:064}")) for i in range(16)]
    conversations = [f"{i:064}" for i in range(160)]

    def read_ten(i):
        own = conversations[10 * i : 10 * i + 10]
        return [devices[i].ask("read", conversation=each, number=number) for each in own]

    with ThreadPoolExecutor(16) as pool:
        replies = sum(pool.map(read_ten, range(16)), [])
    assert (replies.count(OK), replies.count(NOT_POSTED)) == (100, 60)

    for conversation, reply in zip(conversations, replies):
        backend.post(person, conversation, number, "\x01" * 256, "\x01" * 4096)
        if reply == NOT_POSTED:
            assert devices[0].next_of("show")["conversation"] == conversation
    backend.post(person, "last", 1)
    assert devices[0].next_of("show")["conversation"] == "last"


def check_most_mutes(backend):
    """The most devices race for a person's 100 mutes, with the longest ids and the longest time."""
    person, year = "m" * 64, 31_536_000
    devices = [connect_device(backend.enroll(person, f"{i:064}")) for i in range(16)]
    conversations = ['"' * 61 + f"{i:03}" for i in range(160)]

    def mute_ten(i):
        own = conversations[10 * i : 10 * i + 10]
        return [devices[i].ask("mute", conversation=each, seconds=year) for each in own]

    with ThreadPoolExecutor(16) as pool:
        replies = sum(pool.map(mute_ten, range(16)), [])
    assert (replies.count(OK), replies.count(TOO_MANY_MUTES)) == (100, 60)

    muted = [each for each, reply in zip(conversations, replies) if reply == OK]
    for device in devices:
        mutes = device.ask("list_mutes")["mutes"]
        assert [mute["conversation"] for mute in mutes] == muted
        assert all(year - 60 < mute["seconds"] <= year for mute in mutes)

    for conversation in muted:
        backend.post(person, conversation, 1)
    for device in devices:
        assert [device.next().get("conversation") for _ in muted] == muted
        assert device.ask("list_mutes")["type"] == "mutes"  # No ring came before it.


def check_most_calls(backend):
    """A full inbox of calls rings on one of the most devices, and then all moves to the next."""
    person = "c" * 64
    tokens = [backend.enroll(person, f"{i:064}") for i in range(16)]
    for i in range(500):
        backend.post(person, f"{i:064}", 1)
    devices = [connect_device(token, idle_seconds=60 * i) for i, token in enumerate(tokens)]
    for device in devices[:2]:
        assert len({device.next_of("ring")["conversation"] for _ in range(500)}) == 500

    for device in devices[2:]:
        assert [device.next()["type"] for _ in range(500)] == ["show"] * 500
        assert device.ask("list_mutes")["type"] == "mutes"  # No ring came before it.


def check_most_passes(backend):
    """Two of the most devices pass a full inbox of calls, with the longest ids and number."""
    person, number = "n" * 64, 2**53 - 1
    tokens = [backend.enroll(person, f"{i:064}") for i in range(16)]
    conversations = [f"{i:064}" for i in range(500)]
    for conversation in conversations:
        backend.post(person, conversation, number)
    devices = [connect_device(token, idle_seconds=60 * i) for i, token in enumerate(tokens)]

    for device in devices[:2]:
        rings = [device.next_of("ring") for _ in conversations]
        assert sorted(ring["conversation"] for ring in rings) == conversations
        for conversation in conversations:
            device.send("pass", conversation=conversation, number=number)
        assert [device.next()["type"] for _ in range(1000)] == ["ok", "hush"] * 500
    assert devices[2].next_of("ring")["number"] == number


def check_slow_link(backend):
    """A device that reads 100 KB a second rings without waiting for a full inbox."""
    for number in range(1, 501):
        backend.post("sam", "chat", number, text="x" * 4096)
    began = time.monotonic()
    phone = connect_device(backend.enroll("sam", "phone"))
    lines = []
    while not lines or lines[-1]["type"] != "ring":
        lines.append(phone.next())
        time.sleep(len(json.dumps(lines[-1])) / 100_000)

    assert time.monotonic() - began < 2
    assert [(line["type"], line["number"]) for line in lines] == [("show", 500), ("ring", 500)]
    assert [phone.next_of("show")["number"] for _ in range(499)] == list(range(1, 500))


def check_many_people(backend):
    people = [f"person-{i}" for i in range(200)]
    phones = [connect_device(backend.enroll(person, "phone"), "unlocked") for person in people]
    tablets = [connect_device(backend.enroll(person, "tablet")) for person in people]

    def post_own_name(person):
        Client("backend", BACKEND_TOKEN).post(person, "chat", 1, text=person)

    with ThreadPoolExecutor(16) as pool:
        list(pool.map(post_own_name, people))

    for person, phone, tablet in zip(people, phones, tablets):
        assert phone.next()["text"] == tablet.next()["text"] == person
        assert phone.next()["type"] == "ring"


def check_abandoned_connections(backend):
    """One device connects more times than the broker has room for, and never reads its backlog."""
    for number in range(1, 501):
        backend.post("eve", "chat", number, text="\x01" * 4096)
    token = backend.enroll("eve", "phone")
    # With no call, the order of the copies doesn't depend on whether its turn is over.
    assert Client("device", token).ask("dismiss", conversation="chat", number=1) == OK
    abandoned = [connect_device(token) for _ in range(500)]

    phone = connect_device(backend.enroll("bob", "phone"))
    backend.post("bob", "chat", 1)
    assert phone.next()["text"] == "hello"
    assert [abandoned[-1].next_of("show")["number"] for _ in range(500)] == list(range(1, 501))


def ask_for_many_people(kind, **fields):
    """Repeats a request for different people until it's refused, and returns the last reply."""
    backend = Client("backend", BACKEND_TOKEN)
    for i in range(20_000):
        reply = backend.ask(kind, person=f"{kind}-{i:056}", **fields)
        if reply["type"] == "error":
            break
    return reply


def check_full_memory(token):
    """Nothing that the backend asks can use up the room that a device needs to sign in and read."""
    message = dict(conversation="chat", number=1, sender="Bob", text="x" * 4096)
    assert ask_for_many_people("post", **message) == UNAVAILABLE
    assert ask_for_many_people("enroll", device="d" * 64, privacy="open") == UNAVAILABLE
    assert ask_for_many_people("revoke", device="phone") == OK

    # A token that has leaked can still be replaced.
    Client("backend", BACKEND_TOKEN).enroll("zoe", "tablet")

    phone = connect_device(token)
    assert phone.next()["text"] == "hello"
    phone.send("read", conversation="chat", number=1)
    assert phone.next_of("clear")["number"] == 1


def read_early(backend):
    phone = connect_device(backend.enroll("ida", "phone"))
    assert phone.ask("read", conversation="lunch", number=1) == OK
    return phone


def check_waiting_read_at_full_memory(phone):
    """No wait can begin, but one that has begun can be raised, and can be met by its posts."""
    # Memory stops right at its limit, and freeing anything takes it back under. So top it up.
    for i in range(10):
        assert ask_for_many_people("enroll", device=f"{i:064}", privacy="open") == UNAVAILABLE
        if (reply := phone.ask("read", conversation=f"work-{i}", number=1)) != OK:
            break
    assert reply == NOT_POSTED

    assert phone.ask("read", conversation="lunch", number=2**40) == OK
    backend = Client("backend", BACKEND_TOKEN)
    for number in [1, 2**40]:
        backend.post("ida", "lunch", number)
    assert phone.ask("report", screen="locked", idle_seconds=0) == OK


def mute_lunch(backend):
    phone = connect_device(backend.enroll("max", "phone"))
    assert phone.ask("mute", conversation="lunch", seconds=600) == OK
    return phone


def check_mutes_at_full_memory(phone):
    """No mute can be added, but one that's in force can be replaced or ended."""
    for i in range(10):
        assert ask_for_many_people("enroll", device=f"{i:063}", privacy="open") == UNAVAILABLE
        if (reply := phone.ask("mute", conversation=f"work-{i}", seconds=600)) != OK:
            break
    assert reply == TOO_MANY_MUTES

    for conversation, seconds in [("lunch", 3600), ("family", 0), ("lunch", 0)]:
        assert phone.ask("mute", conversation=conversation, seconds=seconds) == OK
    assert len(phone.ask("list_mutes")["mutes"]) == i


broker = start_broker()
try:
    backend = Client("backend", BACKEND_TOKEN)
    checks = [
        check_ring_moves,
        check_largest_inbox,
        check_most_waiting_reads,
        check_most_mutes,
        check_most_calls,
        check_most_passes,
        check_slow_link,
        check_many_people,
    ]
    for check in checks:
        began = time.monotonic()
        check(backend)
        print(f"{check.__name__}: {time.monotonic() - began:.1f} s")

    # After a kill, the message that was read stays read, and the one that wasn't is delivered.
    token = backend.enroll("ann", "tablet")
    backend.post("ann", "chat", 2)
    broker.kill()
    broker.wait()
    broker = start_broker()
    Client("backend", BACKEND_TOKEN).post("ann", "chat", 1)
    tablet = connect_device(token)
    assert tablet.next()["number"] == 2

    broker.terminate()
    assert tablet.next() == {"type": "error", "reason": "unavailable"}
    assert broker.wait(timeout=30) == 0

    # After the restart, the broker has only what it saved about Zoe, so she needs room to sign in.
    broker = start_broker("small")
    backend = Client("backend", BACKEND_TOKEN)
    token = backend.enroll("zoe", "phone")
    backend.enroll("zoe", "tablet")
    backend.post("zoe", "chat", 1)
    broker.kill()
    broker.wait()
    broker = start_broker("small", STET_MEMORY="96M")
    check_abandoned_connections(Client("backend", BACKEND_TOKEN))
    early_reader = read_early(Client("backend", BACKEND_TOKEN))
    muter = mute_lunch(Client("backend", BACKEND_TOKEN))
    check_full_memory(token)
    check_waiting_read_at_full_memory(early_reader)
    check_mutes_at_full_memory(muter)
finally:
    broker.kill()
