#!/usr/bin/env python3
"""Fills the built broker's memory with data, and checks what still works."""
from driver import NOT_POSTED, OK, TOO_MANY_MUTES, Broker, lower_priority, run_side_by_side

MEMORY = "96M"
CROWD = [f"{i:063}" for i in range(20_000)]  # There isn't room for something for each of them.


def fill_with_posts(broker):
    messages = [(f"p{person}", "chat", 1) for person in CROWD]
    assert broker.post_until_refused(messages, "x" * 4096) < len(CROWD)


def fill_with_devices(broker, device):
    requests = (dict(person=f"e{person}", device=device, privacy="open") for person in CROWD)
    assert broker.ask_until_refused("enroll", requests) < len(CROWD)


def ask_at_full_memory(broker, device, kind, **fields):
    """Fills the memory, and has a device ask about new conversations until it's refused.

    Returns how many of its requests were accepted, and the refusal.
    """
    fill_with_posts(broker)

    # Memory stops right at its limit, and freeing anything takes it back under. So top it up.
    for accepted in range(10):
        fill_with_devices(broker, f"{accepted:064}")
        if (reply := device.ask(kind, conversation=f"work-{accepted}", **fields)) != OK:
            return accepted, reply
    raise AssertionError(f"no {kind} was refused")


def check_abandoned_connections(data):
    """One device connects more times than the broker has room for, and never reads its backlog."""
    with Broker(data, MEMORY) as broker:
        backend = broker.connect_backend()
        for number in range(1, 501):
            backend.post("eve", "chat", number, text="\x01" * 4096)
        token = backend.enroll("eve", "phone")
        # With no call, the order of the copies doesn't depend on whether its turn is over.
        assert broker.sign_in(token).ask("dismiss", conversation="chat", number=1) == OK
        abandoned = [broker.connect_device(token) for _ in range(500)]

        phone = broker.connect_device(backend.enroll("bob", "phone"))
        backend.post("bob", "chat", 1)
        assert phone.next()["text"] == "hello"
        assert [abandoned[-1].next_of("show")["number"] for _ in range(500)] == list(range(1, 501))


def check_signing_in(data):
    """Nothing that the backend asks can use up the room that a device needs to sign in and read."""
    with Broker(data) as broker:
        backend = broker.connect_backend()
        token = backend.enroll("zoe", "phone")
        backend.enroll("zoe", "tablet")
        backend.post("zoe", "chat", 1)

    # After the restart, the broker has only what it saved about Zoe, so she needs room to sign in.
    with Broker(data, MEMORY) as broker:
        fill_with_posts(broker)
        fill_with_devices(broker, "d" * 64)
        revocations = (dict(person=f"r{person}", device="phone") for person in CROWD)
        assert broker.ask_until_refused("revoke", revocations) == len(CROWD)

        # A token that has leaked can still be replaced.
        broker.connect_backend().enroll("zoe", "tablet")

        phone = broker.connect_device(token)
        assert phone.next()["text"] == "hello"
        phone.send("read", conversation="chat", number=1)
        assert phone.next_of("clear")["number"] == 1


def check_waiting_reads(data):
    """No wait can begin, but one that has begun can be raised, and can be met by its posts."""
    with Broker(data, MEMORY) as broker:
        phone = broker.connect_device(broker.connect_backend().enroll("ida", "phone"))
        assert phone.ask("read", conversation="lunch", number=1) == OK
        _, refusal = ask_at_full_memory(broker, phone, "read", number=1)
        assert refusal == NOT_POSTED

        assert phone.ask("read", conversation="lunch", number=2**40) == OK
        backend = broker.connect_backend()
        for number in [1, 2**40]:
            backend.post("ida", "lunch", number)
        assert phone.ask("report", screen="locked", idle_seconds=0) == OK


def check_mutes(data):
    """No mute can be added, but one that's in force can be replaced or ended."""
    with Broker(data, MEMORY) as broker:
        phone = broker.connect_device(broker.connect_backend().enroll("max", "phone"))
        assert phone.ask("mute", conversation="lunch", seconds=600) == OK
        accepted, refusal = ask_at_full_memory(broker, phone, "mute", seconds=600)
        assert refusal == TOO_MANY_MUTES

        for conversation, seconds in [("lunch", 3600), ("family", 0), ("lunch", 0)]:
            assert phone.ask("mute", conversation=conversation, seconds=seconds) == OK
        assert len(phone.ask("list_mutes")["mutes"]) == accepted


if __name__ == "__main__":
    lower_priority()
    checks = [check_abandoned_connections, check_signing_in, check_waiting_reads, check_mutes]
    run_side_by_side([(check,) for check in checks], at_once=2)
