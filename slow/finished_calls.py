#!/usr/bin/env python3
"""Checks that calls give back their memory. They take real time to end, so allow 15 minutes."""
import contextlib
import os
import shutil
import sys
import time

sys.path.append(os.path.join(os.path.dirname(__file__), "../test"))
from driver import OK, Broker, run_side_by_side


def announcement(prefix, people):
    return [(f"{prefix}{i}", "c", 1) for i in range(people)]


def check_second_announcement(data):
    with Broker(data, "96M") as broker:
        assert broker.post_until_refused(announcement("p", 60_000)) == 60_000
        time.sleep(8 * 60)
        assert broker.post_until_refused(announcement("q", 60_000)) == 60_000


def check_announcement_that_fills_memory(data):
    with Broker(data, "96M") as broker:
        broker.post_until_refused(announcement("p", 130_000))
        time.sleep(8 * 60)

        phone = broker.sign_in(broker.connect_backend().enroll("ann", "phone"))
        assert phone.greeting["type"] == "welcome"
        assert phone.ask("mute", conversation="lunch", seconds=60) == OK
        assert phone.ask("read", conversation="lunch", number=1) == OK
        assert broker.post_until_refused(announcement("q", 10_000)) == 10_000


# Each of these makes a great many calls, and returns the people who go on getting messages.


def longest_names(broker):
    assert broker.post_until_refused(announcement("p" * 58, 130_000)) < 130_000
    return []


def many_calls_each(broker):
    people = [f"p{i}" for i in range(2000)]
    calls = [(person, f"{i:064}", 1) for person in people for i in range(100)]
    return people[: broker.post_until_refused(calls[:110_000]) // 100]


def rings_past_the_limit(broker):
    """Has so many devices take turns that some of them are refused or cut off."""
    backend = broker.connect_backend()
    people = [f"p{i}" for i in range(80)]
    tokens = [backend.enroll(person, f"{i:064}") for i in range(16) for person in people]
    broker.post_until_refused([(person, f"c{i}", 1) for person in people for i in range(490)])

    for first in range(0, len(tokens), 320):
        broker.post_until_refused([(person, "late", first + 1) for person in people])
        devices = []
        for token in tokens[first : first + 320]:
            with contextlib.suppress(OSError, ValueError):  # Rings may reset a connection.
                devices.append(broker.sign_in(token))
                devices[-1].send("report", screen="locked", idle_seconds=0)
        time.sleep(45)
        for device in devices:
            device.close()
    return people


def room_left(broker):
    return broker.post_until_refused(announcement("r", 30_000), "x" * 4096)


def check_nothing_is_left(data, make_calls):
    """Two minutes after calls end, there's nearly as much room as a restart would make."""
    with Broker(data, "96M") as broker:
        people = make_calls(broker)
        for minute in range(1, 8):
            broker.post_until_refused([(person, "group", minute) for person in people])
            time.sleep(60)

        shutil.copytree(data, f"{data}-copy")
        room = room_left(broker)

    with Broker(f"{data}-copy", "96M") as broker:
        room_after_restart = room_left(broker)

    # Small gaps among the saved rows are no use to these long texts, so allow 15% of the memory.
    print(f"{make_calls.__name__}: room for {room} posts, and {room_after_restart} after a restart")
    assert room >= room_after_restart - 3300


if __name__ == "__main__":
    checks = [(check_second_announcement,), (check_announcement_that_fills_memory,)]
    for make_calls in [longest_names, many_calls_each, rings_past_the_limit]:
        checks.append((check_nothing_is_left, make_calls))
    run_side_by_side(checks, at_once=len(checks))
