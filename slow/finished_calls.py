#!/usr/bin/env python3
"""Checks that calls give back their memory. They take real time to end, so allow ten minutes."""
import os
import sys
import time

sys.path.append(os.path.join(os.path.dirname(__file__), "../test"))
from driver import BACKEND_TOKEN, OK, Client, post_until_refused, run_side_by_side, small_broker


def announcement(prefix, people):
    return [(f"{prefix}{i}", "c", 1) for i in range(people)]


def check_second_announcement(data):
    with small_broker(data):
        assert post_until_refused(announcement("p", 60_000)) == 60_000
        time.sleep(8 * 60)
        assert post_until_refused(announcement("q", 60_000)) == 60_000


def check_announcement_that_fills_memory(data):
    with small_broker(data):
        post_until_refused(announcement("p", 130_000))
        time.sleep(8 * 60)

        phone = Client("device", Client("backend", BACKEND_TOKEN).enroll("ann", "phone"))
        assert phone.greeting["type"] == "welcome"
        assert phone.ask("mute", conversation="lunch", seconds=60) == OK
        assert phone.ask("read", conversation="lunch", number=1) == OK
        assert post_until_refused(announcement("q", 10_000)) == 10_000


if __name__ == "__main__":
    checks = [(check_second_announcement,), (check_announcement_that_fills_memory,)]
    run_side_by_side(checks, at_once=len(checks))
