#!/usr/bin/env python3
"""Connects 300 devices to inboxes that take most of the memory. Allow three minutes."""
import os
import sys
import time

sys.path.append(os.path.join(os.path.dirname(__file__), "../test"))
from driver import Broker, PromptDevice, run_side_by_side

TEXT = "x" * 1000


def check_300_full_inboxes(data):
    with Broker(data, "96M") as broker:
        tokens = broker.enroll_all(100, devices_each=3)
        messages = [(f"p{i}", f"c{n % 10}", n + 1) for i in range(100) for n in range(500)]
        assert broker.post_until_refused(messages, TEXT) == 50_000

    with Broker(data, "96M") as broker:
        began, devices = time.monotonic(), []
        for token in tokens:
            devices += map(PromptDevice, broker.sign_in_all([token]).values())
            time.sleep(0.05)
        assert len(devices) >= 200
        for device in devices:
            device.expect_copies(500)

        time.sleep(max(began + 75 - time.monotonic(), 0))
        messages = [(f"q{i}", "c0", 1) for i in range(5000)]
        while messages:
            del messages[: broker.post_until_refused(messages, TEXT) + 1]
        for device in devices:
            device.expect_copies(500)


if __name__ == "__main__":
    run_side_by_side([(check_300_full_inboxes,)], at_once=1)
