#!/usr/bin/env python3
"""Sends many devices their backlogs at once, in so little memory that there's none to spare.

This makes its own optimized build, since that's what src/room.stet's sizes are for. The development
build that `stet test` provides has 2 MB more code and takes up to 100 KB for each busy device, so
at 32M it sometimes cuts one off.
"""
import os
import random
import subprocess
import tempfile

from driver import Broker, PromptDevice, lower_priority, run_side_by_side

PROJECT = os.path.join(os.path.dirname(os.path.abspath(__file__)), "..")


def check_welcome_is_kept(data, seed):
    """Whatever fills the memory, and in whichever order, only newcomers go without."""
    draw = random.Random(seed)
    id_size, text = draw.choice([2, 64]), draw.choice("x\n") * draw.choice([2000, 4096])
    inbox_size, devices_each = draw.choice([100, 250, 480]), draw.choice([8, 16])
    people = draw.randint(13_000_000, 17_000_000) // (inbox_size * (len(text) + 500))

    def messages(numbers):
        return [(f"p{i}", f"{n:0{id_size}}", n) for n in numbers for i in range(people)]

    with Broker(data, "96M") as broker:
        tokens = broker.enroll_all(people, devices_each)
        inboxes = messages(range(1, inbox_size + 1))
        assert broker.post_until_refused(inboxes, text) == people * inbox_size

    with Broker(data, "32M") as broker:
        # Backlogs don't begin until a report, so these all need their memory at the same time.
        clients = broker.sign_in_all(tokens)
        devices = [PromptDevice(client) for client in clients.values()]
        assert len(devices) >= 40
        for device in devices:
            device.expect_copies(inbox_size)

        more = messages(range(481, 501))
        posted = more[: broker.post_until_refused(more, text)]
        assert broker.post_until_refused([(f"q{i}", "c", 1) for i in range(9999)], text) < 9999
        for device in devices:
            person = device.client.greeting["person"]
            device.expect_copies(inbox_size + sum(each[0] == person for each in posted))

        broker.connect_backends(4)
        replacement = broker.sign_in_all(tokens[:1])[tokens[0]]
        PromptDevice(replacement).expect_copies(len(devices[0].copies))


if __name__ == "__main__":
    lower_priority()
    with tempfile.TemporaryDirectory() as folder:
        program = os.environ["PROGRAM"] = f"{folder}/main"
        subprocess.run(["stet", "build", "-o", program], cwd=PROJECT, check=True)
        run_side_by_side([(check_welcome_is_kept, seed) for seed in range(6)], at_once=6)
