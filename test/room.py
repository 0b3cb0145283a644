#!/usr/bin/env python3
"""Fills the built broker with devices, and checks who it still has room for."""
import random
import time

from driver import BACKEND_TOKEN, OK, UNAVAILABLE, Client, PromptDevice
from driver import post_until_refused, run_side_by_side, small_broker


def enroll_all(people, devices_each=1):
    backend = Client("backend", BACKEND_TOKEN)
    tokens = [backend.enroll(f"p{i}", f"d{j}") for i in range(people) for j in range(devices_each)]
    backend.close()
    return tokens


def sign_in_all(tokens):
    """Returns the devices that were welcomed, by their tokens. The rest have to be told why not."""
    devices = {token: Client("device", token) for token in tokens}
    welcomed = {token: each for token, each in devices.items() if each.greeting != UNAVAILABLE}
    assert all(each.greeting["type"] == "welcome" for each in welcomed.values())
    return welcomed


def sign_in_backends(count):
    backends = [Client("backend", BACKEND_TOKEN) for _ in range(count)]
    assert [backend.greeting for backend in backends] == [OK] * count
    return backends


def replace(devices, token):
    old, devices[token] = devices[token], Client("device", token)
    assert devices[token].greeting["type"] == "welcome"
    while (line := old.next())["type"] != "error":
        pass
    assert line["reason"] == "replaced"


def check_400_devices(data):
    with small_broker(data):
        devices = sign_in_all(enroll_all(400))
        assert len(devices) >= 360
        token, device = next(iter(devices.items()))
        assert device.ask("report", screen="locked", idle_seconds=0) == OK
        time.sleep(5)

        backends = sign_in_backends(4)
        for number, backend in enumerate(backends, 1):
            backend.post(device.greeting["person"], "chat", number)
            assert device.next_of("show")["number"] == number
        replace(devices, token)


def check_full_house(data, memory, max_files, early_backends):
    """Whichever limit the devices reach, they leave room, and a place that's given up is free."""
    with small_broker(data, memory, max_files):
        tokens = enroll_all(400)
        backends = sign_in_backends(early_backends)
        devices = sign_in_all(tokens)
        places = len(devices)
        assert 0 < places < len(tokens)

        backends += sign_in_backends(max(4 - early_backends, 0))
        for token in list(devices):
            replace(devices, token)
        assert not sign_in_all(tokens[places:])

        revoked, gone = devices[tokens[0]], devices[tokens[1]]
        assert backends[0].ask("revoke", person=revoked.greeting["person"], device="d0") == OK
        gone.close()
        time.sleep(1)
        assert len(sign_in_all(tokens[places:])) == 2


def check_welcome_is_kept(data, seed):
    """Whatever fills the memory, and in whichever order, only newcomers go without."""
    draw = random.Random(seed)
    id_size, text = draw.choice([2, 64]), draw.choice("x\n") * draw.choice([2000, 4096])
    inbox_size, devices_each = draw.choice([100, 250, 480]), draw.choice([8, 16])
    people = draw.randint(13_000_000, 17_000_000) // (inbox_size * (len(text) + 500))

    def messages(numbers):
        return [(f"p{i}", f"{n:0{id_size}}", n) for n in numbers for i in range(people)]

    with small_broker(data):
        tokens = enroll_all(people, devices_each)
        assert post_until_refused(messages(range(1, inbox_size + 1)), text) == people * inbox_size

    with small_broker(data, "32M"):
        # Backlogs don't begin until a report, so these all need their memory at the same time.
        clients = sign_in_all(tokens)
        devices = [PromptDevice(client) for client in clients.values()]
        assert len(devices) >= 40
        for device in devices:
            device.expect_copies(inbox_size)

        more = messages(range(481, 501))
        posted = more[: post_until_refused(more, text)]
        assert post_until_refused([(f"q{i}", "c", 1) for i in range(9999)], text) < 9999
        for device in devices:
            person = device.client.greeting["person"]
            device.expect_copies(inbox_size + sum(each[0] == person for each in posted))

        sign_in_backends(4)
        PromptDevice(sign_in_all(tokens[:1])[tokens[0]]).expect_copies(len(devices[0].copies))


if __name__ == "__main__":
    checks = [(check_400_devices,)]
    for memory, max_files in [("32M", None), ("96M", None), ("1G", 256)]:
        checks += [(check_full_house, memory, max_files, backends) for backends in [0, 1, 4, 30]]
    checks += [(check_welcome_is_kept, seed) for seed in range(6)]
    run_side_by_side(checks, at_once=7)
