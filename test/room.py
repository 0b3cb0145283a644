#!/usr/bin/env python3
"""Fills the built broker with devices, and checks who it still has room for."""
import random
import time

from driver import OK, Broker, PromptDevice, run_side_by_side


def connect_backends(broker, count):
    return [broker.connect_backend() for _ in range(count)]


def replace(broker, devices, token):
    old, devices[token] = devices[token], broker.sign_in(token)
    assert devices[token].greeting["type"] == "welcome"
    while (line := old.next())["type"] != "error":
        pass
    assert line["reason"] == "replaced"


def check_400_devices(data):
    with Broker(data, "96M") as broker:
        devices = broker.sign_in_all(broker.enroll_all(400))
        assert len(devices) >= 360
        token, device = next(iter(devices.items()))
        assert device.ask("report", screen="locked", idle_seconds=0) == OK
        time.sleep(5)

        backends = connect_backends(broker, 4)
        for number, backend in enumerate(backends, 1):
            backend.post(device.greeting["person"], "chat", number)
            assert device.next_of("show")["number"] == number
        replace(broker, devices, token)


def check_full_house(data, memory, max_files, early_backends):
    """Whichever limit the devices reach, they leave room, and a place that's given up is free."""
    with Broker(data, memory, max_files) as broker:
        tokens = broker.enroll_all(400)
        backends = connect_backends(broker, early_backends)
        devices = broker.sign_in_all(tokens)
        places = len(devices)
        assert 0 < places < len(tokens)

        backends += connect_backends(broker, max(4 - early_backends, 0))
        for token in list(devices):
            replace(broker, devices, token)
        assert not broker.sign_in_all(tokens[places:])

        revoked, gone = devices[tokens[0]], devices[tokens[1]]
        assert backends[0].ask("revoke", person=revoked.greeting["person"], device="d0") == OK
        gone.close()
        time.sleep(1)
        assert len(broker.sign_in_all(tokens[places:])) == 2


def check_welcome_is_kept(data, seed):
    """Whatever fills the memory, and in whichever order, only newcomers go without."""
    draw = random.Random(seed)
    id_size, text = draw.choice([2, 64]), draw.choice("x\n") * draw.choice([2000, 4096])
    inbox_size, devices_each = draw.choice([100, 250, 480]), draw.choice([8, 16])
    people = draw.randint(13_000_000, 17_000_000) // (inbox_size * (len(text) + 500))

    def messages(numbers):
        return [(f"p{i}", f"{n:0{id_size}}", n) for n in numbers for i in range(people)]

    with Broker(data, "96M") as broker:
        tokens = broker.enroll_all(people, devices_each)
        inboxes = messages(range(1, inbox_size + 1))
        assert broker.post_until_refused(inboxes, text) == people * inbox_size

    with Broker(data, "32M") as broker:
        # Backlogs don't begin until a report, so these all need their memory at the same time.
        clients = broker.sign_in_all(tokens)
        devices = [PromptDevice(client) for client in clients.values()]
        assert len(devices) >= 40
        for device in devices:
            device.expect_copies(inbox_size)

        more = messages(range(481, 501))
        posted = more[: broker.post_until_refused(more, text)]
        assert broker.post_until_refused([(f"q{i}", "c", 1) for i in range(9999)], text) < 9999
        for device in devices:
            person = device.client.greeting["person"]
            device.expect_copies(inbox_size + sum(each[0] == person for each in posted))

        connect_backends(broker, 4)
        replacement = broker.sign_in_all(tokens[:1])[tokens[0]]
        PromptDevice(replacement).expect_copies(len(devices[0].copies))


if __name__ == "__main__":
    checks = [(check_400_devices,)]
    for memory, max_files in [("32M", None), ("96M", None), ("1G", 256)]:
        checks += [(check_full_house, memory, max_files, backends) for backends in [0, 1, 4, 30]]
    checks += [(check_welcome_is_kept, seed) for seed in range(6)]
    run_side_by_side(checks, at_once=7)
