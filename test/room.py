#!/usr/bin/env python3
"""Fills the built broker with devices, and checks who it still has room for."""
import time

from driver import OK, Broker, lower_priority, run_side_by_side


def replace(broker, devices, token):
    old, devices[token] = devices[token], broker.sign_in(token)
    assert devices[token].greeting["type"] == "welcome"
    while (line := old.next())["type"] != "error":
        pass
    assert line["reason"] == "replaced"


def check_400_devices(data):
    with Broker(data, "96M") as broker:
        devices = broker.sign_in_all(broker.enroll_all(400))
        assert len(devices) >= 360
        token, device = next(iter(devices.items()))
        assert device.ask("report", screen="locked", idle_seconds=0) == OK
        time.sleep(5)

        backends = broker.connect_backends(4)
        for number, backend in enumerate(backends, 1):
            backend.post(device.greeting["person"], "chat", number)
            assert device.next_of("show")["number"] == number
        replace(broker, devices, token)


def check_full_house(data, memory, max_files, early_backends):
    """Whichever limit the devices reach, they leave room, and a place that's given up is free."""
    with Broker(data, memory, max_files) as broker:
        tokens = broker.enroll_all(400)
        backends = broker.connect_backends(early_backends)
        devices = broker.sign_in_all(tokens)
        places = len(devices)
        assert 0 < places < len(tokens)

        backends += broker.connect_backends(max(4 - early_backends, 0))
        for token in list(devices):
            replace(broker, devices, token)
        assert not broker.sign_in_all(tokens[places:])

        revoked, gone = devices[tokens[0]], devices[tokens[1]]
        assert backends[0].ask("revoke", person=revoked.greeting["person"], device="d0") == OK
        gone.close()
        time.sleep(1)
        assert len(broker.sign_in_all(tokens[places:])) == 2


if __name__ == "__main__":
    lower_priority()
    checks = [(check_400_devices,)]
    for memory, max_files in [("32M", None), ("96M", None), ("1G", 256)]:
        checks += [(check_full_house, memory, max_files, backends) for backends in [0, 1, 4, 30]]
    run_side_by_side(checks, at_once=7)
