#!/usr/bin/env python3
# Tests a tenant who has all the rules and labels that they may.
from concurrent.futures import ThreadPoolExecutor

from client import Server, call, forget, join, new_key, put_rule, submit


def label_of(unit, point):
    return f"Campus.North.Bldg 4.Floor 2.Plant room 7.Network 1.Device 88.AHU-{unit:02} Point {point}.PV"


def fill_tenant(tenant):
    """Saves 1,000 rules, and has four gateways send 100,000 labels between them."""
    for point in range(1000):
        put_rule(tenant, f"p{point}", f"* ahu {{unit:number}} point {point} *", f"site/ahu{{unit}}/p{point}")
    put_rule(tenant, "one_too_many", "*", "x", 409)
    keys = [new_key(tenant, f"gateway {n}")["key"] for n in range(4)]

    def send_unit(unit):
        results = submit(keys[unit % 4], [label_of(unit, point) for point in range(1000)])["results"]
        assert [each["identifier"] for each in results] == [f"site/ahu{unit}/p{point}" for point in range(1000)]

    with ThreadPoolExecutor(4) as pool:
        list(pool.map(send_unit, range(100)))

    # A full tenant's new labels are mapped and not kept.
    results = submit(keys[0], [label_of(100, point) for point in range(1000)])["results"]
    assert [(each["identifier"], each["remembered"]) for each in results] == [
        (f"site/ahu100/p{point}", False) for point in range(1000)
    ]
    send_unit(0)

    # Four gateways race for the last place, and just one label gets it.
    last = label_of(0, 0)
    for point in range(50):
        forget(tenant, last)
        with ThreadPoolExecutor(4) as pool:
            results = list(pool.map(lambda n: submit(keys[n], [label_of(100 + n, point)])["results"][0], range(4)))
        assert [each["identifier"] for each in results] == [f"site/ahu{100 + n}/p{point}" for n in range(4)]
        [last] = [each["label"] for each in results if "remembered" not in each]
    forget(tenant, last)
    send_unit(0)


def check_download(tenant):
    rows = call(tenant, "GET", "/mapping.csv?exact=true").splitlines()
    expected = [f"{label_of(unit, point)},site/ahu{unit}/p{point}" for unit in range(100) for point in range(1000)]
    assert rows == ["label,identifier"] + sorted(expected)


with Server() as server:
    ann = join("ann")
    fill_tenant(ann)

    server.restart()
    check_download(ann)
    assert call(ann, "GET", "/labels?refused=true")["labels"] == []

    server.check_stops_cleanly()
