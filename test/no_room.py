#!/usr/bin/env python3
# Sends batches to a server whose memory for saved data is full, and to one that can't grow a file.
import itertools
import os
import resource
import shutil

from client import Server, call, join, put_rule, submit

LABELS = ["VAV1 Flow", "VAV2 Flow", "Boiler"]
RESULTS = [
    {"label": "VAV1 Flow", "identifier": "vav1/flow", "rules": ["vav"]},
    {"label": "VAV2 Flow", "identifier": "vav2/flow", "rules": ["vav"]},
    {"label": "Boiler", "reason": "no_match", "rules": []},
]


def listed(tenant):
    return [each["label"] for each in call(tenant, "GET", "/labels")["labels"]]


def set_up():
    ann = join("ann")
    put_rule(ann, "vav", "vav {n:number} {p}", "vav{n}/{p}")
    submit(ann, ["VAV1 Flow"])
    return ann


def fill(tenants):
    """Sends ever smaller batches of new labels, until not even one label is kept."""
    numbers = itertools.count()
    for size in [1000, 30, 1]:
        for tenant in itertools.cycle(tenants):
            labels = [f"{next(numbers)}".ljust(255 if size > 1 else 0, "x") for _ in range(size)]
            if any("remembered" in each for each in submit(tenant, labels)["results"]):
                break


def check_full(ann):
    assert submit(ann, LABELS)["results"] == [RESULTS[0]] + [{**each, "remembered": False} for each in RESULTS[1:]]
    assert listed(ann) == ["VAV1 Flow"]
    put_rule(ann, "other", "*", "x", 507)


def check_room_again(ann):
    assert listed(ann) == ["VAV1 Flow"]
    assert submit(ann, LABELS)["results"] == RESULTS
    assert listed(ann) == sorted(LABELS)


with Server() as server:
    ann, bob = set_up(), join("bob")
    resource.prlimit(server.process.pid, resource.RLIMIT_FSIZE, (2_000_000, resource.RLIM_INFINITY))
    fill([bob])
    check_full(ann)
    server.restart()
    check_room_again(ann)

    server.kill()
    shutil.rmtree("data")
    os.environ["STET_MEMORY"] = "128M"  # Once it's full, a request gets 1.8 MB, which 1,000 of the longest labels fit in.
    server.start()
    ann = set_up()
    fill([join(f"filler{n}") for n in range(4)])
    check_full(ann)
    del os.environ["STET_MEMORY"]
    server.restart()
    check_room_again(ann)
