#!/usr/bin/env python3
# Sends batches under rules that take about 15 ms each for one label.
import itertools
import os
import string
import time
from concurrent.futures import ThreadPoolExecutor

from client import call, join, put_rule, send, start, submit

NUMBERS = itertools.count(1)


def long_label():
    """128 a's, punctuated in a new way each time, so that no result is cached."""
    return "".join("a" + " -"[int(bit)] for bit in f"{next(NUMBERS):0127b}") + "a"


def set_up_costly(name, rule_count):
    tenant = join(name)
    call(tenant, "PUT", "/vocabularies/v", {"terms": {"t": [" ".join("a" * n) for n in range(1, 129)]}}, 201)
    pattern = "".join(f"{{{each}:@v}}" for each in string.ascii_lowercase + string.digits)
    for n in range(rule_count):
        call(tenant, "PUT", f"/rules/r{n:03}", {"rank": 1, "pattern": pattern, "template": "x"}, 201)
    return tenant


def check_answered(tenant):
    label = " ".join("a" * 128)
    assert submit(tenant, ["ordinary", label])["results"] == [
        {"label": "ordinary", "reason": "no_match", "rules": []},
        {"label": label, "identifier": "x", "rules": [f"r{n:03}" for n in range(30)]},
    ]
    assert [each["label"] for each in call(tenant, "GET", "/labels")["labels"]] == [label, "ordinary"]


def check_others_are_served(other, seconds, costly_batches):
    """Keeps each of the batches open, as a token and a function that makes its labels."""
    until = time.monotonic() + seconds

    def keep_open(token, make_labels):
        while (began := time.monotonic()) < until:
            status, reply = send(token, "POST", "/batches", {"labels": make_labels()})
            took = time.monotonic() - began
            assert status == 200 or (status == 503 and 7.9 < took < 11), (status, took, reply)

    with ThreadPoolExecutor(len(costly_batches)) as pool:
        senders = [pool.submit(keep_open, *each) for each in costly_batches]
        while (began := time.monotonic()) < until:
            n = next(NUMBERS)
            assert submit(other, [f"VAV{n} Flow"])["results"][0]["identifier"] == f"vav{n}/flow"
            assert time.monotonic() - began < 2, time.monotonic() - began
            call(None, "GET", "/healthz")
            time.sleep(0.1)
        for sender in senders:
            sender.result()


# The server gets two processors, which leaves some for the scripts that run beside this one.
os.sched_setaffinity(0, sorted(os.sched_getaffinity(0))[-2:])
server = start()
try:
    ann, bob = set_up_costly("ann", 30), join("bob")
    put_rule(bob, "vav", "vav {n:number} {p}", "vav{n}/{p}")
    check_answered(ann)
    check_others_are_served(bob, 15, [(ann, lambda: [long_label()])] * 100)
finally:
    server.kill()
