#!/usr/bin/env python3
# However costly a tenant's batches are, each gets 200, or 503 after 8 s, and other tenants are served.
import itertools
import os
import string
import time
from concurrent.futures import ThreadPoolExecutor

from client import Server, call, join, new_key, put_rule, send, submit

NUMBERS = itertools.count(1)


def long_label():
    """128 a's, punctuated in a new way each time, so that no result is cached."""
    return "".join("a" + " -"[int(bit)] for bit in f"{next(NUMBERS):0127b}") + "a"


def set_up_costly(name, rule_count, longest=" ".join("a" * 128)):
    """Each rule takes 5 to 15 ms for a long label, since every start of `longest` is a spelling."""
    tenant = join(name)
    call(tenant, "PUT", "/vocabularies/v", {"terms": {"t": [longest[:size] for size in range(1, 256) if longest[size - 1] != " "]}}, 201)
    pattern = "".join(f"{{{each}:@v}}" for each in string.ascii_lowercase + string.digits)
    for n in range(rule_count):
        call(tenant, "PUT", f"/rules/r{n:03}", {"rank": 1, "pattern": pattern, "template": "x"}, 201)
    return tenant


def check_answered(tenant):
    label = " ".join("a" * 128)
    assert submit(tenant, ["ordinary", label])["results"] == [
        {"label": "ordinary", "reason": "no_match", "rules": []},
        {"label": label, "identifier": "x", "rules": [f"r{n:03}" for n in range(30)]},
    ]
    assert [each["label"] for each in call(tenant, "GET", "/labels")["labels"]] == [label, "ordinary"]


def check_others_are_served(other, seconds, costly_batches):
    """Keeps each of the batches open. One is a token, and a function that makes its labels."""
    until = time.monotonic() + seconds

    def keep_open(token, make_labels):
        while (began := time.monotonic()) < until:
            status, reply = send(token, "POST", "/batches", {"labels": make_labels()})
            took = time.monotonic() - began
            assert status == 200 or (status == 503 and 7.9 < took < 11), (status, took, reply)

    with ThreadPoolExecutor(len(costly_batches)) as pool:
        senders = [pool.submit(keep_open, *each) for each in costly_batches]
        while (began := time.monotonic()) < until:
            n = next(NUMBERS)
            assert submit(other, [f"VAV{n} Flow"])["results"][0]["identifier"] == f"vav{n}/flow"
            assert time.monotonic() - began < 2, time.monotonic() - began
            call(None, "GET", "/healthz")
            time.sleep(0.1)
        for sender in senders:
            sender.result()


# The server gets one processor, which leaves the rest for the scripts that run beside this one.
processors = os.sched_getaffinity(0)
os.sched_setaffinity(0, [max(processors)])
with Server():
    os.sched_setaffinity(0, processors)
    ann, bob = set_up_costly("ann", 30), join("bob")
    put_rule(bob, "vav", "vav {n:number} {p}", "vav{n}/{p}")
    check_answered(ann)
    check_others_are_served(bob, 15, [(ann, lambda: [long_label()])] * 100)

    # One label is too costly by itself, several batches wait for that same label, or a batch has
    # many that are each quick enough. They come from several tenants, sessions and keys.
    costliest = "!1" * 127 + "!"
    cyd, dee = set_up_costly("cyd", 1000, costliest), set_up_costly("dee", 3)
    keys = [new_key(cyd)["key"] for _ in range(30)]
    check_others_are_served(
        bob,
        4,
        [(key, lambda: ["ordinary", f"{costliest[:248]}{next(NUMBERS)}"]) for key in keys]
        + [(cyd, lambda: [costliest])] * 10
        + [(dee, lambda: [long_label() for _ in range(1000)])] * 10,
    )

    # It's the reply that's costly, since each label's identifier has 85,000 bytes.
    eve = join("eve")
    put_rule(eve, "long", "{w}", "{w}" * 85)
    check_others_are_served(bob, 2, [(eve, lambda: ["!" * 250] * 1000)] * 2)
