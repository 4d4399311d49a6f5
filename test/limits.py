#!/usr/bin/env python3
# Tests the largest label, reply, number of keys and password.
import json

from client import PASSWORD, Server, call, change_password, join, new_key, put_rule, submit


def check_longest_label(tenant):
    """One label fills the body, whose limit is 2,000,000 bytes."""
    label = "x" * (2_000_000 - len(json.dumps({"labels": [""]})))
    assert submit(tenant, [label])["results"] == [{"label": label, "reason": "too_long", "rules": [], "remembered": False}]


def check_largest_conflict(tenant):
    """1,000 rules with the longest names tie on each of 1,000 of the longest labels."""
    names = [f"{n:064}" for n in range(1000)]
    for name in names:
        put_rule(tenant, name, "*", name)
    results = submit(tenant, ["\x01" * 252 + f"{n:03}" for n in range(1000)])["results"]
    assert len(results) == 1000 and all(each["reason"] == "conflict" and each["rules"] == names for each in results)


def check_key_limit(tenant):
    """Returns the 1,000 keys that the tenant is left with."""
    keys = [new_key(tenant, f"gateway {n}") for n in range(1000)]
    call(tenant, "POST", "/keys", {"label": "one too many"}, 409)
    call(tenant, "DELETE", f"/keys/{keys[0]['id']}", status=204)
    keys[0] = new_key(tenant, "replacement")
    return [each["key"] for each in keys]


with Server() as server:
    check_longest_label(join("ann"))
    check_largest_conflict(join("bob"))
    cyd = join("cyd")
    keys = check_key_limit(cyd)

    # The longest passwords, with nearly every byte written as a JSON escape.
    first, second = "\x01\x02" * 2047 + "q1", "\x01\x02" * 2047 + "q2"
    between = change_password(cyd, PASSWORD, first)
    latest = change_password(between, first, second)
    server.restart()
    for ended in [cyd, between, *keys]:
        call(ended, "POST", "/batches", {"labels": []}, 401)
    for password, status in [(PASSWORD, 401), (first, 401), (second, 200)]:
        call(None, "POST", "/login", {"name": "cyd", "password": password}, status)
    new_key(latest, "new gateway")

    server.check_stops_cleanly()
