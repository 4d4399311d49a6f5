#!/usr/bin/env python3
# Tests the prefix at its limits, and on data that was saved before there was one.
from client import Server, call, join, log_in, put_rule, submit, unpack_data


def check_ahus(tenant, revision, start_of_identifier):
    sat, co2 = start_of_identifier + "ahu3/supply_air/temp", start_of_identifier + "ahu3/co2"
    rows = ["label,identifier", f"AHU-03 SAT,{sat}", f"AHU3 CO2,{co2}"]
    assert call(tenant, "GET", "/mapping.csv?exact=true").splitlines() == rows
    assert submit(tenant, ["AHU-03 SAT", "AHU3 CO2", "Boiler"]) == {
        "revision": revision,
        "results": [
            {"label": "AHU-03 SAT", "identifier": sat, "rules": ["main"]},
            {"label": "AHU3 CO2", "identifier": co2, "rules": ["main"]},
            {"label": "Boiler", "reason": "no_match", "rules": []},
        ],
    }


def check_old_tenants(ann, bob):
    """Ann has a vocabulary, a rule and three labels, at revision 2. Bob's rule just fills his depth."""
    assert call(ann, "GET", "/settings") == {"depth": 8, "prefix": ""}
    check_ahus(ann, 2, "")
    call(ann, "PUT", "/settings", {"prefix": "campus/b2"})

    assert call(bob, "GET", "/settings") == {"depth": 2, "prefix": ""}
    call(bob, "PUT", "/settings", {"prefix": "north"}, 409)
    call(bob, "PUT", "/settings", {"depth": 3, "prefix": "north"})
    assert submit(bob, ["SAT"])["results"][0]["identifier"] == "north/a/b"


def check_largest(tenant):
    """100,000 of the longest labels get identifiers of 32 segments, after the longest prefix."""
    prefix = ("place/" * 30).ljust(255, "x")
    put_rule(tenant, "all", "{n:number} {rest}", "{rest}_{n}")
    call(tenant, "PUT", "/settings", {"depth": 32, "prefix": prefix})
    rows = ["label,identifier"]
    for first in range(100_000, 200_000, 1000):
        numbers = range(first, first + 1000)
        results = submit(tenant, [f"{n}".ljust(255, "a") for n in numbers])["results"]
        assert [each["identifier"] for each in results] == [f"{prefix}/{'a' * 249}_{n}" for n in numbers]
        rows += [f"{each['label']},{each['identifier']}" for each in results]

    assert call(tenant, "GET", "/mapping.csv?exact=true").splitlines() == rows
    page = call(tenant, "GET", "/labels?limit=1000")["labels"]
    assert page and [f"{each['label']},{each['identifier']}" for each in page] == rows[1 : 1 + len(page)]


unpack_data("before_prefix.tar.gz")
with Server() as server:
    ann = log_in("ann")
    check_old_tenants(ann, log_in("bob"))
    server.restart()
    check_ahus(ann, 3, "campus/b2/")
    check_largest(join("cyd"))

    server.check_stops_cleanly()
