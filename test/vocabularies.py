#!/usr/bin/env python3
# Tests vocabularies at their limits, for speed, and on data that was saved before there were any.
import string
import time

from client import Server, call, join, log_in, put_rule, submit, unpack_data


def put_vocabulary(tenant, name, terms, status=201):
    call(tenant, "PUT", f"/vocabularies/{name}", {"terms": terms}, status)


def identifiers_within_a_second(tenant, labels):
    began = time.monotonic()
    results = submit(tenant, labels)["results"]
    took = time.monotonic() - began
    assert took < 1, took
    return [each.get("identifier") for each in results]


def check_old_tenant():
    """Ann has a depth of 4, two rules and three labels, at revision 3."""
    ann = log_in("ann")
    assert call(ann, "GET", "/vocabularies") == {"revision": 3, "vocabularies": []}
    rows = ["label,identifier", "B1 AHU3 SAT,site/ahu3/supply_air/temp", "VAV7 Flow,site/vav7/flow"]
    assert call(ann, "GET", "/mapping.csv?exact=true").splitlines() == rows

    put_vocabulary(ann, "point", {"return_air/temp": ["RAT"]})
    put_rule(ann, "fcu", "fcu {n} {p:@point}", "site/fcu{n}/{p}")
    rows.insert(2, "FCU2 RAT,site/fcu2/return_air/temp")
    assert call(ann, "GET", "/mapping.csv?exact=true").splitlines() == rows


def check_full_batch(tenant):
    """100 rules use 10,000 spellings, and none can be ruled out by its plain words."""
    for group in range(100):
        points = range(group * 100, group * 100 + 100)
        put_vocabulary(tenant, f"v{group}", {f"air/p{point}": [f"point {point}"] for point in points})
        put_rule(tenant, f"r{group}", f"* {{e:letters}} {{n:number}} {{p:@v{group}}} *", "site/{e}{n}/{p}")
    points = range(0, 10_000, 10)
    labels = [f"Campus.North.Bldg 4.Floor 2.AHU-03 Point {point}.PV" for point in points]
    assert identifiers_within_a_second(tenant, labels) == [f"site/ahu3/air/p{point}" for point in points]


def check_near_matches(tenant):
    """There are 3**20 ways to begin matching these labels, and none ends well."""
    put_vocabulary(tenant, "v", {"x": ["a", "a a", "a a a"]})
    put_rule(tenant, "many", " ".join(f"{{{name}:@v}}" for name in string.ascii_lowercase[:20]) + " z", "x")
    labels = ["a " * 99 + "a", "a " * 100 + "z", "a " * 50 + "z a"]
    assert identifiers_within_a_second(tenant, labels) == [None, None, None]


def fill_with_largest(tenant):
    """Saves 10,000 of the longest terms and spellings. A ! takes four bytes in a word."""
    put_vocabulary(tenant, "too_many", {"x": ["a"] * 399_000}, 409)
    written = []
    for group in range(4):
        numbers = range(group * 2500, group * 2500 + 2500)
        terms = {f"t{n}".ljust(255, "_"): [f"{n}".ljust(255, "!")] for n in numbers}
        put_vocabulary(tenant, f"v{group}", terms)
        written.append({"name": f"v{group}", "terms": terms})
    put_rule(tenant, "first", "{p:@v0}", "{p}")
    return written


unpack_data("before_vocabularies.tar.gz")
with Server() as server:
    check_old_tenant()
    check_full_batch(join("bob"))
    check_near_matches(join("cyd"))
    dee = join("dee")
    written = fill_with_largest(dee)

    server.restart()
    assert call(dee, "GET", "/vocabularies") == {"revision": 5, "vocabularies": written}
    results = submit(dee, [f"{n}".ljust(255, "!") for n in range(1000)])["results"]
    assert [each["identifier"] for each in results] == [f"t{n}".ljust(255, "_") for n in range(1000)]

    server.check_stops_cleanly()
