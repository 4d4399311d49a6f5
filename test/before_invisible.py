#!/usr/bin/env python3
# Opens rules and vocabularies that were saved while invisible characters were parts of words.
from client import Server, call, log_in, submit, unpack_data


def answers(tenant, labels):
    return [each.get("identifier") or each["reason"] for each in submit(tenant, labels)["results"]]


def check_ann(ann, revision):
    terms = {"rat": ["RAT\u200e"], "supply": ["SAT"], "saturation": ["S\u00adAT"], "blank": ["\u200e"]}
    assert call(ann, "GET", "/vocabularies") == {"revision": revision, "vocabularies": [{"name": "point", "terms": terms}]}
    assert call(ann, "GET", "/rules")["rules"][0]["pattern"] == "f\u00adcu {n:number} {p:@point}"
    assert answers(ann, ["FCU2 RAT", "F\u00adCU2 RAT\u200e"]) == ["fcu2/rat"] * 2
    assert answers(ann, ["FCU2 SAT", "FCU2 S\u00adAT", "FCU2", "FCU2 \u200e"]) == ["no_match"] * 4
    assert "VAV7 Flow\u200e,vav7/flow" in call(ann, "GET", "/mapping.csv?exact=true").split("\r\n")
    call(ann, "PUT", "/vocabularies/point", {"terms": terms}, 400)


def check_bob(bob):
    # Each of these rules builds its own name. The first two were saved as the same words.
    patterns = {"joined": "a 1\u200e02", "apart": "a 1 \u200e 2", "accent": "cafe\u034f\u0301", "empty": "\u202a\u202c"}
    assert patterns.items() <= {each["name"]: each["pattern"] for each in call(bob, "GET", "/rules")["rules"]}.items()
    assert answers(bob, ["A102", "A 1 2", "Caf\u00e9", "--"]) == list(patterns)
    assert answers(bob, list(patterns.values())) == list(patterns)

    # Three terms now have the spelling x, and `one` has `kept` twice.
    assert answers(bob, ["v x", "v x y", "v kept"]) == ["no_match", "two", "one"]

    # The only spelling of a/b/c has no words now, but its term still counts toward the depth.
    assert answers(bob, ["w", "w \u200e"]) == ["no_match"] * 2
    call(bob, "PUT", "/settings", {"depth": 2}, 409)


unpack_data("before_invisible.tar.gz")
for revision in [3, 4]:  # By the second start, this program has saved the rulebooks again.
    with Server():
        ann, bob = log_in("ann"), log_in("bob")
        check_ann(ann, revision)
        check_bob(bob)
        for tenant in [ann, bob]:
            call(tenant, "PUT", "/settings", {"depth": 8})
