#!/usr/bin/env python3
# Opens data that was saved before dashes separated words. Ann's rules include `fcu`,
# with the pattern "fcu\u2013{n:number} rat", and `dash`, whose whole pattern is U+2014.
from client import Server, call, log_in, submit, unpack_data

unpack_data("before_dashes.tar.gz")
for revision in [4, 5]:  # By the second start, this program has saved the rules again.
    with Server():
        ann = log_in("ann")
        reply = submit(ann, ["FCU\u20132 RAT", "FCU-2 RAT", "\u2014", "VAV7 Flow"])
        assert [each.get("identifier") for each in reply["results"]] == ["fcu2/rat", "fcu2/rat", "unused", "site/vav7/flow"]
        assert reply["revision"] == revision
        assert call(ann, "GET", "/rules")["rules"][1]["pattern"] == "fcu\u2013{n:number} rat"
        call(ann, "PUT", "/settings", {"depth": 8})
