#!/usr/bin/env python3
# Opens data that an earlier release saved, which took a dash for a letter. Ann's rules include `fcu`,
# with the pattern "fcu\u2013{n:number} rat", and `dash`, whose whole pattern is U+2014.
import os
import tarfile

from client import call, start, submit

with tarfile.open(os.path.join(os.path.dirname(__file__), "old_data.tar.gz")) as archive:
    archive.extractall()

for revision in [4, 5]:  # By the second start, this program has saved the rules again.
    server = start()
    try:
        ann = call(None, "POST", "/login", {"name": "ann", "password": "a long password"})["token"]
        reply = submit(ann, ["FCU\u20132 RAT", "FCU-2 RAT", "\u2014", "VAV7 Flow"])
        assert [each.get("identifier") for each in reply["results"]] == ["fcu2/rat", "fcu2/rat", "unused", "site/vav7/flow"]
        assert reply["revision"] == revision
        assert call(ann, "GET", "/rules")["rules"][1]["pattern"] == "fcu\u2013{n:number} rat"
        call(ann, "PUT", "/settings", {"depth": 8})
    finally:
        server.kill()
        server.wait()
