#!/usr/bin/env python3
# Tests the built server at its largest sizes, over a real socket and a real disk. It's run in an
# empty folder, with the program's path in PROGRAM and a free port in PORT.
import http.client
import json
import os
import socket
import subprocess
import tarfile
import time
from concurrent.futures import ThreadPoolExecutor

PORT = int(os.environ["PORT"])


def start(data="data"):
    """Starts the server, and waits until it's listening."""
    server = subprocess.Popen([os.environ["PROGRAM"]], env={**os.environ, "DATA": data}, stderr=open("server.log", "a"))
    while server.poll() is None:
        try:
            socket.create_connection(("127.0.0.1", PORT)).close()
            return server
        except ConnectionRefusedError:
            time.sleep(0.05)
    raise AssertionError("the server didn't start")


def call(token, method, path, body=None, status=200):
    """Checks the response's status, and returns its body, parsed if it's JSON."""
    headers = {"Content-Type": "application/json"}
    if token:
        headers["Authorization"] = f"Bearer {token}"
    connection = http.client.HTTPConnection("127.0.0.1", PORT, timeout=120)
    connection.request(method, path, None if body is None else json.dumps(body), headers)
    response = connection.getresponse()
    text = response.read().decode()
    connection.close()
    assert response.status == status, (method, path, response.status, text[:200])
    return json.loads(text) if "json" in response.getheader("Content-Type", "") else text


def join(name):
    return call(None, "POST", "/join", {"name": name, "password": "a long password"})["token"]


def put_rule(token, name, pattern, template, status=201):
    call(token, "PUT", f"/rules/{name}", {"rank": 0, "pattern": pattern, "template": template}, status)


def submit(token, labels):
    return call(token, "POST", "/batches", {"labels": labels})


def forget(token, label):
    call(token, "POST", "/labels/forget", {"labels": [label]}, 204)


def label_of(unit, point):
    return f"Campus.North.Bldg 4.Floor 2.Plant room 7.Network 1.Device 88.AHU-{unit:02} Point {point}.PV"


def fill_tenant(tenant):
    """Saves 1,000 rules, and has four gateways send 100,000 labels between them."""
    for point in range(1000):
        put_rule(tenant, f"p{point}", f"* ahu {{unit:number}} point {point} *", f"site/ahu{{unit}}/p{point}")
    put_rule(tenant, "one_too_many", "*", "x", 409)
    keys = [call(tenant, "POST", "/keys", {"label": f"gateway {n}"}, 201)["key"] for n in range(4)]

    def send_unit(unit):
        results = submit(keys[unit % 4], [label_of(unit, point) for point in range(1000)])["results"]
        assert [each["identifier"] for each in results] == [f"site/ahu{unit}/p{point}" for point in range(1000)]

    with ThreadPoolExecutor(4) as pool:
        list(pool.map(send_unit, range(100)))

    # A full tenant's new labels are mapped and not kept.
    results = submit(keys[0], [label_of(100, point) for point in range(1000)])["results"]
    assert [(each["identifier"], each["remembered"]) for each in results] == [
        (f"site/ahu100/p{point}", False) for point in range(1000)
    ]
    send_unit(0)

    # Four gateways race for the last place, and just one label gets it.
    last = label_of(0, 0)
    for point in range(50):
        forget(tenant, last)
        with ThreadPoolExecutor(4) as pool:
            results = list(pool.map(lambda n: submit(keys[n], [label_of(100 + n, point)])["results"][0], range(4)))
        assert [each["identifier"] for each in results] == [f"site/ahu{100 + n}/p{point}" for n in range(4)]
        [last] = [each["label"] for each in results if "remembered" not in each]
    forget(tenant, last)
    send_unit(0)


def check_key_limit(tenant):
    """Returns the 1,000 keys that the tenant is left with."""
    keys = [call(tenant, "POST", "/keys", {"label": f"gateway {n}"}, 201) for n in range(1000)]
    call(tenant, "POST", "/keys", {"label": "one too many"}, 409)
    call(tenant, "DELETE", f"/keys/{keys[0]['id']}", status=204)
    keys[0] = call(tenant, "POST", "/keys", {"label": "replacement"}, 201)
    return [each["key"] for each in keys]


def change_password(tenant, old, new):
    return call(tenant, "POST", "/password", {"password": old, "new_password": new})["token"]


def check_download(tenant):
    rows = call(tenant, "GET", "/mapping.csv?exact=true").splitlines()
    expected = [f"{label_of(unit, point)},site/ahu{unit}/p{point}" for unit in range(100) for point in range(1000)]
    assert rows == ["label,identifier"] + sorted(expected)


def check_largest_conflict(tenant):
    """1,000 rules with the longest names tie on each of 1,000 of the longest labels."""
    names = [f"{n:064}" for n in range(1000)]
    for name in names:
        put_rule(tenant, name, "*", name)
    results = submit(tenant, ["\x01" * 252 + f"{n:03}" for n in range(1000)])["results"]
    assert len(results) == 1000 and all(each["reason"] == "conflict" and each["rules"] == names for each in results)


def check_longest_label(tenant):
    """One label fills the body, whose limit is 2,000,000 bytes."""
    label = "x" * (2_000_000 - len(json.dumps({"labels": [""]})))
    assert submit(tenant, [label])["results"] == [{"label": label, "reason": "too_long", "rules": [], "remembered": False}]


def check_old_data():
    """The program that saved this data took a dash for a letter. Ann's rules include `fcu`, with the
    pattern "fcu\u2013{n:number} rat", and `dash`, whose whole pattern is U+2014."""
    with tarfile.open(os.path.join(os.path.dirname(__file__), "old_data.tar.gz")) as archive:
        archive.extractall("old")

    for revision in [4, 5]:  # By the second start, this program has saved the rules again.
        server = start("old/data")
        try:
            ann = call(None, "POST", "/login", {"name": "ann", "password": "a long password"})["token"]
            reply = submit(ann, ["FCU\u20132 RAT", "FCU-2 RAT", "\u2014", "VAV7 Flow"])
            assert [each.get("identifier") for each in reply["results"]] == ["fcu2/rat", "fcu2/rat", "unused", "site/vav7/flow"]
            assert reply["revision"] == revision
            assert call(ann, "GET", "/rules")["rules"][1]["pattern"] == "fcu\u2013{n:number} rat"
            call(ann, "PUT", "/settings", {"depth": 8})
        finally:
            server.kill()
            server.wait()


check_old_data()
server = start()
try:
    ann = join("ann")
    fill_tenant(ann)

    server.kill()
    server.wait()
    server = start()
    check_download(ann)
    assert call(ann, "GET", "/labels?refused=true")["labels"] == []
    check_longest_label(ann)
    check_largest_conflict(join("bob"))
    cyd = join("cyd")
    keys = check_key_limit(cyd)

    # The longest passwords, with nearly every byte written as a JSON escape.
    first, second = "\x01\x02" * 2047 + "q1", "\x01\x02" * 2047 + "q2"
    between = change_password(cyd, "a long password", first)
    latest = change_password(between, first, second)
    server.kill()
    server.wait()
    server = start()
    for ended in [cyd, between, *keys]:
        call(ended, "POST", "/batches", {"labels": []}, 401)
    for password, status in [("a long password", 401), (first, 401), (second, 200)]:
        call(None, "POST", "/login", {"name": "cyd", "password": password}, status)
    call(latest, "POST", "/keys", {"label": "new gateway"}, 201)

    server.terminate()
    assert server.wait(10) == 0
finally:
    server.kill()
