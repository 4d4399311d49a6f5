#!/usr/bin/env python3
# Tests the built server over a real socket and a real disk. It's run in an empty folder, with the
# program's path in PROGRAM and a free port in PORT.
import http.client
import json
import os
import socket
import subprocess
import time

PORT = int(os.environ["PORT"])


def start():
    """Starts the server, and waits until it's listening."""
    server = subprocess.Popen([os.environ["PROGRAM"]])
    while server.poll() is None:
        try:
            socket.create_connection(("127.0.0.1", PORT)).close()
            return server
        except ConnectionRefusedError:
            time.sleep(0.05)
    raise AssertionError("the server didn't start")


def call(token, method, path, body=None, status=200):
    """Checks the response's status, and returns its body, parsed if it's JSON."""
    headers = {"Content-Type": "application/json"}
    if token:
        headers["Authorization"] = f"Bearer {token}"
    connection = http.client.HTTPConnection("127.0.0.1", PORT, timeout=120)
    connection.request(method, path, None if body is None else json.dumps(body), headers)
    response = connection.getresponse()
    text = response.read().decode()
    connection.close()
    assert response.status == status, (method, path, response.status, text[:200])
    return json.loads(text) if "json" in response.getheader("Content-Type", "") else text


def join(name):
    return call(None, "POST", "/join", {"name": name, "password": "a long password"})["token"]


server = start()
try:
    ann = join("ann")
    call(ann, "PUT", "/settings", {"depth": 4})

    server.kill()
    server.wait()
    server = start()
    assert call(ann, "GET", "/settings") == {"depth": 4}

    server.terminate()
    assert server.wait(10) == 0
finally:
    server.kill()
