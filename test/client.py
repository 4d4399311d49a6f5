# What the scripts here share. Each tests the built server over a real socket and a real disk, and
# is run in an empty folder, with the program's path in PROGRAM and a free port in PORT.
import http.client
import json
import os
import socket
import subprocess
import time

PORT = int(os.environ["PORT"])


def start():
    """Starts the server, and waits until it's listening."""
    server = subprocess.Popen([os.environ["PROGRAM"]], stderr=open("server.log", "a"))
    while server.poll() is None:
        try:
            socket.create_connection(("127.0.0.1", PORT)).close()
            return server
        except ConnectionRefusedError:
            time.sleep(0.05)
    raise AssertionError("the server didn't start")


def restart(server):
    server.kill()
    server.wait()
    return start()


def call(token, method, path, body=None, status=200):
    """Checks the response's status, and returns its body, parsed if it's JSON."""
    headers = {"Content-Type": "application/json"}
    if token:
        headers["Authorization"] = f"Bearer {token}"
    connection = http.client.HTTPConnection("127.0.0.1", PORT, timeout=120)
    connection.request(method, path, None if body is None else json.dumps(body), headers)
    response = connection.getresponse()
    text = response.read().decode()
    connection.close()
    assert response.status == status, (method, path, response.status, text[:200])
    return json.loads(text) if "json" in response.getheader("Content-Type", "") else text


def join(name):
    return call(None, "POST", "/join", {"name": name, "password": "a long password"})["token"]


def put_rule(token, name, pattern, template, status=201):
    call(token, "PUT", f"/rules/{name}", {"rank": 0, "pattern": pattern, "template": template}, status)


def submit(token, labels):
    return call(token, "POST", "/batches", {"labels": labels})


def forget(token, label):
    call(token, "POST", "/labels/forget", {"labels": [label]}, 204)
