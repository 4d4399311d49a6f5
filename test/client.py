# What the scripts here share. Each tests the built server over a real socket and a real disk, and
# is run in an empty folder, with the program's path in PROGRAM and a free port in PORT.
import http.client
import json
import os
import socket
import subprocess
import time

PORT = int(os.environ["PORT"])


def start():
    """Starts the server, and waits until it's listening."""
    server = subprocess.Popen([os.environ["PROGRAM"]], stderr=open("server.log", "a"))
    while server.poll() is None:
        try:
            socket.create_connection(("127.0.0.1", PORT)).close()
            return server
        except ConnectionRefusedError:
            time.sleep(0.05)
    raise AssertionError("the server didn't start")


def restart(server):
    server.kill()
    server.wait()
    return start()


def send(token, method, path, body=None):
    """Returns the response's status, and its body, parsed if it's JSON."""
    headers = {"Content-Type": "application/json"}
    if token:
        headers["Authorization"] = f"Bearer {token}"
    connection = http.client.HTTPConnection("127.0.0.1", PORT, timeout=120)
    connection.request(method, path, None if body is None else json.dumps(body), headers)
    response = connection.getresponse()
    text = response.read().decode()
    connection.close()
    return response.status, json.loads(text) if "json" in response.getheader("Content-Type", "") else text


def call(token, method, path, body=None, status=200):
    """Checks the response's status, and returns its body."""
    got, reply = send(token, method, path, body)
    assert got == status, (method, path, got, str(reply)[:200])
    return reply


def join(name):
    return call(None, "POST", "/join", {"name": name, "password": "a long password"})["token"]


def log_in(name):
    return call(None, "POST", "/login", {"name": name, "password": "a long password"})["token"]


def put_rule(token, name, pattern, template, status=201):
    call(token, "PUT", f"/rules/{name}", {"rank": 0, "pattern": pattern, "template": template}, status)


def submit(token, labels):
    return call(token, "POST", "/batches", {"labels": labels})


def forget(token, label):
    call(token, "POST", "/labels/forget", {"labels": [label]}, 204)
