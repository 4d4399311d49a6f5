# What the scripts here share. Each tests the built server over a real socket and a real disk, and
# is run in an empty folder, with the program's path in PROGRAM and a free port in PORT.
import http.client
import json
import os
import socket
import subprocess
import tarfile
import time

PORT = int(os.environ["PORT"])
PASSWORD = "a long password"


class Server:
    """Runs the server for the length of a `with` block, and then kills it."""

    def __enter__(self):
        self.start()
        return self

    def __exit__(self, *_):
        self.kill()

    def start(self):
        """Returns once it's listening."""
        with open("server.log", "a") as log:
            self.process = subprocess.Popen([os.environ["PROGRAM"]], stderr=log)
        while self.process.poll() is None:
            try:
                socket.create_connection(("127.0.0.1", PORT)).close()
                return
            except ConnectionRefusedError:
                time.sleep(0.05)
        raise AssertionError("the server didn't start")

    def kill(self):
        self.process.kill()
        self.process.wait()

    def restart(self):
        self.kill()
        self.start()

    def check_stops_cleanly(self):
        self.process.terminate()
        assert self.process.wait(10) == 0


def unpack_data(archive_name):
    """Puts what an earlier release saved where the server will open it."""
    with tarfile.open(os.path.join(os.path.dirname(__file__), archive_name)) as archive:
        archive.extractall()


def send(token, method, path, body=None):
    """Returns the response's status, and its body, parsed if it's JSON."""
    headers = {"Content-Type": "application/json"}
    if token:
        headers["Authorization"] = f"Bearer {token}"
    connection = http.client.HTTPConnection("127.0.0.1", PORT, timeout=120)
    connection.request(method, path, None if body is None else json.dumps(body), headers)
    response = connection.getresponse()
    text = response.read().decode()
    connection.close()
    return response.status, json.loads(text) if "json" in response.getheader("Content-Type", "") else text


def call(token, method, path, body=None, status=200):
    """Checks the response's status, and returns its body."""
    got, reply = send(token, method, path, body)
    assert got == status, (method, path, got, str(reply)[:200])
    return reply


def join(name):
    return call(None, "POST", "/join", {"name": name, "password": PASSWORD})["token"]


def log_in(name):
    return call(None, "POST", "/login", {"name": name, "password": PASSWORD})["token"]


def change_password(token, old=PASSWORD, new="a fresh secret"):
    """Returns the new session's token."""
    return call(token, "POST", "/password", {"password": old, "new_password": new})["token"]


def new_key(token, label="gateway"):
    """Returns the reply, which has the `key` and its `id`."""
    return call(token, "POST", "/keys", {"label": label}, 201)


def put_rule(token, name, pattern, template, status=201):
    call(token, "PUT", f"/rules/{name}", {"rank": 0, "pattern": pattern, "template": template}, status)


def submit(token, labels):
    return call(token, "POST", "/batches", {"labels": labels})


def forget(token, label):
    call(token, "POST", "/labels/forget", {"labels": [label]}, 204)
