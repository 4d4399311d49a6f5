#!/usr/bin/env python3
# A session that hangs up on each of its guesses, while the password is being hashed, can't block
# another's change of password. A simulated hash takes no time, so this needs the built server.
import http.client
import json
import time

from client import PORT, Server, change_password, join, log_in


def guess_and_hang_up(token):
    connection = http.client.HTTPConnection("127.0.0.1", PORT)
    body = json.dumps({"password": "a guess", "new_password": "another secret"})
    connection.request("POST", "/password", body, {"Authorization": f"Bearer {token}", "Content-Type": "application/json"})
    time.sleep(0.003)
    connection.close()


with Server():
    leaver, until = join("ann"), time.monotonic() + 15
    while time.monotonic() < until:
        guess_and_hang_up(leaver)
        time.sleep(0.05)
    change_password(log_in("ann"))
