#!/usr/bin/env python3
# However a key or session ends, and however its requests are held open, they stop counting against
# the tenant's other callers within 30 s. Only a real socket can hold a reply up.
import contextlib
import json
import resource
import socket
import time

from client import PORT, Server, call, change_password, join, log_in, new_key, send


# Each of these has the leaver hold requests open, ends the leaver, and returns another caller of
# the same kind.
def revoke_key(name, hold):
    owner = join(name)
    leaver, other = new_key(owner), new_key(owner)
    hold(leaver["key"])
    call(owner, "DELETE", f"/keys/{leaver['id']}", status=204)
    return other["key"]


def end_key_by_password(name, hold):
    owner = join(name)
    hold(new_key(owner)["key"])
    return new_key(change_password(owner))["key"]


def end_session_by_password(name, hold):
    leaver, owner = join(name), log_in(name)
    hold(leaver)
    return change_password(owner)


def log_out(name, hold):
    leaver, owner = join(name), log_in(name)
    hold(leaver, 127)  # Logging out needs the last place, which the owner then fills.
    call(leaver, "POST", "/logout", status=204)
    hold(owner, 1)
    return owner


def crowd_out_session(name, hold):
    leaver = join(name)
    hold(leaver)
    return [log_in(name) for _ in range(20)][-1]


# A batch's reply repeats this label, and is then too large for the connection's buffers.
BODY = json.dumps({"labels": ["x" * 400_000]}).encode()

# How much of the body is sent at first, and what's done each second after that.
HOLDS = {
    "trickled": (1, lambda connection: connection.send(b" ")),
    "unread": (len(BODY), lambda connection: None),
    "sipped": (len(BODY), lambda connection: connection.recv(2000)),
}


def open_batch(token, sent):
    connection = socket.socket()
    connection.setsockopt(socket.SOL_SOCKET, socket.SO_RCVBUF, 2000)
    connection.setsockopt(socket.IPPROTO_TCP, socket.TCP_MAXSEG, 1000)
    connection.connect(("127.0.0.1", PORT))
    head = f"POST /batches HTTP/1.1\r\nHost: 127.0.0.1\r\nAuthorization: Bearer {token}\r\nContent-Length: {len(BODY)}\r\n"
    with contextlib.suppress(ConnectionError):  # One that's over the limit may be cut off.
        connection.sendall(f"{head}Content-Type: application/json\r\n\r\n".encode() + BODY[:sent])
    connection.setblocking(False)
    return connection


def is_blocked(token):
    status, _ = send(token, "POST", "/batches", {"labels": []})
    assert status in (200, 429), status
    return status == 429


resource.setrlimit(resource.RLIMIT_NOFILE, (4096, resource.getrlimit(resource.RLIMIT_NOFILE)[1]))
with Server():
    held, others = [], {}
    for way, (sent, keep_going) in HOLDS.items():
        for end in [revoke_key, end_key_by_password, end_session_by_password, log_out, crowd_out_session]:

            def hold(token, count=128):
                held.extend((open_batch(token, sent), keep_going) for _ in range(count))
                while count >= 128 and not is_blocked(token):  # Asking can take a place from one of them.
                    assert count < 256, "they aren't held open"
                    held.append((open_batch(token, sent), keep_going))
                    count += 1
                    time.sleep(0.1)

            name = f"{way}_{end.__name__}"
            others[name] = (end(name, hold), time.monotonic())

    while others:
        for name, (other, ended_at) in list(others.items()):
            waited = time.monotonic() - ended_at
            if is_blocked(other):
                assert waited < 30, f"still blocked: {list(others)}"
            else:
                del others[name]
        for connection, keep_going in held:
            with contextlib.suppress(OSError):
                keep_going(connection)
        time.sleep(1)
