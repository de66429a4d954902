#!/usr/bin/env python3
"""Checks the built server, for what a simulation can't show: real sockets, files and signals, with
the longest queue and the most streams that one key may have.

It runs in an empty folder, with the program's path in PROGRAM and a free port in PORT.
"""
import concurrent.futures
import contextlib
import http.client
import json
import os
import subprocess

ADMIN = {"name": "admin", "password": "a long password"}


@contextlib.contextmanager
def running_server():
    """Starts the server and waits until it's ready. It's killed at the end of the block."""
    settings = {"ADMIN_NAME": ADMIN["name"], "ADMIN_PASSWORD": ADMIN["password"]}
    server = subprocess.Popen(
        [os.environ["PROGRAM"]], env=os.environ | settings, stdout=subprocess.PIPE
    )
    try:
        assert server.stdout.readline(), "the server didn't start"
        yield server
    finally:
        server.kill()
        server.wait()


def send(method, path, token=None, body=None):
    headers = {"content-type": "application/json"}
    if token:
        headers["authorization"] = f"Bearer {token}"
    connection = http.client.HTTPConnection("127.0.0.1", int(os.environ["PORT"]), timeout=30)
    connection.request(method, path, body and json.dumps(body), headers)
    return connection.getresponse()


def call(method, path, token=None, body=None, status=200):
    with send(method, path, token, body) as reply:
        assert reply.status == status, f"{method} {path}: {reply.status} {reply.read()}"
        return json.load(reply)


def next_order(stream, key):
    """Does what a screen does: waits to be told of a change, and then reads the order."""
    assert b"event: changed\n" in stream
    return call("GET", "/screen", key)["waiting"]


def check_bad_period_is_refused():
    settings = os.environ | {"AGING_MINUTES": "0"}
    assert subprocess.run([os.environ["PROGRAM"]], env=settings, timeout=30).returncode == 2


def check_missing_data_is_refused():
    settings = os.environ | {"DATA": "missing", "DATA_THERE": "1"}
    ended = subprocess.run([os.environ["PROGRAM"]], env=settings, timeout=30, capture_output=True)
    assert ended.returncode == 2 and b"DATA_THERE" in ended.stderr, ended


def fill_queue(nurse):
    """Checks in 1,000 patients from several tablets at once, and returns their order."""
    def check_in(patient):
        return call("POST", "/tickets", nurse, {"acuity": patient % 5 + 1}, 201)

    with concurrent.futures.ThreadPoolExecutor(8) as tablets:
        tickets = list(tablets.map(check_in, range(1000)))

    assert sorted(ticket["number"] for ticket in tickets) == list(range(1, 1001))
    assert call("POST", "/tickets", nurse, {"acuity": 5}, 409)["error"] == "queue_full"

    # Nobody has waited for an aging period yet.
    tickets.sort(key=lambda ticket: (-ticket["acuity"], ticket["number"]))
    return [ticket["number"] for ticket in tickets]


check_bad_period_is_refused()
check_missing_data_is_refused()

with running_server():
    nurse = call("POST", "/login", body=ADMIN)["token"]
    new_key = {"label": "lobby", "password": ADMIN["password"]}
    key = call("POST", "/screen-keys", nurse, new_key, 201)["key"]
    order = fill_queue(nurse)

# The first server was killed, so this one has only what reached the disk.
with running_server() as server:
    streams = [send("GET", "/screen/events", key) for _ in range(100)]
    assert all(next_order(stream, key) == order for stream in streams)
    assert [entry["number"] for entry in call("GET", "/queue", nurse)["waiting"]] == order

    call("POST", f"/tickets/{order[0]}/room", nurse, {"room": "Exam 1"})
    assert all(next_order(stream, key) == order[1:] for stream in streams)

    server.terminate()
    for stream in streams:
        stream.read()  # This raises an error unless the stream ends with its last chunk.
    assert server.wait(30) == 0
