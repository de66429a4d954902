#!/usr/bin/env python3
"""Checks the built server, for what a simulation can't show: real sockets, files and signals.

It runs in an empty folder, with the program's path in PROGRAM and a free port in PORT.
"""
import contextlib
import http.client
import json
import os
import subprocess

ADMIN = {"name": "admin", "password": "a long password"}


@contextlib.contextmanager
def running_server():
    """Starts the server and waits until it's ready. It's killed at the end of the block."""
    settings = {"ADMIN_NAME": ADMIN["name"], "ADMIN_PASSWORD": ADMIN["password"]}
    server = subprocess.Popen(
        [os.environ["PROGRAM"]], env=os.environ | settings, stdout=subprocess.PIPE
    )
    try:
        assert server.stdout.readline(), "the server didn't start"
        yield server
    finally:
        server.kill()
        server.wait()


def send(method, path, token=None, body=None):
    headers = {"content-type": "application/json"}
    if token:
        headers["authorization"] = f"Bearer {token}"
    connection = http.client.HTTPConnection("127.0.0.1", int(os.environ["PORT"]), timeout=30)
    connection.request(method, path, body and json.dumps(body), headers)
    return connection.getresponse()


def call(method, path, token=None, body=None, status=200):
    with send(method, path, token, body) as reply:
        assert reply.status == status, f"{method} {path}: {reply.status} {reply.read()}"
        return json.load(reply)


with running_server():
    nurse = call("POST", "/login", body=ADMIN)["token"]
    assert call("POST", "/tickets", nurse, {"acuity": 3}, 201)["number"] == 1

with running_server() as server:
    assert call("POST", "/tickets", nurse, {"acuity": 3}, 201)["number"] == 2
    server.terminate()
    assert server.wait(30) == 0
