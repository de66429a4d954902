#!/usr/bin/env python3
"""Checks the built server, for what a simulation can't show: real sockets, files and signals, with
the longest queue and the most streams that one key may have, and an earlier release's data.

It runs in an empty folder, with the program's path in PROGRAM and a free port in PORT. Each
function whose name begins with check_ is run, and needs a data folder of its own.
"""
import concurrent.futures
import contextlib
import http.client
import json
import os
import pathlib
import shutil
import subprocess
import tarfile


def credentials(name, password=None):
    return {"name": name, "password": password or f"{name} password"}


@contextlib.contextmanager
def running_server(data, admin="admin", password=None):
    """Starts the server and waits until it's ready. It's killed at the end of the block."""
    password = credentials(admin, password)["password"]
    settings = {"ADMIN_NAME": admin, "ADMIN_PASSWORD": password, "DATA": data}
    server = subprocess.Popen(
        [os.environ["PROGRAM"]], env=os.environ | settings, stdout=subprocess.PIPE
    )
    try:
        assert server.stdout.readline(), "the server didn't start"
        yield server
    finally:
        server.kill()
        server.wait()


def send(method, path, token=None, body=None):
    headers = {"content-type": "application/json"}
    if token:
        headers["authorization"] = f"Bearer {token}"
    connection = http.client.HTTPConnection("127.0.0.1", int(os.environ["PORT"]), timeout=30)
    connection.request(method, path, body and json.dumps(body), headers)
    return connection.getresponse()


def ask(method, path, token=None, body=None, status=200):
    """Sends a request, checks its reply's status, and returns the JSON."""
    with send(method, path, token, body) as reply:
        assert reply.status == status, f"{method} {path}: {reply.status} {reply.read()}"
        return None if status == 204 else json.load(reply)


def log_in(name):
    return ask("POST", "/login", body=credentials(name))["token"]


def make_key(admin):
    body = {"label": "lobby", "password": credentials(admin)["password"]}
    return ask("POST", "/screen-keys", log_in(admin), body, 201)


# Settings


def check_bad_period_is_refused():
    settings = os.environ | {"AGING_MINUTES": "0"}
    assert subprocess.run([os.environ["PROGRAM"]], env=settings, timeout=30).returncode == 2


def check_missing_data_is_refused():
    settings = os.environ | {"DATA": "missing", "DATA_THERE": "1"}
    ended = subprocess.run([os.environ["PROGRAM"]], env=settings, timeout=30, capture_output=True)
    assert ended.returncode == 2 and b"DATA_THERE" in ended.stderr, ended


# Earlier releases' data, and backups


def unpack_old_data(folder, name="before-admins"):
    """The build of commit a26421d wrote before-admins. It added the admins one and two, in that
    order, and moved ticket 1 to the room "a\\nb" and ticket 2 to " 2".

    That of 2639b86 wrote before-calls. It added the admin one, checked in the acuities 2, 4 and 3,
    and moved ticket 1 to the room "A" and ticket 2 to "a".

    That of 3e97a98 wrote before-undo. It added the admin one, checked in the acuities 2, 4 and 3,
    moved ticket 3 to the room "A" and marked ticket 1 gone.

    That of 640ea6c wrote before-spellings. It added the admins Zoe, Émile and max, in that order,
    and max removed Zoe."""
    with tarfile.open(pathlib.Path(__file__).parent / f"data/{name}.tar.gz") as archive:
        archive.extractall(folder)
    return folder


def check_old_room_names_are_kept():
    with running_server(unpack_old_data("old-rooms"), "one"):
        nurse = log_in("one")
        new = ask("POST", "/tickets", nurse, {"acuity": 1}, 201)["number"]
        refused = ask("POST", f"/tickets/{new}/room", nurse, {"room": "2"}, 409)
        assert refused["error"] == "room_taken"
        for number, room in [(1, "a\nb"), (2, " 2")]:
            assert ask("GET", f"/tickets/{number}", nurse)["room"] == room
            assert ask("POST", f"/tickets/{number}/gone", nurse)["status"] == "gone"
            assert ask("POST", f"/tickets/{number}/undo-gone", nurse)["room"] == room


def check_old_shared_room_is_taken():
    with running_server(unpack_old_data("old-shared", "before-calls"), "one"):
        nurse = log_in("one")
        assert ask("GET", "/rooms", nurse)["rooms"] == [
            {"number": 1, "acuity": 2, "status": "in_room", "room": "A"},
            {"number": 2, "acuity": 4, "status": "in_room", "room": "a"},
        ]
        [waiting] = ask("GET", "/queue", nurse)["waiting"]
        assert waiting["number"] == 3 and waiting["missed_calls"] == 0
        for number in [1, 2]:
            for path in ["/calls", "/tickets/3/room"]:
                assert ask("POST", path, nurse, {"room": "A"}, 409)["error"] == "room_taken"
            ask("POST", f"/tickets/{number}/gone", nurse)
        assert ask("POST", "/calls", nurse, {"room": "A"})["number"] == 3


def check_old_shared_room_is_not_shared_again():
    with running_server(unpack_old_data("old-slip", "before-calls"), "one"):
        nurse = log_in("one")
        ask("POST", "/tickets/1/gone", nurse)
        assert ask("POST", "/tickets/1/undo-gone", nurse, status=409)["error"] == "room_taken"


def check_only_new_slips_are_undone():
    with running_server(unpack_old_data("old-gone", "before-undo"), "one"):
        nurse = log_in("one")
        for _ in range(2):  # Marking them again doesn't give them ten minutes.
            assert ask("POST", "/tickets/1/undo-gone", nurse, status=409)["error"] == "too_late"
            ask("POST", "/tickets/1/gone", nurse)

        [before] = ask("GET", "/queue", nurse)["waiting"]
        for number, status, room in [(2, "waiting", None), (3, "in_room", "A")]:
            ask("POST", f"/tickets/{number}/gone", nurse)
            back = ask("POST", f"/tickets/{number}/undo-gone", nurse)
            assert (back["status"], back.get("room")) == (status, room)
        [after] = ask("GET", "/queue", nurse)["waiting"]
        assert after["number"] == 2 and after["arrived_at"] == before["arrived_at"]
        assert after["minutes_waited"] - before["minutes_waited"] in [0, 1]  # A minute may turn.


def check_old_admins_are_equals():
    with running_server(unpack_old_data("old-admins"), "three"):
        tokens = {name: log_in(name) for name in ["one", "two", "three"]}
        admins = ask("GET", "/admins", tokens["three"])["admins"]
        paths = {admin["name"]: f"/admins/{admin['id']}" for admin in admins}
        for caller in ["one", "two"]:
            for name in tokens:
                ask("DELETE", paths[name], tokens[caller], status=403)
        for name in ["one", "two"]:
            ask("DELETE", paths[name], tokens["three"], status=204)

    # The earlier release's use of a name counts too.
    with running_server("old-admins", "one"):
        ask("POST", "/login", body=credentials("one"), status=401)
        ask("GET", "/queue", tokens["one"], status=401)


def check_old_admins_stay_removed():
    with running_server(unpack_old_data("old-names", "before-spellings"), "max"):
        token = log_in("max")
        ids = {admin["name"]: admin["id"] for admin in ask("GET", "/admins", token)["admins"]}
        ask("DELETE", f"/admins/{ids['Émile']}", token, status=204)

    for name in ["Émile", "Zoe"]:
        respelled, password = name.lower(), credentials(name)["password"]
        with running_server("old-names", respelled, password):
            ask("POST", "/login", body=credentials(respelled, password), status=401)
            assert [admin["name"] for admin in ask("GET", "/admins", token)["admins"]] == ["max"]


def check_restore_needs_removals_again():
    """Follows README.md's steps for restoring a backup."""
    with running_server("live", "zoe"):
        zoe = ask("POST", "/login", body=credentials("zoe"))
        ann = ask("POST", "/nurses", zoe["token"], credentials("ann"), 201)
        key = make_key("zoe")
        tokens = [zoe["token"], log_in("ann"), key["key"]]

    def check_access(status):
        for name in ["zoe", "ann"]:
            ask("POST", "/login", body=credentials(name), status=status)
        for token in tokens:
            ask("GET", "/screen", token, status=status)

    shutil.copytree("live", "backup")
    for name, data in [("max", "live"), ("kim", "backup")]:
        with running_server(data, name):
            check_access(200)
            admin = log_in(name)
            for kind, made in [("admins", zoe), ("nurses", ann), ("screen-keys", key)]:
                ask("DELETE", f"/{kind}/{made['id']}", admin, status=204)
            check_access(401)


# The largest requests, queue and number of streams


def check_longest_answers():
    with running_server("answers"):
        nurse, padding = log_in("admin"), " " * 32_000
        ask("POST", "/tickets", nurse, {"acuity": 1}, 201)
        for ending, status in [("missed", "waiting"), ("answered", "in_room")]:
            path = f"/tickets/1/{ending}"
            ask("POST", "/calls", nurse, {"room": "A"})
            ask("POST", path, nurse, {"room": "x" * 65_000}, 400)
            refused = ask("POST", path, nurse, {"room": f"{padding}B{padding}"}, 409)
            assert refused["error"] == "wrong_room"
            assert ask("POST", path, nurse, {"room": f"{padding}a{padding}"})["status"] == status


def fill_queue(nurse):
    """Checks in 1,000 patients from several tablets at once, and returns their order."""
    def check_in(patient):
        return ask("POST", "/tickets", nurse, {"acuity": patient % 5 + 1}, 201)

    with concurrent.futures.ThreadPoolExecutor(8) as tablets:
        tickets = list(tablets.map(check_in, range(1000)))

    assert sorted(ticket["number"] for ticket in tickets) == list(range(1, 1001))
    assert ask("POST", "/tickets", nurse, {"acuity": 5}, 409)["error"] == "queue_full"

    # Nobody has waited for an aging period yet.
    tickets.sort(key=lambda ticket: (-ticket["acuity"], ticket["number"]))
    return [ticket["number"] for ticket in tickets]


def check_whole_queue_is_brought_back():
    with running_server("slips"):
        nurse = log_in("admin")
        order = fill_queue(nurse)
        with concurrent.futures.ThreadPoolExecutor(8) as tablets:
            for action, waiting in [("gone", []), ("undo-gone", order)]:
                paths = [f"/tickets/{number}/{action}" for number in order]
                list(tablets.map(lambda path: ask("POST", path, nurse), paths))
                assert ask("GET", "/screen", nurse) == {"waiting": waiting, "called": []}

        ask("POST", "/tickets/1/gone", nurse)
        ask("POST", "/tickets", nurse, {"acuity": 1}, 201)
        assert ask("POST", "/tickets/1/undo-gone", nurse, status=409)["error"] == "queue_full"


def call_everyone(nurse, order):
    """Calls the whole queue from several tablets at once, each patient to a room of their own."""
    def call_next(bay):
        return ask("POST", "/calls", nurse, {"room": f"Bay {bay}"})

    with concurrent.futures.ThreadPoolExecutor(8) as tablets:
        tickets = list(tablets.map(call_next, range(len(order))))

    assert ask("GET", "/screen", nurse) == {"waiting": [], "called": order[::-1]}
    listed = ask("GET", "/rooms", nurse)["rooms"]
    called = [(entry["number"], entry["room"]) for entry in listed if entry["status"] == "called"]
    assert called == sorted((ticket["number"], ticket["room"]) for ticket in tickets)


def check_called_patients_count_and_a_full_queue_can_be_called():
    with running_server("full"):
        nurse = log_in("admin")
        order = fill_queue(nurse)
        assert ask("POST", "/calls", nurse, {"room": "A"})["number"] == order[0]
        assert ask("POST", "/tickets", nurse, {"acuity": 5}, 409)["error"] == "queue_full"
        ask("POST", f"/tickets/{order[0]}/missed", nurse)
        assert ask("GET", "/screen", nurse) == {"waiting": order, "called": []}

        ask("POST", "/calls", nurse, {"room": "A", "number": order[0]})
        ask("POST", f"/tickets/{order[0]}/answered", nurse)
        order.append(ask("POST", "/tickets", nurse, {"acuity": 1}, 201)["number"])
        call_everyone(nurse, order[1:])


def move_with_longest_body(nurse, number):
    """Moves the patient to A, and tries other names, in nearly the largest body allowed."""
    path, padding = f"/tickets/{number}/room", " " * 32_000
    for route in [path, "/calls"]:
        ask("POST", route, nurse, {"room": "x" * 65_000}, 400)
        ask("POST", route, nurse, {"room": f"{padding}A{padding}\n"}, 400)
    assert ask("POST", path, nurse, {"room": f"{padding}A{padding}"})["room"] == "A"
    refused = ask("POST", "/calls", nurse, {"room": f"{padding}a{padding}"}, 409)
    assert refused["error"] == "room_taken"


def next_order(stream, key):
    """Does what a screen does: waits to be told of a change, and then reads the order."""
    assert b"event: changed\n" in stream
    return ask("GET", "/screen", key)["waiting"]


def check_full_queue_outlasts_a_kill_and_reaches_every_stream():
    with running_server("streams"):
        nurse = log_in("admin")
        key = make_key("admin")["key"]
        order = fill_queue(nurse)
        move_with_longest_body(nurse, order.pop())

    # The first server was killed, so this one has only what reached the disk.
    with running_server("streams") as server:
        streams = [send("GET", "/screen/events", key) for _ in range(100)]
        assert all(next_order(stream, key) == order for stream in streams)
        assert [entry["number"] for entry in ask("GET", "/queue", nurse)["waiting"]] == order

        ask("POST", f"/tickets/{order[0]}/room", nurse, {"room": "Exam 1"})
        assert all(next_order(stream, key) == order[1:] for stream in streams)

        server.terminate()
        for stream in streams:
            stream.read()  # This raises an error unless the stream ends with its last chunk.
        assert server.wait(30) == 0


def main():
    checks = [value for name, value in globals().items() if name.startswith("check_")]
    for check in checks:
        print(check.__name__, flush=True)
        check()


if __name__ == "__main__":
    main()
