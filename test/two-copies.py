#!/usr/bin/env python3
"""The rules hold when calls race on two copies of the server, or with an older build's transaction."""
import os
import subprocess
from concurrent.futures import ThreadPoolExecutor

from harness import PORT, call, expect, request, run, server, service, window

NODES = [f"node-{number}" for number in range(12)]


def race(*calls):
    """Sends them all at once, to each copy in turn. Returns each one's status and body."""
    with ThreadPoolExecutor(len(calls)) as pool:
        return list(pool.map(lambda turn: call(*calls[turn], port=PORT + turn % 2), range(len(calls))))


def add_cluster():
    """It can spare three of its nodes."""
    for node in NODES:
        expect(201, "PUT", f"/services/{node}", service(5))
    expect(201, "PUT", "/services/cluster", service(0, [{"members": NODES, "at_least": 9}], protected=True))


def too_many_approvals():
    """Just as many get through as the cluster can spare."""
    add_cluster()
    for start in range(0, 1000, 100):
        ids = [request([node], start, start + 60) for node in NODES]
        statuses = sorted(status for status, _ in race(*(("POST", f"/windows/{each}/approve") for each in ids)))
        assert statuses == [200] * 3 + [409] * 9, statuses

    assert len(expect(200, "GET", "/windows?status=approved")["items"]) == 30


def overlapping_schedules():
    """Four overlapping batches place every window once, and agree on where."""
    add_cluster()
    for start in range(2000, 7000, 1000):
        ids = [request([node], start, start + 60, latest_end=start + 900) for node in NODES]
        for status, reply in race(*(("POST", "/schedule", {"windows": ids[n:n + 6]}) for n in (0, 2, 4, 6))):
            assert status == 200 and reply["unplaced"] == [], reply
            for placed in reply["placed"]:
                assessment = expect(200, "GET", f"/windows/{placed['id']}/assessment")
                assert assessment["verdict"] == "safe"
                assert assessment["next_safe_slot"]["starts_at"] == placed["starts_at"]


def a_schedule_against_a_freeze_or_hours():
    """Exactly one of the two takes effect."""
    one_minute = {"zone": "UTC", "weekly": [{"day": "mon", "from": "00:00", "until": "00:01"}]}
    for number, start in enumerate(range(8000, 12_000, 100)):
        name = f"printer-{number}"
        expect(201, "PUT", f"/services/{name}", service())
        batch = {"windows": [request([name], start, start + 60)]}
        freeze = window([name], start, start + 60)
        rivals = ("POST", "/freezes", freeze), ("PUT", f"/services/{name}", {**service(), "hours": one_minute})
        (_, reply), (status, _) = race(("POST", "/schedule", batch), rivals[number % 2])
        assert status == (409 if reply["placed"] else [201, 200][number % 2]), (reply, status)


def a_rename_against_uses_of_the_name():
    """Whatever gets in before a rename is renamed too, and the rest is refused."""
    for number, start in enumerate(range(13_000, 16_000, 100)):
        old, new = f"old-{number}", f"new-{number}"
        expect(201, "PUT", f"/services/{old}", service())
        window_id = request([old], start, start + 10)
        requested, renamed, frozen, needed, approved = (status for status, _ in race(
            ("POST", "/windows", window([old], start, start + 10)),
            ("POST", f"/services/{old}/rename", {"name": new}),
            ("POST", "/freezes", window([old], start + 20, start + 30)),
            ("PUT", f"/services/user-{number}", service(0, [{"members": [old]}])),
            ("POST", f"/windows/{window_id}/approve")))
        assert renamed == approved == 200 and {requested, frozen, needed} <= {201, 422}
        assert expect(200, "GET", f"/windows?service={old}")["items"] == []
        statuses = [each["status"] for each in expect(200, "GET", f"/windows?service={new}")["items"]]
        assert statuses == ["approved"] + ["requested"] * (requested == 201)
        names = [freeze["services"] for freeze in expect(200, "GET", "/freezes")["items"]]
        assert [old] not in names and ([new] in names) == (frozen == 201)
        user = expect(200 if needed == 201 else 404, "GET", f"/services/user-{number}")
        assert needed == 422 or user["needs"] == [{"members": [new]}]


def rival_renames():
    """Only one service gets a name, and a service only gets one."""
    for number in range(30):
        expect(201, "PUT", f"/services/rival-{number}", service())
        window_id = request([f"rival-{number}"], 0, 10)
        expect(200, "POST", f"/windows/{window_id}/approve")

    for number in range(0, 30, 3):
        rivals = (("POST", f"/services/rival-{number + n}/rename", {"name": f"prize-{number}"}) for n in (0, 1))
        assert sorted(status for status, _ in race(*rivals)) == [200, 409]
        rivals = (("POST", f"/services/rival-{number + 2}/rename", {"name": f"{side}-{number}"}) for side in "ab")
        assert sorted(status for status, _ in race(*rivals)) == [200, 404]


def an_older_build():
    """An older build takes no turn, so it mustn't save anything on what it read before this one's."""
    add_cluster()
    for table in "service", "maintenance_window", "change_freeze":
        for is_overtaken in False, True:
            command = ["psql", "-qAt", "-v", "VERBOSITY=sqlstate", os.environ["DATABASE_URL"]]
            pipes = {name: subprocess.PIPE for name in ("stdin", "stdout", "stderr")}
            with subprocess.Popen(command, text=True, **pipes) as older:
                print("begin isolation level serializable; select 1;", file=older.stdin, flush=True)
                assert older.stdout.readline() == "1\n"
                if is_overtaken:
                    expect(200, "PUT", "/services/node-0", service(5))
                _, errors = older.communicate(f"delete from {table}; rollback;", timeout=60)
            assert errors.split()[-1:] == ["40001"] * is_overtaken, errors


with server(PORT), server(PORT + 1):
    for case in (too_many_approvals, overlapping_schedules, a_schedule_against_a_freeze_or_hours,
                 a_rename_against_uses_of_the_name, rival_renames, an_older_build):
        run(case)
