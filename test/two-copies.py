#!/usr/bin/env python3
"""Two copies of the server race to approve more windows than a cluster can spare, to
schedule work while it's frozen or its hours change, and to use a name while it's being changed."""
import os
import subprocess
from concurrent.futures import ThreadPoolExecutor

from harness import PORT, at, call, expect, server, service, window

with server(PORT), server(PORT + 1):
    nodes = [f"node-{number}" for number in range(12)]
    for node in nodes:
        expect(201, "PUT", f"/services/{node}", service(5))
    needs = [{"members": nodes, "at_least": 9}]
    expect(201, "PUT", "/services/cluster", service(0, needs, protected=True))

    def approve(window_id):
        return call("POST", f"/windows/{window_id}/approve", port=PORT + window_id % 2)[0]

    for start in range(0, 1000, 100):
        ids = [expect(201, "POST", "/windows", window([node], start, start + 60))["id"] for node in nodes]
        with ThreadPoolExecutor(len(ids)) as pool:
            statuses = sorted(pool.map(approve, ids))
        assert statuses == [200] * 3 + [409] * 9, statuses

    assert len(expect(200, "GET", "/windows?status=approved")["items"]) == 30

    def race(*calls):
        with ThreadPoolExecutor(len(calls)) as pool:
            return list(pool.map(lambda turn: call(*calls[turn], port=PORT + turn % 2), range(len(calls))))

    # Four overlapping batches place every window once, and agree on where.
    for start in range(2000, 7000, 1000):
        requests = [{**window([node], start, start + 60), "latest_end": at(start + 900)} for node in nodes]
        ids = [expect(201, "POST", "/windows", each)["id"] for each in requests]
        for status, reply in race(*(("POST", "/schedule", {"windows": ids[n:n + 6]}) for n in (0, 2, 4, 6))):
            assert status == 200 and reply["unplaced"] == [], reply
            for placed in reply["placed"]:
                assessment = expect(200, "GET", f"/windows/{placed['id']}/assessment")
                assert assessment["verdict"] == "safe"
                assert assessment["next_safe_slot"]["starts_at"] == placed["starts_at"]

    one_minute = {"zone": "UTC", "weekly": [{"day": "mon", "from": "00:00", "until": "00:01"}]}
    for number, start in enumerate(range(8000, 12_000, 100)):
        name = f"printer-{number}"
        expect(201, "PUT", f"/services/{name}", service())
        request = window([name], start, start + 60)
        batch = {"windows": [expect(201, "POST", "/windows", request)["id"]]}
        rivals = ("POST", "/freezes", request), ("PUT", f"/services/{name}", {**service(), "hours": one_minute})
        (_, reply), (status, _) = race(("POST", "/schedule", batch), rivals[number % 2])
        assert status == (409 if reply["placed"] else [201, 200][number % 2]), (reply, status)

    # Whatever gets in before a rename is renamed too, and the rest is refused.
    for number, start in enumerate(range(13_000, 16_000, 100)):
        old, new = f"old-{number}", f"new-{number}"
        expect(201, "PUT", f"/services/{old}", service())
        window_id = expect(201, "POST", "/windows", window([old], start, start + 10))["id"]
        requested, renamed, frozen, needed, approved = (status for status, _ in race(
            ("POST", "/windows", window([old], start, start + 10)),
            ("POST", f"/services/{old}/rename", {"name": new}),
            ("POST", "/freezes", window([old], start + 20, start + 30)),
            ("PUT", f"/services/user-{number}", service(0, [{"members": [old]}])),
            ("POST", f"/windows/{window_id}/approve")))
        assert renamed == approved == 200 and {requested, frozen, needed} <= {201, 422}
        assert expect(200, "GET", f"/windows?service={old}")["items"] == []
        statuses = [each["status"] for each in expect(200, "GET", f"/windows?service={new}")["items"]]
        assert statuses == ["approved"] + ["requested"] * (requested == 201)
        names = [freeze["services"] for freeze in expect(200, "GET", "/freezes")["items"]]
        assert [old] not in names and ([new] in names) == (frozen == 201)
        user = expect(200 if needed == 201 else 404, "GET", f"/services/user-{number}")
        assert needed == 422 or user["needs"] == [{"members": [new]}]

    # Only one service gets a name, and a service only gets one.
    for number in range(0, 30, 3):
        rivals = (("POST", f"/services/new-{number + n}/rename", {"name": f"prize-{number}"}) for n in (0, 1))
        assert sorted(status for status, _ in race(*rivals)) == [200, 409]
        rivals = (("POST", f"/services/new-{number + 2}/rename", {"name": f"{side}-{number}"}) for side in "ab")
        assert sorted(status for status, _ in race(*rivals)) == [200, 404]

    # An older build takes no turn, so it mustn't save anything on what it read before this one's.
    for table in "service", "maintenance_window", "change_freeze":
        for is_overtaken in False, True:
            command = ["psql", "-qAt", "-v", "VERBOSITY=sqlstate", os.environ["DATABASE_URL"]]
            pipes = {name: subprocess.PIPE for name in ("stdin", "stdout", "stderr")}
            with subprocess.Popen(command, text=True, **pipes) as older:
                print("begin isolation level serializable; select 1;", file=older.stdin, flush=True)
                assert older.stdout.readline() == "1\n"
                if is_overtaken:
                    expect(200, "PUT", "/services/node-0", service(5))
                _, errors = older.communicate(f"delete from {table}; rollback;", timeout=60)
            assert errors.split()[-1:] == ["40001"] * is_overtaken, errors
