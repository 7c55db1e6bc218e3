#!/usr/bin/env python3
"""A large schedule succeeds while both copies take other calls, and so do those."""
import itertools
import time
from concurrent.futures import ThreadPoolExecutor

from harness import PORT, add_services, add_windows, at, expect, psql, server, service, timed, window

BATCH = list(range(1, 1001))


def start_again():
    psql("truncate service, maintenance_window, change_freeze restart identity")
    estate = {"lab": service()}
    for n in range(1250):
        servers = [f"a{n}", f"b{n}", f"c{n}"]
        estate |= {name: service(5) for name in servers}
        estate[f"s{n}"] = service(0, [{"members": servers, "at_least": 2}], True)
    add_services(estate)
    requests = ((",".join(f"b{n + more}" for more in range(30)), 0, 60) for n in range(1000))
    add_windows("requested", requests, latest_end=297 * 24 * 60)
    add_windows("approved", ((f"a{n}", start, start + 60) for n in range(1250) for start in range(0, 900, 120)))


def schedule(label, ids):
    reply = timed(label, 200, "POST", "/schedule", {"windows": ids})
    assert reply["placed"] == [{"id": each, "starts_at": at(905), "ends_at": at(965)} for each in ids]


def approve_on_lab(port):
    window_id = expect(201, "POST", "/windows", window(["lab"], 0, 60), port=port)["id"]
    expect(200, "POST", f"/windows/{window_id}/approve", port=port)


def one_approval_a_second():
    start_again()
    with ThreadPoolExecutor(30) as pool:
        calls = [pool.submit(schedule, "a schedule beside an approval a second", BATCH)]
        for port in itertools.cycle([PORT, PORT + 1]):
            if calls[0].done():
                break
            calls.append(pool.submit(approve_on_lab, port))
            time.sleep(1)
    for each in calls:
        each.result()


with server(PORT), server(PORT + 1):
    one_approval_a_second()
