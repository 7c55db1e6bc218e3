#!/usr/bin/env python3
"""A large schedule succeeds while both copies take other calls, and so do those."""
import itertools
import random
import time
from concurrent.futures import ThreadPoolExecutor

from harness import DAY, PORT, add_services, add_windows, at, expect, request, run, server, service, timed, window

BATCH = list(range(1, 1001))
KINDS = ["approve", "reject", "cancel", "schedule", "freeze", "service"]


def add_estate():
    estate = {"lab": service()}
    for n in range(1250):
        servers = [f"a{n}", f"b{n}", f"c{n}"]
        estate |= {name: service(5) for name in servers}
        estate[f"s{n}"] = service(0, [{"members": servers, "at_least": 2}], True)
    add_services(estate)
    requests = ((",".join(f"b{n + more}" for more in range(30)), 0, 60) for n in range(1000))
    add_windows("requested", requests, latest_end=297 * DAY)
    add_windows("approved", ((f"a{n}", start, start + 60) for n in range(1250) for start in range(0, 900, 120)))


def schedule(label, ids):
    reply = timed(label, 200, "POST", "/schedule", {"windows": ids})
    assert reply["placed"] == [{"id": each, "starts_at": at(905), "ends_at": at(965)} for each in ids]


def approve_on_lab(port):
    window_id = request(["lab"], 0, 60, port=port)
    expect(200, "POST", f"/windows/{window_id}/approve", port=port)


def one_approval_a_second():
    add_estate()
    with ThreadPoolExecutor(30) as pool:
        calls = [pool.submit(schedule, "a schedule beside an approval a second", BATCH)]
        for port in itertools.cycle([PORT, PORT + 1]):
            if calls[0].done():
                break
            calls.append(pool.submit(approve_on_lab, port))
            time.sleep(1)
    for each in calls:
        each.result()


def other_work(kind, name, draw):
    """None of it can change a schedule's plan."""
    def either_port():
        return PORT + draw.randrange(2)

    def send(status, method, path, body=None):
        return expect(status, method, path, body, port=either_port())

    if kind == "freeze":
        freeze = send(201, "POST", "/freezes", window(["lab"], 100, 200))
        send(204, "DELETE", f"/freezes/{freeze['id']}")
    elif kind == "service":
        send(201, "PUT", f"/services/{name}", service())
        send(200, "POST", f"/services/{name}/rename", {"name": f"{name}-b"})
        send(204, "DELETE", f"/services/{name}-b")
    else:
        window_id = request(["lab"], 0, 60, port=either_port())
        if kind == "schedule":
            assert send(200, "POST", "/schedule", {"windows": [window_id]})["placed"]
        else:
            send(200, "POST", f"/windows/{window_id}/{kind}")


def drawn_rivals(seed):
    """Others write in every way, while two schedules are sent in a row."""
    add_estate()
    rivals, longest_rest = [(1, 0), (4, 0.5), (8, 0)][seed % 3]
    with ThreadPoolExecutor(1 + rivals) as pool:
        label = f"a schedule beside the calls of seed {seed}"
        schedules = pool.submit(lambda: [schedule(label, ids) for ids in (BATCH[:800], BATCH[800:])])

        def rival(number):
            draw = random.Random(f"{seed}-{number}")
            while not schedules.done():
                other_work(draw.choice(KINDS), f"printer-{number}", draw)
                time.sleep(draw.uniform(0, longest_rest))

        list(pool.map(rival, range(rivals)))
        schedules.result()


with server(PORT), server(PORT + 1):
    for seed in range(3):
        run(drawn_rivals, seed)

    run(one_approval_a_second)
