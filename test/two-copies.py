#!/usr/bin/env python3
"""Two copies of the server race to approve more windows than a cluster can spare."""
from concurrent.futures import ThreadPoolExecutor

from harness import PORT, call, expect, server, service, window

with server(PORT), server(PORT + 1):
    nodes = [f"node-{number}" for number in range(12)]
    for node in nodes:
        expect(201, "PUT", f"/services/{node}", service(5))
    needs = [{"members": nodes, "at_least": 9}]
    expect(201, "PUT", "/services/cluster", service(0, needs, protected=True))

    def approve(window_id):
        return call("POST", f"/windows/{window_id}/approve", port=PORT + window_id % 2)[0]

    for start in range(0, 1000, 100):
        ids = [expect(201, "POST", "/windows", window([node], start, start + 60))["id"] for node in nodes]
        with ThreadPoolExecutor(len(ids)) as pool:
            statuses = sorted(pool.map(approve, ids))
        assert statuses == [200] * 3 + [409] * 9, statuses

    assert len(expect(200, "GET", "/windows?status=approved")["items"]) == 30
