#!/usr/bin/env python3
"""Every call still works when thousands of services each feel thousands of windows."""
from harness import add_services, add_windows, approve, at, expect, psql, server, service, timed, window

DAY = 24 * 60


def request(services, start, end):
    return expect(201, "POST", "/windows", window(services, start, end))["id"]


def nine_schedules():
    estate = {"lab": service(), "sa": service(5), "sb": service(5)}
    for n in range(1665):
        estate[f"a{n}"] = service(5, [{"members": ["sa"]}])
        estate[f"b{n}"] = service(5, [{"members": ["sb"]}])
        estate[f"s{n}"] = service(0, [{"members": [f"a{n}", f"b{n}"], "at_least": 1}], True)
    psql("truncate service, maintenance_window restart identity")
    add_services(estate)
    add_windows("requested", ((["sa", "sb"][n % 2], 720 * n, 720 * n + 60) for n in range(9000)))
    for first in range(1, 9001, 1000):
        batch = {"windows": list(range(first, first + 1000))}
        assert timed(f"a schedule from {first}", 200, "POST", "/schedule", batch)["unplaced"] == []

    harmless = request(["lab"], 0, 60)
    assert timed("an assessment", 200, "GET", f"/windows/{harmless}/assessment")["verdict"] == "safe"
    timed("an approval", 200, "POST", f"/windows/{harmless}/approve")
    assert timed("a schedule", 200, "POST", "/schedule", {"windows": [request(["lab"], 0, 60)]})["placed"]
    assert timed("one day's clashes", 200, "GET", f"/clashes?from={at(0)}&until={at(DAY)}")["at_risk"] == []
    timed("a new service", 201, "PUT", "/services/printer", service())
    timed("a rename", 200, "POST", "/services/lab/rename", {"name": "workshop"})

    refusal = approve("a refusal", 409, ["b0"], 0, 60)
    assert refusal["code"] == "clash"
    assert [(risk["service"], risk["outage_minutes"]) for risk in refusal["at_risk"]] == [("s0", 65)]
    assert refusal["next_safe_slot"] == {"starts_at": at(70), "ends_at": at(130)}


with server():
    nine_schedules()
