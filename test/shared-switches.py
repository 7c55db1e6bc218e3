#!/usr/bin/env python3
"""Every call still works when thousands of services each feel thousands of windows."""
import random

from harness import DAY, NOW, add_services, add_windows, approve, at, expect, request, run, server, service, timed


def nine_schedules():
    estate = {"lab": service(), "sa": service(5), "sb": service(5)}
    for n in range(1665):
        estate[f"a{n}"] = service(5, [{"members": ["sa"]}])
        estate[f"b{n}"] = service(5, [{"members": ["sb"]}])
        estate[f"s{n}"] = service(0, [{"members": [f"a{n}", f"b{n}"], "at_least": 1}], True)
    add_services(estate)
    add_windows("requested", ((["sa", "sb"][n % 2], 720 * n, 720 * n + 60) for n in range(9000)))
    for first in range(1, 9001, 1000):
        batch = {"windows": list(range(first, first + 1000))}
        assert timed(f"a schedule from {first}", 200, "POST", "/schedule", batch)["unplaced"] == []

    harmless = request(["lab"], 0, 60)
    assert timed("an assessment", 200, "GET", f"/windows/{harmless}/assessment")["verdict"] == "safe"
    timed("an approval", 200, "POST", f"/windows/{harmless}/approve")
    assert timed("a schedule", 200, "POST", "/schedule", {"windows": [request(["lab"], 0, 60)]})["placed"]
    assert timed("one day's clashes", 200, "GET", f"/clashes?from={at(0)}&until={at(DAY)}")["at_risk"] == []
    timed("a new service", 201, "PUT", "/services/printer", service())
    timed("a rename", 200, "POST", "/services/lab/rename", {"name": "workshop"})

    refusal = approve("a refusal", 409, ["b0"], 0, 60)
    assert refusal["code"] == "clash"
    assert [(risk["service"], risk["outage_minutes"]) for risk in refusal["at_risk"]] == [("s0", 65)]
    assert refusal["next_safe_slot"] == {"starts_at": at(70), "ends_at": at(130)}


def drawn_estate(seed):
    """Sends each call that works out downtime, in a form that reaches the end of the calendar."""
    draw = random.Random(seed)
    switches = [f"switch{n}" for n in range(2 + seed % 2)]
    apps, gap = 5000 // (len(switches) + 1), draw.randint(200, 720)
    estate = {"lab": service(draw.choice([0, 7 * DAY])), **{switch: service(5) for switch in switches}}
    for app in range(apps):
        servers = {f"{switch}-{app}": service(draw.randrange(30), [{"members": [switch]}]) for switch in switches}
        group = {"members": list(servers), "at_least": len(servers) - 1}
        estate |= {**servers, f"app{app}": service(draw.randrange(10), [group], True)}
    estate["monitor"] = service(0, [{"members": ["lab"] + [f"app{app}" for app in range(apps)]}])
    add_services(estate)

    starts = [gap * n + draw.randrange(30) for n in range(4500 * len(switches))]
    work = [(switches[n % len(switches)], start, start + draw.randint(30, 90)) for n, start in enumerate(starts)]
    end = work[-1][2]
    add_windows("approved", draw.sample(work, len(work)))
    add_windows("approved", [("lab", NOW, end)])

    owner_id = expect(201, "POST", "/accounts", {"name": "olga", "role": "owner"})["id"]
    owner = expect(201, "POST", f"/accounts/{owner_id}/token")["token"]
    expect(204, "PUT", "/services/monitor/owner", {"owner_id": owner_id})
    assert timed("an owner's deletion", 409, "DELETE", "/services/monitor", None, owner)["code"] == "still_down"
    timed("an owner's change", 200, "PUT", "/services/monitor", estate["monitor"], owner)

    assert timed("scheduling years of work", 200, "POST", "/schedule", {"windows": [request(["lab"], 0, end)]})["placed"]
    assert timed("every clash", 200, "GET", "/clashes")["at_risk"] == []
    refusal = approve("a slot that's behind every window", 409, [switches[0]], 0, 2 * gap)
    assert len(refusal["at_risk"]) == apps and refusal["next_safe_slot"]["starts_at"] == at(end + 5 + 29)

    add_windows("approved", [("switch0-0", end - 1, end)])
    refusal = approve("a clash in the last window", 409, ["lab"], 0, 60)
    assert refusal["code"] == "blocked" and [risk["service"] for risk in refusal["at_risk"]] == ["app0"]


with server():
    for seed in range(3):
        run(drawn_estate, seed)

    run(nine_schedules)
