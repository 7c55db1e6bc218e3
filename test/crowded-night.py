#!/usr/bin/env python3
"""Reports arrive within the server's 30 s when hundreds of windows overlap."""
import random

from harness import DAY, add_services, add_windows, approve, at, expect, run, server, service, timed

APPS = 1000
HOSTS = [f"host-{number}" for number in range(3 * APPS)]


def add_hosts():
    add_services({host: service(5) for host in HOSTS})


def one_host_too_many():
    """Every app runs on one cluster, and all of its spares are taken."""
    add_hosts()
    add_services({"cluster": service(1, [{"members": HOSTS, "at_least": 2000}])})
    add_services({f"app-{n}": service(2, [{"members": ["cluster"]}], True) for n in range(APPS)})
    add_windows("approved", ((host, 0, 120) for host in HOSTS[:1000]))
    report = approve("one host too many", 409, [HOSTS[1000]], 0, 60)
    outage = {"starts_at": at(0), "ends_at": at(68), "responsible_windows": list(range(1, 1002))}
    assert [risk["outages"] for risk in report["at_risk"]] == [[outage]] * APPS
    assert report["next_safe_slot"]["starts_at"] == at(125)


def repeated_requests():
    """An engineer's script has sent the same request again and again."""
    add_hosts()
    add_services({f"app-{n}": service(2, [{"members": HOSTS[:2], "at_least": 1}], True) for n in range(APPS)})
    add_windows("requested", [(HOSTS[0], 0, 60)] * 2000 + [(HOSTS[1], 0, 60)])
    report = timed("2,000 copies of a request", 200, "GET", "/clashes")
    assert [risk["outage_minutes"] for risk in report["at_risk"]] == [67] * APPS
    assert [each["services"] for each in report["windows"]] == [[HOSTS[0]], [HOSTS[1]]]


def slow_restart():
    """A spare takes a week to restart, so a week's windows may have a part in each clash."""
    add_hosts()
    add_services({
        "fleet": service(0, [{"members": HOSTS}]),
        "spare": service(7 * DAY),
        "backup": service(0, [{"members": ["fleet", "spare"], "at_least": 1}], True),
    })
    add_windows("approved", ((host, 10 * n, 10 * n + 10) for n, host in enumerate(HOSTS[:2000])))
    report = approve("a slot for a spare that's slow to restart", 409, ["spare"], 0, 1)
    assert report["next_safe_slot"]["starts_at"] == at(10 * 2000 + 5)


def busy_elsewhere():
    """There are more requests than one report can hold, but not in the period that's asked about."""
    add_hosts()
    add_services({"app": service(0, [{"members": HOSTS[:2], "at_least": 1}], True)})
    add_windows("requested", [(HOSTS[0], 1000, 1060), (HOSTS[1], 1000, 1060)])
    for busy_from, period in (2000, f"until={at(2000)}"), (0, f"from={at(65)}&until={at(2000)}"):
        before = expect(200, "GET", f"/clashes?{period}")
        assert [risk["outage_minutes"] for risk in before["at_risk"]] == [65]
        add_windows("requested", [(",".join(HOSTS), busy_from, busy_from + 60)] * 1200)
        assert timed("a quiet period", 200, "GET", f"/clashes?{period}") == before


def drawn_night(seed):
    """Apps share clusters, by way of their own servers, and every host is patched in one night."""
    add_hosts()
    draw = random.Random(seed)
    size = draw.choice([300, 1000, 1000])
    clusters = {f"cluster-{n}": HOSTS[n * size:(n + 1) * size] for n in range(draw.randint(1, 3))}
    estate = {name: service(1, [{"members": hosts, "at_least": size // 3}]) for name, hosts in clusters.items()}
    for app in range(APPS):
        estate[f"vm-{app}"] = service(draw.randrange(10), [{"members": [draw.choice(list(clusters))]}])
        estate[f"app-{app}"] = service(draw.randrange(30), [{"members": [f"vm-{app}"]}], True)
    add_services(estate)

    for hosts in clusters.values():
        width, copies = draw.choice([1, 1, 1, 5, 50]), draw.randint(1, 4)
        batches = [",".join(hosts[first:first + width]) for first in range(0, size, width)] * copies
        draw.shuffle(batches)
        add_windows("requested", ((batch, draw.randrange(60), draw.choice([120, 180])) for batch in batches))

    report = timed(f"the night of seed {seed}", 200, "GET", "/clashes")
    assert len(report["at_risk"]) == APPS


with server():
    for case in one_host_too_many, repeated_requests, slow_restart, busy_elsewhere:
        run(case)

    for seed in range(8):
        run(drawn_night, seed)
