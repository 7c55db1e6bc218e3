#!/usr/bin/env python3
"""Hundreds of requests are scheduled within seconds, however much they get in each other's way."""
import json
import random
import time

from harness import add_services, add_windows, at, copy_into, expect, psql, server, service, timed

YEAR = 366 * 24 * 60
DAYS = ["mon", "tue", "wed", "thu", "fri", "sat", "sun"]
HOSTS = [f"host-{number}" for number in range(699)]
NIGHTS = [{"day": day, "from": "22:00", "until": "02:00"} for day in DAYS]


def set_hours(weekly):
    psql("update service set hours = '%s'" % json.dumps({"zone": "Europe/London", "weekly": weekly}))


def add_requests(requests):
    """They have to be the first windows. Returns their ids."""
    copy_into("maintenance_window (title, services, starts_at, ends_at, latest_end, requested_by)", (
        ("Patching", "{%s}" % name, at(start), at(end), at(2 * YEAR), 1) for name, start, end in requests))
    return list(range(1, len(requests) + 1))


def schedule(label, ids, seconds=5):
    began = time.monotonic()
    reply = timed(label, 200, "POST", "/schedule", {"windows": ids})
    assert time.monotonic() - began < seconds, label
    assert expect(200, "GET", "/windows/1/assessment")["verdict"] != "blocked"
    return [each["starts_at"] for each in reply["placed"]]


def add_cluster(spares):
    add_services({host: service(10) for host in HOSTS})
    add_services({"cluster": service(0, [{"members": HOSTS, "at_least": len(HOSTS) - spares}], True)})


def add_apps(count):
    """Each needs two of its three hosts, and the first of those needs the switch."""
    estate = {"switch": service(10)}
    for app in range(count):
        hosts = [f"host-{3 * app + n}" for n in range(3)]
        for host in hosts:
            estate[host] = service(app % 30, [{"members": ["switch"]}] if host == hosts[0] else [])
        estate[f"pool-{app}"] = service(1, [{"members": hosts, "at_least": 2}])
        estate[f"app-{app}"] = service(2, [{"members": [f"pool-{app}"]}], True)
    add_services(estate)


def ordinary_month():
    draw = random.Random(1)
    add_apps(140)
    set_hours(NIGHTS)
    for n in range(20):
        freeze = {"title": "Sale", "services": [f"app-{n}"], "starts_at": at(2000 * n), "ends_at": at(2000 * n + 5000)}
        expect(201, "POST", "/freezes", freeze)
    starts = [draw.randrange(30 * 24 * 60) for _ in range(600)]
    ids = add_requests([(draw.choice(HOSTS[:420]), start, start + draw.randint(30, 180)) for start in starts])
    assert len(schedule("an ordinary month", ids)) == 600


def one_spare():
    add_cluster(spares=1)
    ids = add_requests([(host, 0, 60) for host in HOSTS[:600]])
    assert schedule("600 that have to take turns", ids) == [at(70 * n) for n in range(600)]


def one_spare_at_night():
    add_cluster(spares=1)
    set_hours(NIGHTS)
    ids = add_requests([(host, 0, 60) for host in HOSTS[:600]])
    assert len(schedule("600 that take turns for 200 nights", ids)) == 600


def many_spares():
    add_cluster(spares=200)
    ids = add_requests([(host, 0, 60) for host in HOSTS[:600]])
    assert schedule("600 in three waves", ids) == [at(70 * (n // 200)) for n in range(600)]


def narrow_gaps():
    """The gaps between the first 300 are long enough for the switch, but not for its hosts' restarts."""
    add_apps(140)
    hosts = [f"host-{3 * app + 1}" for app in range(140) if 10 <= app % 30 < 20]
    requests = [(hosts[n % len(hosts)], 110 * n, 110 * n + 20) for n in range(300)] + [("switch", 0, 61)] * 300
    starts = schedule("300 that fit none of 300 gaps", add_requests(requests))
    assert len(starts) == 600 and min(starts[300:]) > max(starts[:300])


def no_period_is_long_enough():
    add_cluster(spares=1)
    set_hours([{"day": DAYS[n % 7], "from": f"{n // 7:02}:00", "until": f"{n // 7:02}:29"} for n in range(50)])
    assert schedule("1,000 that fit none of 50 periods", add_requests([(",".join(HOSTS[:50]), 0, 60)] * 1000)) == []


def large_estate():
    add_apps(1000)
    ids = add_requests([(f"host-{3 * n + 1}", 50 * n, 50 * n + 60) for n in range(900)] + [("switch", 0, 60)] * 100)
    add_windows("approved", ((f"host-{3 * (n % 1000) + 2}", 50 * n, 50 * n + 60) for n in range(10_000)))
    set_hours([{"day": DAYS[n % 7], "from": f"{n // 7:02}:00", "until": f"{n // 7:02}:00"} for n in range(50)])
    assert len(schedule("1,000 among 5,000 services and 10,000 windows", ids, seconds=30)) == 1000

    timed("an assessment there", 200, "GET", "/windows/1/assessment")
    timed("a change to a service there", 200, "PUT", "/services/switch", service(10))
    freeze = {"title": "Sale", "services": [f"app-{n}" for n in range(1000)], "starts_at": at(0), "ends_at": at(YEAR)}
    refusal = timed("a freeze on all of those windows", 409, "POST", "/freezes", freeze)
    assert [each["id"] for each in refusal["windows"]] == list(range(1, 11_001))


with server():
    for case in (ordinary_month, one_spare, one_spare_at_night, many_spares, narrow_gaps,
                 no_period_is_long_enough, large_estate):
        psql("truncate service, maintenance_window, change_freeze restart identity")
        case()
