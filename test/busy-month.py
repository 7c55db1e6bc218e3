#!/usr/bin/env python3
"""Hundreds of requests are scheduled within seconds, however much they get in each other's way."""
import json
import random

from harness import DAY, add_services, add_windows, at, expect, psql, run, server, service, timed, within

YEAR = 366 * DAY
LATEST_END = 2 * YEAR
DAYS = ["mon", "tue", "wed", "thu", "fri", "sat", "sun"]
HOSTS = [f"host-{number}" for number in range(699)]
ALL_AT_ONCE = [(host, 0, 60) for host in HOSTS[:600]]
NIGHTS = [{"day": day, "from": "22:00", "until": "02:00"} for day in DAYS]


def set_hours(weekly):
    psql("update service set hours = '%s'" % json.dumps({"zone": "Europe/London", "weekly": weekly}))


def schedule(label, count, seconds=5):
    """Schedules the first `count` windows, and returns the starts of those that are placed."""
    with within(seconds):
        reply = timed(label, 200, "POST", "/schedule", {"windows": list(range(1, count + 1))})
    assert expect(200, "GET", "/windows/1/assessment")["verdict"] != "blocked"
    return [each["starts_at"] for each in reply["placed"]]


def add_cluster(spares):
    add_services({host: service(10) for host in HOSTS})
    add_services({"cluster": service(0, [{"members": HOSTS, "at_least": len(HOSTS) - spares}], True)})


def add_apps(count):
    """Each needs two of its three hosts, and the first of those needs the switch."""
    estate = {"switch": service(10)}
    for app in range(count):
        hosts = [f"host-{3 * app + n}" for n in range(3)]
        for host in hosts:
            estate[host] = service(app % 30, [{"members": ["switch"]}] if host == hosts[0] else [])
        estate[f"pool-{app}"] = service(1, [{"members": hosts, "at_least": 2}])
        estate[f"app-{app}"] = service(2, [{"members": [f"pool-{app}"]}], True)
    add_services(estate)


def ordinary_month():
    draw = random.Random(1)
    add_apps(140)
    set_hours(NIGHTS)
    for n in range(20):
        freeze = {"title": "Sale", "services": [f"app-{n}"], "starts_at": at(2000 * n), "ends_at": at(2000 * n + 5000)}
        expect(201, "POST", "/freezes", freeze)
    starts = [draw.randrange(30 * DAY) for _ in range(600)]
    requests = [(draw.choice(HOSTS[:420]), start, start + draw.randint(30, 180)) for start in starts]
    add_windows("requested", requests, LATEST_END)
    assert len(schedule("an ordinary month", 600)) == 600


def one_spare():
    add_cluster(spares=1)
    add_windows("requested", ALL_AT_ONCE, LATEST_END)
    assert schedule("600 that have to take turns", 600) == [at(70 * n) for n in range(600)]


def one_spare_at_night():
    add_cluster(spares=1)
    set_hours(NIGHTS)
    add_windows("requested", ALL_AT_ONCE, LATEST_END)
    assert len(schedule("600 that take turns for 200 nights", 600)) == 600


def many_spares():
    add_cluster(spares=200)
    add_windows("requested", ALL_AT_ONCE, LATEST_END)
    assert schedule("600 in three waves", 600) == [at(70 * (n // 200)) for n in range(600)]


def narrow_gaps():
    """The gaps between the first 300 are long enough for the switch, but not for its hosts' restarts."""
    add_apps(140)
    hosts = [f"host-{3 * app + 1}" for app in range(140) if 10 <= app % 30 < 20]
    requests = [(hosts[n % len(hosts)], 110 * n, 110 * n + 20) for n in range(300)] + [("switch", 0, 61)] * 300
    add_windows("requested", requests, LATEST_END)
    starts = schedule("300 that fit none of 300 gaps", 600)
    assert len(starts) == 600 and min(starts[300:]) > max(starts[:300])


def no_period_is_long_enough():
    add_cluster(spares=1)
    set_hours([{"day": DAYS[n % 7], "from": f"{n // 7:02}:00", "until": f"{n // 7:02}:29"} for n in range(50)])
    add_windows("requested", [(",".join(HOSTS[:50]), 0, 60)] * 1000, LATEST_END)
    assert schedule("1,000 that fit none of 50 periods", 1000) == []


def large_estate():
    add_apps(1000)
    requests = [(f"host-{3 * n + 1}", 50 * n, 50 * n + 60) for n in range(900)] + [("switch", 0, 60)] * 100
    add_windows("requested", requests, LATEST_END)
    add_windows("approved", ((f"host-{3 * (n % 1000) + 2}", 50 * n, 50 * n + 60) for n in range(10_000)))
    set_hours([{"day": DAYS[n % 7], "from": f"{n // 7:02}:00", "until": f"{n // 7:02}:00"} for n in range(50)])
    assert len(schedule("1,000 among 5,000 services and 10,000 windows", 1000, seconds=30)) == 1000

    timed("an assessment there", 200, "GET", "/windows/1/assessment")
    timed("a change to a service there", 200, "PUT", "/services/switch", service(10))
    freeze = {"title": "Sale", "services": [f"app-{n}" for n in range(1000)], "starts_at": at(0), "ends_at": at(YEAR)}
    refusal = timed("a freeze on all of those windows", 409, "POST", "/freezes", freeze)
    assert [each["id"] for each in refusal["windows"]] == list(range(1, 11_001))


with server():
    for case in (ordinary_month, one_spare, one_spare_at_night, many_spares, narrow_gaps,
                 no_period_is_long_enough, large_estate):
        run(case)
