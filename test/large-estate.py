#!/usr/bin/env python3
"""Each route answers in time, from 5,000 services and 10,000 windows up to 10,000 and 40,000.

A case builds its estate from the parts at the top. Those that it doesn't look at are there for size.
"""
from harness import (
    DAY, NOW, add_owner, add_services, add_windows, approve, at, expect, psql, request, run, server, service, timed)

APPS = 1000
HOSTS = [f"host-{number}" for number in range(3 * APPS)]
DESKS = sorted(f"desk-{number}" for number in range(3000))
WEEK = 7 * DAY
FLEET = service(0, [{"members": HOSTS}] * 6)  # It's about as large as a body may be.
ON_MAINS = service(5, [{"members": ["mains"]}])


def add_apps():
    """Each app needs two of its three hosts, and each host needs either core switch."""
    estate = {"core-a": service(10), "core-b": service(10)}
    for host in HOSTS:
        estate[host] = service(5, [{"members": ["core-a", "core-b"], "at_least": 1}])
    for app in range(APPS):
        estate[f"pool-{app}"] = service(1, [{"members": HOSTS[3 * app:3 * app + 3], "at_least": 2}])
        estate[f"app-{app}"] = service(2, [{"members": [f"pool-{app}"]}], protected=True)
    add_services(estate)
    add_windows("approved", ((HOSTS[3 * (n % APPS)], 50 * n, 50 * n + 60) for n in range(10_000)))


def add_busy_apps():
    """One core switch is down for a month, and 10,000 requests each clash with an approved window."""
    add_apps()
    add_services({"fleet": FLEET, "spare": service()})
    add_windows("approved", [("core-a", 0, 30 * DAY)])
    add_windows("requested", ((HOSTS[3 * (n % APPS) + 1], 50 * n, 50 * n + 60) for n in range(10_000)))


def add_chain():
    """There are 2,000 layers, each of which takes as long as it may to restart."""
    chain = {f"layer-{n}": service(WEEK, [{"members": [f"layer-{n - 1}"]}], n == 1999) for n in range(1, 2000)}
    add_services({"layer-0": service(WEEK), **chain})


def add_feed():
    """Every app feels each of the 1,000 windows on a feed that one of its hosts needs."""
    add_services({"feed": service(5)})
    psql("""update service set needs = needs || '[{"members": ["feed"]}]'
            where name = any('{%s}')""" % ",".join(HOSTS[::3]))
    add_windows("approved", (("feed", 500 * n, 500 * n + 60) for n in range(1000)))


def add_desks():
    """3,000 are down now, and so they'll be in 10,000 more windows."""
    add_services({"mains": service(), "floor": ON_MAINS})
    add_services({desk: service(5, [{"members": ["floor"]}]) for desk in DESKS})
    add_windows("approved", (("mains", NOW + 100 * n, NOW + 100 * n + 60) for n in range(10_001)))


def fill_gaps_on_mains():
    """No desk is then back until the last of 20,000 windows is over."""
    add_windows("approved", (("mains", NOW + 100 * n + 60, NOW + 100 * n + 100) for n in range(10_000)))


def add_whole_estate():
    add_busy_apps()
    add_chain()
    add_feed()
    add_desks()


def approvals():
    add_apps()
    approve("a safe approval", 200, ["core-a"], 0, 30 * DAY)
    report = approve("a refusal with every app at risk", 409, ["core-b"], 10, 11)
    assert [risk["outage_minutes"] for risk in report["at_risk"]] == [19] * APPS
    assert report["next_safe_slot"]["starts_at"] == at(30 * DAY + 10)

    report = approve("a refusal of work on every host", 409, HOSTS, 0, 60)
    assert len(report["at_risk"]) == APPS and report["next_safe_slot"] is None


def a_service_that_needs_every_host():
    add_apps()
    add_windows("approved", [("core-a", 0, 30 * DAY)])
    protected = service(0, [{"members": HOSTS}], protected=True)
    report = timed("a change that makes every window clash", 409, "PUT", "/services/fleet", protected)
    assert len(report["windows"]) == 10_000

    # The spare can only be worked on once every other window is over.
    timed("the largest service", 201, "PUT", "/services/fleet", FLEET)
    timed("a small service", 201, "PUT", "/services/spare", service())
    backup = service(0, [{"members": ["fleet", "spare"], "at_least": 1}], protected=True)
    expect(201, "PUT", "/services/backup", backup)
    report = approve("a slot that's behind 2,000 windows", 409, ["spare"], 400_000, 400_001)
    assert report["next_safe_slot"]["starts_at"] == at(50 * 9_999 + 65)
    timed("a deletion", 204, "DELETE", "/services/backup")


def clashing_requests():
    add_busy_apps()
    report = timed("10,000 clashing requests", 200, "GET", "/clashes")
    assert [risk["outage_minutes"] for risk in report["at_risk"]] == [10 * 68] * APPS


def many_layers():
    add_busy_apps()
    add_chain()
    report = approve("a refusal through 2,000 layers", 409, ["layer-0"], 0, 1)
    assert report["at_risk"][0]["outage_minutes"] == 1 + 2000 * WEEK


def a_million_stretches_of_downtime():
    add_busy_apps()
    add_chain()
    add_feed()
    approve("an approval among a million stretches of downtime", 200, ["feed"], 100, 160)
    window_id = request([HOSTS[1]], 0, 480)
    report = timed("an assessment that fits none of their gaps", 200, "GET", f"/windows/{window_id}/assessment")
    assert report["next_safe_slot"]["starts_at"] == at(500 * 999 + 70)


def pages_and_a_handover():
    add_whole_estate()
    psql("insert into account (name, role) select 'eve', 'engineer' from generate_series(1, 100000)")
    timed("a page of services", 200, "GET", "/services")
    request(["layer-0"], 0, 1)
    timed("a page of windows", 200, "GET", "/windows?service=layer-0")
    timed("a page of accounts", 200, "GET", "/accounts")
    owner_id, _ = add_owner()
    timed("a handover", 204, "PUT", "/services/floor/owner", {"owner_id": owner_id})


def an_owners_changes():
    add_whole_estate()
    owner_id, owner = add_owner()
    psql(f"update service set owner_id = {owner_id}")
    timed("an owner's change", 200, "PUT", "/services/floor", ON_MAINS, owner)
    refusal = timed("an owner's change that brings 3,000 back", 409, "PUT", "/services/floor", service(5), owner)
    assert refusal["services"] == DESKS + ["floor"]
    timed("an owner's deletion", 204, "DELETE", "/services/fleet", None, owner)

    fill_gaps_on_mains()
    refusal = timed("a deletion during 20,000 windows in a row", 409, "DELETE", "/services/desk-0", None, owner)
    assert refusal["services"] == ["desk-0"]


def renames():
    add_whole_estate()
    fill_gaps_on_mains()
    timed("a rename in 3,000 groups", 200, "POST", "/services/core-a/rename", {"name": "core-c"})
    timed("a rename in 20,000 windows", 200, "POST", "/services/mains/rename", {"name": "grid"})
    assert expect(200, "GET", f"/services/{HOSTS[-1]}")["needs"][0]["members"] == ["core-c", "core-b"]
    assert expect(200, "GET", "/windows?service=mains")["items"] == []

    # The renamed switch is still down, so saved work on the other one blocks everything.
    add_windows("approved", [("core-b", 10, 11)])
    report = approve("a request that's blocked by every app's outage", 409, ["spare"], 0, 60)
    assert report["code"] == "blocked" and len(report["at_risk"]) == APPS


with server():
    for case in (approvals, a_service_that_needs_every_host, clashing_requests, many_layers,
                 a_million_stretches_of_downtime, pages_and_a_handover, an_owners_changes, renames):
        run(case)
