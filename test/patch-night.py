#!/usr/bin/env python3
"""Reports arrive within 10 s when 600 hosts are patched, and each app on them can spare a different number."""
import random

from harness import DAY, add_services, add_windows, approve, at, expect, run, server, service, timed, within

HOSTS = [f"h{number}" for number in range(600)]
ONE_NIGHT = [(host, 0, 30 + number % 150) for number, host in enumerate(HOSTS)]


def add_pool(needed):
    add_services({host: service(10) for host in HOSTS})
    add_services({f"app{n}": service(5, [{"members": HOSTS, "at_least": count}], True) for n, count in enumerate(needed)})


def all_at_once():
    add_pool([400 + 3 * n for n in range(30)])
    add_windows("requested", ONE_NIGHT)
    with within(10):
        report = timed("30 apps, with every host at once", 200, "GET", "/clashes")
    minutes = {risk["service"]: risk["outage_minutes"] for risk in report["at_risk"]}
    assert len(minutes) == 30 and minutes["app0"] == 144 and minutes["app29"] == 166
    for risk in report["at_risk"]:
        one_too_many = 201 - 3 * int(risk["service"][3:])
        assert all(len(outage["responsible_windows"]) == one_too_many for outage in risk["outages"])


def on_top_of_a_schedule():
    add_pool([400 + n for n in range(100)])
    add_windows("requested", ONE_NIGHT, latest_end=27 * DAY)
    assert len(expect(200, "POST", "/schedule", {"windows": list(range(1, 601))})["placed"]) == 600
    with within(10):
        refusal = approve("100 apps, with 100 hosts on top of a schedule", 409, HOSTS[:100], 0, 600)
    assert refusal["code"] == "clash"
    assert refusal["next_safe_slot"] == {"starts_at": at(12 * 60 + 58), "ends_at": at(22 * 60 + 58)}


def drawn_night(seed):
    """Apps run on the hosts, or on a VM on each. Requests may be staggered, repeated, or for several hosts."""
    draw = random.Random(seed)
    apps, pool_size = draw.choice([30, 100]), draw.choice([450, 600])
    estate = {host: service(draw.choice([5, 10, 20])) for host in HOSTS}
    estate |= {f"vm-{host}": service(draw.randrange(120), [{"members": [host]}]) for host in HOSTS}
    servers = [f"vm-{host}" for host in HOSTS] if seed >= 12 else HOSTS
    for app in range(apps):
        group = {"members": draw.sample(servers, pool_size), "at_least": pool_size - draw.randint(50, 150)}
        estate[f"pool{app}"] = service(draw.randrange(3), [group])
        estate[f"app{app}"] = service(draw.randrange(10), [{"members": [f"pool{app}"]}], True)
    add_services(estate)

    spread, width, copies = [1, 60, 240][seed % 3], draw.choice([1, 1, 4]), draw.randint(1, 2)
    batches = [",".join(HOSTS[first:first + width]) for first in range(0, 600, width)] * copies
    starts = [draw.randrange(spread) for _ in batches]
    add_windows("requested", ((batch, start, start + draw.randint(60, 180)) for batch, start in zip(batches, starts)))
    with within(10):
        report = timed(f"the night of seed {seed}, with {apps} apps", 200, "GET", "/clashes")
    assert len(report["at_risk"]) == apps


with server():
    for seed in range(18):
        run(drawn_night, seed)

    run(all_at_once)
    run(on_top_of_a_schedule)
