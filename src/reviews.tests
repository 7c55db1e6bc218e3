import keys
import sql
import tasks
import server/scenarios { kill, start, wait }
import ./scene {
  act, admin, at, hire, is_bad_field, is_refused, record, record_shop, request, send_request, slot,
  today, w1_or_w2, web_3_on_switch, with_saved_rows, with_server,
}

with scenarios
with Keys, keys.KeyChecks = scene.test_keys()

test "work on one spare is safe where it is" {
  with_server(() => {
    olga = hire("olga", :owner)
    record_shop(olga, web_3_on_switch)
    id = request("web-1", "03-02T02:00", "03-02T03:00", by: olga)
    assessment = olga.get("/windows/{id}/assessment")
    expect assessment.text_at("verdict") == "safe" and assessment.json_at("at_risk") == "[]"
    expect assessment.text_at("next_safe_slot.starts_at") == at("03-02T02:00")
  })
}

test "a window that causes an outage by itself has no safe slot" {
  with_server(() => {
    olga = hire("olga", :owner)
    record_shop(olga, web_3_on_switch)
    both =
      send_request(olga, ["web-1", "switch"], at("03-02T02:00"), at("03-02T03:00")).int_at("id")
    for (id, minutes) in [
      (both, 65),
      (request("shop", "03-02T02:00", "03-02T03:00", by: olga), 60),
    ] {
      assessment = olga.get("/windows/{id}/assessment")
      expect assessment.text_at("verdict") == "clash"
      expect assessment.int_at("at_risk.0.outage_minutes") == minutes
      expect assessment.json_at("at_risk.0.outages.0.responsible_windows") == "[{id}]"
      expect assessment.json_at("next_safe_slot") == "null"
    }
  })
}

test "a request whose start has passed is offered a slot that's still to come" {
  with_server(() => {
    mia = hire("mia", :manager)
    record_shop(mia, web_3_on_switch)
    id = send_request(mia, ["web-1"], today("09:01"), today("10:01")).int_at("id")
    wait(2m)
    expect is_refused(act(mia, "approve", id), 409, "too_late")
    assessment = mia.get("/windows/{id}/assessment")
    expect assessment.text_at("verdict") == "too_late"
    expect assessment.json_at("next_safe_slot")
      == `{"starts_at":"2027-03-01T09:03:00Z","ends_at":"2027-03-01T10:03:00Z"}`
  })
}

test "two jobs that are harmless alone aren't both approved, and the offered slot is" {
  with_server(() => {
    (eve, mia) = (hire("eve", :engineer), hire("mia", :manager))
    record_shop(mia, web_3_on_switch)
    first = request("switch", "03-02T02:00", "03-02T03:00", by: eve)
    second = request("web-1", "03-02T03:00", "03-02T04:00", by: eve)
    expect mia.get("/windows/{second}/assessment").text_at("verdict") == "safe"
    expect act(mia, "approve", first).int_at("decided_by") == 3

    kill()
    start([])
    refusal = act(mia, "approve", second)
    expect is_refused(refusal, 409, "clash")
    expect refusal.json_at("at_risk")
      == `[{"service":"shop","outage_minutes":15,"outages":[`
        + `{"starts_at":"2040-03-02T03:00:00Z","ends_at":"2040-03-02T03:15:00Z","responsible_windows":[1,2]}]}]`
    expect refusal.json_at("windows.0") == mia.get("/windows/{first}").body
    expect refusal.text_at("next_safe_slot.starts_at") == at("03-02T03:15")
    expect mia.get("/windows/{second}").text_at("status") == "requested"

    expect act(mia, "approve", request("web-1", "03-02T03:14", "03-02T04:14", by: eve)).status()
      == 409
    expect act(mia, "approve", request("web-1", "03-02T03:15", "03-02T04:15", by: eve)).status()
      == 200
  })
}

test "a slot may be offered past the year 2999, and then can't be requested" {
  with_server(() => {
    mia = hire("mia", :manager)
    record_shop(mia, w1_or_w2)
    for name in ["w1", "w2"] {
      expect send_request(mia, [name], "2999-12-31T22:59:00Z", "2999-12-31T23:59:00Z").status()
        == 201
    }

    expect act(mia, "approve", 1).status() == 200
    refusal = act(mia, "approve", 2)
    (starts_at, ends_at) = ("2999-12-31T23:59:00Z", "3000-01-01T00:59:00Z")
    expect is_refused(refusal, 409, "clash")
    expect refusal.text_at("next_safe_slot.starts_at") == starts_at
    expect refusal.text_at("next_safe_slot.ends_at") == ends_at
    expect is_bad_field(send_request(mia, ["w2"], starts_at, ends_at), "ends_at")
  })
}

test "only a manager decides, and a withdrawn approval frees its time for good" {
  withdrawal = each("reject", "cancel")
  with_server(() => {
    (olga, mia) = (hire("olga", :owner), hire("mia", :manager))
    record_shop(olga, web_3_on_switch)
    first = request("web-1", "03-02T02:00", "03-02T03:00", by: olga)
    expect act(olga, "approve", first).status() == 403
      and act(olga, "reject", first).status() == 403
    expect act(mia, "approve", first).status() == 200 and act(mia, "approve", first).status() == 200
    expect mia.get("/windows/{first}/assessment").text_at("verdict") == "safe"

    expect act(mia, withdrawal, first).status() == 200
    expect is_refused(act(mia, "approve", first), 409, "closed")
    expect act(mia, "approve", request("web-2", "03-02T02:00", "03-02T03:00", by: olga)).status()
      == 200
  })
}

test "a clash that another program has saved isn't called safe, and can be withdrawn" {
  inserts: List<Sql> = [
    """
      insert into service (name, owner_id, protected, restart_minutes, needs) values
        ('a', 1, false, 5, '[]'),
        ('b', 1, false, 5, '[]'),
        ('shop', 1, true, 0, '[\{"members": ["a", "b"], "at_least": 1}]')
      """,
    """
      insert into maintenance_window (title, services, starts_at, ends_at, status, requested_by) values
        ('First', array['a'], '2040-03-02 02:00Z', '2040-03-02 03:00Z', 'approved', 1),
        ('Second', array['b'], '2040-03-02 02:30Z', '2040-03-02 03:30Z', 'approved', 1)
      """,
  ]

  with_saved_rows(inserts, () => {
    mia = hire("mia", :manager)
    assessment = mia.get("/windows/2/assessment")
    expect assessment.text_at("verdict") == "blocked"
    expect assessment.int_at("at_risk.0.outage_minutes") == 35
    expect assessment.json_at("at_risk.0.outages.0.responsible_windows") == "[1,2]"
    expect assessment.json_at("next_safe_slot") == "null"

    expect act(mia, "reject", 2).status() == 200
    expect mia.get("/windows/2/assessment").text_at("next_safe_slot.starts_at") == at("03-02T03:05")
    expect mia.get("/windows/1/assessment").text_at("verdict") == "safe"
  })
}

// Another program has approved windows 1 and 2, which take both of pay's servers down.
fn with_saved_clash(steps: fn()) {
  inserts: List<Sql> = [
    """
      insert into service (name, owner_id, protected, restart_minutes, needs) values
        ('pay-1', 1, false, 10, '[]'),
        ('pay-2', 1, false, 10, '[]'),
        ('pay', 1, true, 0, '[\{"members": ["pay-1", "pay-2"], "at_least": 1}]'),
        ('mail-1', 1, false, 0, '[]'),
        ('mail-2', 1, false, 0, '[]'),
        ('mail', 1, true, 0, '[\{"members": ["mail-1", "mail-2"], "at_least": 1}]')
      """,
    """
      insert into maintenance_window (title, services, starts_at, ends_at, status, requested_by) values
        ('First', array['pay-1'], '2040-03-02 02:00Z', '2040-03-02 03:00Z', 'approved', 1),
        ('Second', array['pay-2'], '2040-03-02 02:00Z', '2040-03-02 03:00Z', 'approved', 1)
      """,
  ]

  with_saved_rows(inserts, steps)
}

test "a saved clash blocks every window, harmless or not, until a manager clears it" {
  with_saved_clash(() => {
    mia = hire("mia", :manager)
    harmless = request("mail-1", "03-03T02:00", "03-03T03:00")
    harmful =
      send_request(admin(), ["mail-1", "mail-2"], at("03-03T02:00"), at("03-03T03:00")).int_at("id")
    assessments = [harmless, harmful, 1].map(id => mia.get("/windows/{id}/assessment"))
    refusals = [harmless, harmful].map(id => act(mia, "approve", id))
    for reply in assessments + refusals {
      expect reply.text_at("verdict") == "blocked" and reply.json_at("next_safe_slot") == "null"
      expect reply.json_at("at_risk")
        == `[{"service":"pay","outage_minutes":70,"outages":[`
          + `{"starts_at":"2040-03-02T02:00:00Z","ends_at":"2040-03-02T03:10:00Z","responsible_windows":[1,2]}]}]`
      expect reply.json_at("windows") == mia.get("/windows?status=approved").json_at("items")
    }

    expect refusals.all(reply => is_refused(reply, 409, "blocked"))
    expect mia.get("/windows/{harmless}").text_at("status") == "requested"

    expect act(mia, "reject", 2).status() == 200
    expect mia.get("/windows/{harmless}/assessment").text_at("verdict") == "safe"
    expect act(mia, "approve", harmless).text_at("status") == "approved"
    rejected = mia.get("/windows/2/assessment")
    expect rejected.text_at("verdict") == "clash"
    expect rejected.json_at("next_safe_slot")
      == `{"starts_at":"2040-03-02T03:10:00Z","ends_at":"2040-03-02T04:10:00Z"}`
  })
}

test "a saved clash is still a clash to /clashes and to a change to a service" {
  with_saved_clash(() => {
    expect admin().get("/clashes").text_at("at_risk.0.service") == "pay"
    expect is_refused(record(admin(), "mail-1", 5), 409, "clash")
  })
}

test "of three clashing windows that are approved at once, exactly one gets through" {
  with_server(() => {
    mia = hire("mia", :manager)
    record_shop(mia, web_3_on_switch)
    ids = ["web-1", "web-2", "switch"].map(
      name => request(name, "03-02T02:00", "03-02T03:00", by: mia)
    )
    statuses = tasks.map_index(3, i => act(mia, "approve", ids[i]).status())
    expect statuses.sorted() == [200, 409, 409]
    expect mia.get("/windows?status=approved").int_at("items.size") == 1
  })
}

test "lost replies and retries don't approve both of two clashing windows" {
  set_time_limit(120s)
  with_server(() => {
    manager = admin()
    record_shop(manager, web_3_on_switch)
    ids = ["web-1", "web-2"].map(name => request(name, "03-02T02:00", "03-02T03:00", by: manager))
    _ = simulate(
      only: [:lost_reply],
      () => tasks.map_index(2, i => act(manager, "approve", ids[i])),
    )
    expect ids.map(id => act(manager, "approve", id).status()).sorted() == [200, 409]
  })
}

test "clashes between requests are listed before any of them is approved" {
  with_server(() => {
    mia = hire("mia", :manager)
    record_shop(mia, web_3_on_switch)
    any_web_server = `[{"members":["web-1","web-2","web-3"],"at_least":1}]`
    expect record(mia, "blog", 2, any_web_server, protected: true).status() == 201
    _ = request("web-1", "03-02T02:00", "03-02T03:00", by: mia)
    expect mia.get("/clashes").body == `{"at_risk":[],"windows":[]}`

    _ = request("web-2", "03-02T02:30", "03-02T03:30", by: mia)
    third = request("switch", "03-02T02:45", "03-02T03:00", by: mia)
    clashes = mia.get("/clashes")
    expect clashes.text_at("at_risk.0.service") == "blog"
      and clashes.int_at("at_risk.0.outage_minutes") == 22
    expect clashes.json_at("at_risk.0.outages.0.responsible_windows") == "[1,2,3]"
    expect clashes.text_at("at_risk.1.service") == "shop"
      and clashes.int_at("at_risk.1.outage_minutes") == 45
    expect mia.get("/clashes?from={at("03-02T02:35")}&until={at("03-02T02:45")}")
        .int_at("at_risk.0.outage_minutes")
      == 10
    expect mia.get("/clashes?from={at("03-02T02:35")}&until={at("03-02T02:35")}").status() == 400

    expect act(mia, "cancel", third).status() == 200
    expect mia.get("/clashes").int_at("at_risk.size") == 1
  })
}

test "a request on a protected service hides its other clashes in /clashes, but not from approvals" {
  with_server(() => {
    mia = hire("mia", :manager)
    record_shop(mia, w1_or_w2)
    _ = request("w1", "03-05T12:00", "03-05T13:00", by: mia)
    _ = request("w2", "03-05T12:30", "03-05T13:30", by: mia)
    pair = mia.get("/clashes")
    expect pair.text_at("at_risk.0.service") == "shop"
    expect pair.int_at("at_risk.0.outage_minutes") == 30
    expect pair.json_at("at_risk.0.outages.0.responsible_windows") == "[1,2]"

    _ = request("shop", "03-05T00:00", "03-06T00:00", by: mia)
    whole_day = mia.get("/clashes")
    expect whole_day.int_at("at_risk.0.outages.size") == 1
    expect whole_day.int_at("at_risk.0.outage_minutes") == 1440
    expect whole_day.json_at("at_risk.0.outages.0.responsible_windows") == "[3]"

    expect act(mia, "approve", 1).status() == 200
    refusal = act(mia, "approve", 2)
    expect is_refused(refusal, 409, "clash")
    expect refusal.json_at("at_risk.0.outages.0.responsible_windows") == "[1,2]"
    expect refusal.json_at("next_safe_slot") == slot("03-05T13:00", "03-05T14:00")
  })
}
