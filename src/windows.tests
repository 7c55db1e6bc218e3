import keys
import sql
import server/scenarios { wait }
import ./database
import ./scene {
  act, admin, at, hire, is_refused, record_plain, record_shop, send_request, today, web_3_on_switch,
  with_saved_rows, with_server,
}

with scenarios
with Keys, keys.KeyChecks = scene.test_keys()

test "an engineer requests a window in any time zone, and it's kept in UTC" {
  with_server(() => {
    record_shop(hire("olga", :owner), web_3_on_switch)
    eve = hire("eve", :engineer)
    reply = send_request(eve, ["web-1"], "2040-03-02T03:00:00+01:00", at("03-02T04:00"))
    expect reply.status() == 201 and reply.text_at("status") == "requested"
    expect reply.text_at("starts_at") == at("03-02T02:00") and reply.int_at("requested_by") == 3
    expect eve.get("/windows/{reply.int_at("id")}").body == reply.body
  })
}

test "a window needs known services, and whole minutes that are still to come" {
  with_server(() => {
    olga = hire("olga", :owner)
    record_shop(olga, web_3_on_switch)
    expect is_refused(
      send_request(olga, ["web-9"], at("03-02T02:00"), at("03-02T03:00")),
      422,
      "unknown_service",
    )
    expect is_refused(
      send_request(olga, ["web-1"], today("08:59"), at("03-02T03:00")),
      422,
      "in_the_past",
    )
    expect send_request(olga, [], at("03-02T02:00"), at("03-02T03:00")).status() == 400
    for end in [
      "2040-03-02T02:00:00Z", "2040-03-02T03:00:30Z", "2040-03-02T03:00:00.5Z",
      "3000-01-01T00:00:00Z",
    ] {
      expect send_request(olga, ["web-1"], at("03-02T02:00"), end).status() == 400
    }

    expect olga.get("/windows").int_at("items.size") == 0
  })
}

test "a service that a request lists twice is kept once" {
  with_server(() => {
    record_shop(admin(), web_3_on_switch)
    reply = send_request(admin(), ["web-1", "web-1"], at("03-02T02:00"), at("03-02T03:00"))
    expect reply.json_at("services") == `["web-1"]`
    expect act(admin(), "approve", reply.int_at("id")).status() == 200
  })
}

test "windows are listed by status, service and time" {
  with_server(() => {
    olga = hire("olga", :owner)
    record_shop(olga, web_3_on_switch)
    early = scene.request("web-1", "03-02T02:00", "03-02T03:00", by: olga)
    late = scene.request("web-2", "03-02T03:00", "03-02T04:00", by: olga)
    expect olga.post("/windows/{late}/cancel", "").status() == 200
    cases: List<(Text, Int)> = [
      ("status=requested", early),
      ("service=web-2", late),
      ("from={at("03-02T03:00")}", late),
      ("until={at("03-02T03:00")}", early),
    ]
    for (query, id) in cases {
      listed = olga.get("/windows?{query}")
      expect listed.int_at("items.size") == 1 and listed.int_at("items.0.id") == id
    }
  })
}

test "only whoever requested a window, or a manager, cancels it" {
  with_server(() => {
    (olga, eve, mia) = (hire("olga", :owner), hire("eve", :engineer), hire("mia", :manager))
    record_shop(olga, web_3_on_switch)
    id = scene.request("web-1", "03-02T02:00", "03-02T03:00", by: eve)
    expect olga.post("/windows/{id}/cancel", "").status() == 403
    expect mia.post("/windows/{id}/cancel", "").text_at("status") == "canceled"
    expect is_refused(eve.post("/windows/{id}/cancel", ""), 409, "closed")
  })
}

test "a retry doesn't request twice, even if a reply is lost" {
  with_server(() => {
    record_plain("web-1")
    eve = hire("eve", :engineer).with_header("idempotency-key", "k")
    _ = simulate(
      only: [:lost_reply],
      () => send_request(eve, ["web-1"], at("03-02T02:00"), at("03-02T03:00")),
    )
    expect send_request(eve, ["web-1"], at("03-02T02:00"), at("03-02T03:00")).status() == 201
    expect eve.get("/windows").int_at("items.size") == 1
  })
}

test "a window that has begun can only be finished, and its restarts still count" {
  with_server(() => {
    (eve, ed, mia) = (hire("eve", :engineer), hire("ed", :engineer), hire("mia", :manager))
    record_shop(mia, web_3_on_switch)
    running = send_request(eve, ["switch"], today("09:01"), today("12:00")).int_at("id")
    expect act(mia, "approve", running).status() == 200
    expect is_refused(act(eve, "finish", running), 409, "not_under_way")

    wait(1m)
    expect is_refused(act(eve, "cancel", running), 409, "has_begun")
    expect is_refused(act(mia, "reject", running), 409, "has_begun")
    expect act(ed, "finish", running).status() == 403
    expect act(eve, "finish", running).text_at("ends_at") == today("09:02")

    // It's now 09:16. The switch is back, but web-3 has a minute of its restart left.
    wait(15m)
    expect is_refused(act(eve, "finish", running), 409, "not_under_way")
    refusal =
      act(mia, "approve", send_request(ed, ["web-1"], today("09:16"), today("10:00")).int_at("id"))
    expect is_refused(refusal, 409, "clash")
      and refusal.text_at("next_safe_slot.starts_at") == today("09:17")
  })
}

test "a latest_end is a whole minute that's no earlier than the end, and is only shown if given" {
  with_server(() => {
    record_plain("db")
    (starts_at, ends_at) = (at("03-05T12:00"), at("03-05T13:00"))
    for latest in ["03-05T12:59", "03-05T24:00", ""] {
      expect send_request(admin(), ["db"], starts_at, ends_at, at(latest)).status() == 400
    }

    reply = send_request(admin(), ["db"], starts_at, ends_at, latest_end: ends_at)
    expect reply.text_at("latest_end") == ends_at
    expect admin().get("/windows/1").body == reply.body
    expect not send_request(admin(), ["db"], starts_at, ends_at).body.contains("latest_end")
  })
}

test "rows from before hours and latest_end are shown as they were, and can be approved" {
  inserts: List<Sql> = [
    "insert into service values ('db', 1, false, 5, '[]')",
    """
      insert into maintenance_window (title, services, starts_at, ends_at, requested_by)
      values ('Old', array['db'], '2040-03-05 12:00Z', '2040-03-05 13:00Z', 1)
      """,
  ]

  with_saved_rows(inserts, database.Migrations.steps[..5], () => {
    expect admin().get("/services/db").body
      == `{"name":"db","owner_id":1,"protected":false,"restart_minutes":5,"needs":[]}`
    expect act(admin(), "approve", 1).body
      == `{"id":1,"title":"Old","services":["db"],"starts_at":"2040-03-05T12:00:00Z",`
        + `"ends_at":"2040-03-05T13:00:00Z","status":"approved","requested_by":1,"decided_by":1}`
  })
}

test "a window with former names shows those, and is listed under them" {
  inserts: List<Sql> = [
    """
      insert into maintenance_window
        (title, services, former_names, starts_at, ends_at, status, requested_by)
      values ('Old', array['db-a'], array['db'], '2020-03-05 12:00Z', '2020-03-05 13:00Z', 'approved', 1)
      """,
  ]

  with_saved_rows(inserts, () => {
    shown = admin().get("/windows/1")
    expect shown.json_at("services") == `["db"]` and not shown.contains("db-a")
    expect admin().get("/windows?service=db").json_at("items") == "[{shown.body}]"
    expect admin().get("/windows?service=db-a").json_at("items") == "[]"
  })
}
