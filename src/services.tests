import keys
import sql
import tasks
import server/scenarios { Reply, TestClient, wait }
import ./access { Role }
import ./scene {
  Shop, act, admin, at, hire, is_refused, record_plain, record_shop, request, saturday_nights,
  send_request, the_switch, today, two_web_servers, wait_until, web_3_on_switch, with_saved_rows,
  with_server,
}

with scenarios
with Keys, keys.KeyChecks = scene.test_keys()

// ## Recording

test "an owner records services, and everyone can read them" {
  with_server(() => {
    (olga, eve) = (hire("olga", :owner), hire("eve", :engineer))
    record_shop(olga, web_3_on_switch)
    expect eve.get("/services").int_at("items.size") == 5
    expect eve.get("/services/shop").json_at("needs") == two_web_servers
    expect eve.get("/services/nothing").status() == 404
    expect scene.record(eve, "web-4").status() == 403

    expect scene.record(olga, "web-3", 7).status() == 200
    expect eve.get("/services/web-3").body
      == `{"name":"web-3","owner_id":2,"protected":false,"restart_minutes":7,"needs":[]}`
  })
}

test "only its owner or a manager changes a service, and only a manager lifts a protection" {
  with_server(() => {
    (olga, omar, mia) = (hire("olga", :owner), hire("omar", :owner), hire("mia", :manager))
    record_shop(olga, web_3_on_switch)
    expect scene.record(omar, "web-1").status() == 403
    expect scene.record(olga, "shop", 0, two_web_servers).status() == 403
    expect scene.record(mia, "shop", 0, two_web_servers).int_at("owner_id") == 2

    expect omar.put("/services/web-1/owner", `{"owner_id":3}`).status() == 403
    expect mia.put("/services/web-1/owner", `{"owner_id":99}`).status() == 422
    expect mia.put("/services/web-1/owner", `{"owner_id":3}`).status() == 204
    expect scene.record(omar, "web-1").status() == 200
    expect scene.record(olga, "web-1").status() == 403
  })
}

test "a cycle, an unknown member or a bad field is refused, and nothing is saved" {
  with_server(() => {
    olga = hire("olga", :owner)
    record_shop(olga, web_3_on_switch)
    before = olga.get("/services").body

    cycle = scene.record(olga, "switch", 0, `[{"members":["shop"]}]`)
    expect is_refused(cycle, 422, "cycle")
      and cycle.json_at("services") == `["shop","web-3","switch"]`
    unknown = scene.record(olga, "switch", 0, `[{"members":["power"]}]`)
    expect is_refused(unknown, 422, "unknown_service") and unknown.text_at("services.0") == "power"

    expect scene.record(olga, "Web-1").status() == 400
    expect scene.record(olga, "db", -1).status() == 400
    expect scene.record(olga, "db", 0, `[{"members":["web-1","web-1"],"at_least":1}]`).status()
      == 400
    expect olga.put("/services/shop", `{"protected":true,"restart_minutes":0}`).status() == 400
    expect olga.get("/services").body == before
  })
}

test "a new need, a longer restart or a new protection can't make approved windows clash" {
  with_server(() => {
    mia = hire("mia", :manager)
    record_shop(mia, web_3_on_switch)
    first = request("switch", "03-02T02:00", "03-02T03:00", by: mia)
    for id in [first, request("web-1", "03-02T03:15", "03-02T04:00", by: mia)] {
      expect act(mia, "approve", id).status() == 200
    }

    before = mia.get("/services").body

    slower = scene.record(mia, "switch", 11)
    expect is_refused(slower, 409, "clash") and slower.int_at("at_risk.0.outage_minutes") == 1
    expect slower.json_at("at_risk.0.outages.0.responsible_windows") == "[1,2]"
    expect is_refused(scene.record(mia, "web-2", 5, the_switch), 409, "clash")
    expect is_refused(scene.record(mia, "web-1", 5, protected: true), 409, "clash")
    expect is_refused(scene.record(mia, "phones", 0, the_switch, protected: true), 409, "clash")
    expect mia.get("/services").body == before

    expect act(mia, "reject", first).status() == 200
    expect scene.record(mia, "web-2", 5, the_switch).status() == 200
  })
}

test "when an approval races a change that makes it unsafe, only one is saved" {
  with_server(() => {
    (olga, mia) = (hire("olga", :owner), hire("mia", :manager))
    record_shop(olga, web_3_on_switch)
    id = request("switch", "03-02T02:00", "03-02T03:00", by: olga)
    statuses = tasks.map_index(2, i => {
      reply = if i == 0 {
        act(mia, "approve", id)
      } else {
        scene.record(olga, "web-2", 5, the_switch)
      }

      reply.status()
    })

    expect statuses.sorted() == [200, 409]
  })
}

test "two changes at once can't make a cycle, or give a service two owners" {
  with_server(() => {
    owners = [hire("olga", :owner), hire("omar", :owner)]
    record_shop(owners[0], web_3_on_switch)
    changes = [("web-1", `[{"members":["web-2"]}]`), ("web-2", `[{"members":["web-1"]}]`)]
    statuses =
      tasks.map_index(2, i => scene.record(owners[0], changes[i].0, 5, changes[i].1).status())
    expect statuses.sorted() == [200, 422]
    expect tasks.map_index(2, i => scene.record(owners[i], "db").status()).sorted() == [201, 403]
  })
}

// ## Deleting

test "a service is deleted once nothing needs it and no work on it is planned" {
  with_server(() => {
    (olga, mia) = (hire("olga", :owner), hire("mia", :manager))
    record_shop(olga, web_3_on_switch)
    needed = olga.delete("/services/web-1")
    expect is_refused(needed, 409, "needed") and needed.json_at("services") == `["shop"]`
    expect olga.delete("/services/shop").status() == 403
    expect mia.delete("/services/shop").status() == 204

    id = request("web-1", "03-02T02:00", "03-02T03:00", by: olga)
    expect is_refused(olga.delete("/services/web-1"), 409, "has_window")
    expect act(olga, "cancel", id).status() == 200
    expect hire("omar", :owner).delete("/services/web-1").status() == 403
    expect olga.delete("/services/web-1").status() == 204
    expect olga.get("/services/web-1").status() == 404
    expect olga.get("/windows/{id}/assessment").status() == 200
  })
}

test "a request that's too late keeps its service until its latest_end" {
  with_server(() => {
    record_plain("old")
    _ = request("old", "03-05T12:00", "03-05T13:00", "03-09T00:00")
    for time in ["03-06T00:00", "03-08T23:59"] {
      wait_until(time)
      expect is_refused(admin().delete("/services/old"), 409, "has_window")
    }

    wait_until("03-09T00:00")
    expect admin().delete("/services/old").status() == 204
  })
}

test "a latest_end doesn't keep a service once its window is withdrawn, or approved and over" {
  with_server(() => {
    record_plain("old")
    _ = request("old", "03-05T12:00", "03-05T13:00")
    for action in ["cancel", "reject", "approve"] {
      id = request("old", "03-05T12:00", "03-05T13:00", "03-09T00:00")
      expect act(admin(), action, id).status() == 200
    }

    wait_until("03-05T12:59")
    expect is_refused(admin().delete("/services/old"), 409, "has_window")
    wait_until("03-06T00:00")
    expect admin().delete("/services/old").status() == 204
  })
}

test "when a deletion races a new need or a request for that service, only one is saved" {
  is_request = each(false, true)
  with_server(() => {
    olga = hire("olga", :owner)
    expect scene.record(olga, "switch").status() == 201
    statuses = tasks.map_index(2, i => {
      reply = if i == 0 {
        olga.delete("/services/switch")
      } else if is_request {
        send_request(olga, ["switch"], at("03-02T02:00"), at("03-02T03:00"))
      } else {
        scene.record(olga, "web-1", 5, the_switch)
      }

      reply.status()
    })

    expect statuses == [204, 422] or statuses == [409, 201]
  })
}

// ## Services that are down

const slow_web_1_on_switch = Shop { servers: [("web-1", 30), ("web-2", 0)], on_switch: "web-1" }

// The work begins an hour into the scene.
fn approve_work_on_switch() {
  id = send_request(admin(), ["switch"], today("10:00"), today("11:00")).int_at("id")
  expect act(admin(), "approve", id).status() == 200
}

fn is_still_down(reply: Reply, services: Str) -> Bool {
  is_refused(reply, 409, "still_down") and reply.json_at("services") == services
}

test "only a manager's change lets a server that's down pass for a spare" {
  with_server(() => {
    (olga, mia) = (hire("olga", :owner), hire("mia", :manager))
    record_shop(olga, slow_web_1_on_switch)
    approve_work_on_switch()
    wait(1h)

    before = olga.get("/services").body
    expect is_still_down(scene.record(olga, "web-1", 30), `["web-1"]`)
    expect olga.get("/services").body == before

    id = send_request(olga, ["web-2"], today("10:02"), today("10:20")).int_at("id")
    assessment = olga.get("/windows/{id}/assessment")
    expect assessment.text_at("verdict") == "clash"
    expect assessment.text_at("at_risk.0.service") == "shop"
    expect assessment.int_at("at_risk.0.outage_minutes") == 18
    expect assessment.json_at("next_safe_slot")
      == `{"starts_at":"2027-03-01T11:30:00Z","ends_at":"2027-03-01T11:48:00Z"}`

    expect scene.record(olga, "web-1", 30, the_switch).status() == 200
    expect is_still_down(scene.record(olga, "web-1", 29, the_switch), `["web-1"]`)
    expect scene.record(olga, "web-1", 40, the_switch).status() == 200
    expect olga.get("/windows/{id}/assessment").json_at("next_safe_slot")
      == `{"starts_at":"2027-03-01T11:40:00Z","ends_at":"2027-03-01T11:58:00Z"}`

    expect scene.record(mia, "web-1", 40).status() == 200
    expect olga.get("/windows/{id}/assessment").text_at("verdict") == "safe"
  })
}

test "an owner's change is refused from the window's first minute until every layer is back" {
  cases: List<(Int, Text?)> = [
    (-1, none),
    (0, `["rack","web-1"]`),
    (30, `["rack","web-1"]`),
    (89, `["web-1"]`),
    (90, none),
  ]
  (minute, still_down) = cases[each(0..cases.size)]
  with_server(() => {
    olga = hire("olga", :owner)
    expect scene.record(olga, "switch").status() == 201
    expect scene.record(olga, "rack", 0, the_switch).status() == 201
    expect scene.record(olga, "web-1", 30, `[{"members":["rack"]}]`).status() == 201
    approve_work_on_switch()
    wait(1h + 1m * minute)

    reply = scene.record(olga, "rack")
    match still_down {
      some(services) => expect is_still_down(reply, services)
      none => expect reply.status() == 200
    }
  })
}

test "a window that has ended still counts against a change that would forget it" {
  with_server(() => {
    olga = hire("olga", :owner)
    record_shop(olga, slow_web_1_on_switch)
    approve_work_on_switch()
    wait(2h + 29m)
    expect is_still_down(scene.record(olga, "web-1", 0, the_switch), `["web-1"]`)
  })
}

test "an owner can't delete a server that's down, and so record it again as a spare" {
  with_server(() => {
    olga = hire("olga", :owner)
    record_shop(olga, slow_web_1_on_switch)
    approve_work_on_switch()
    wait(1h)

    expect scene.record(olga, "shop", 0, `[{"members":["web-2"]}]`, protected: true).status() == 200
    expect is_still_down(olga.delete("/services/web-1"), `["web-1"]`)
    expect admin().delete("/services/web-1").status() == 204
  })
}

test "every other refusal comes before still_down" {
  with_server(() => {
    (olga, omar) = (hire("olga", :owner), hire("omar", :owner))
    record_shop(olga, slow_web_1_on_switch)
    approve_work_on_switch()
    wait(1h)

    expect scene.record(omar, "web-1").status() == 403
    expect is_refused(scene.record(olga, "web-1", 0, `[{"members":["x"]}]`), 422, "unknown_service")
    expect is_refused(scene.record(olga, "web-1", 0, `[{"members":["shop"]}]`), 422, "cycle")
    expect is_refused(scene.record(olga, "web-1", 0, the_switch, protected: true), 409, "clash")
    expect is_refused(olga.delete("/services/web-1"), 409, "needed")
  })
}

test "of two changes at once that only together bring a server back sooner, one is refused" {
  with_server(() => {
    olga = hire("olga", :owner)
    racks = ["rack-1", "rack-2"]
    expect scene.record(olga, "switch").status() == 201
    for rack in racks {
      expect scene.record(olga, rack, 0, the_switch).status() == 201
    }

    expect scene.record(olga, "web-1", 30, `[{"members":["rack-1","rack-2"]}]`).status() == 201
    approve_work_on_switch()
    wait(2h)  // The racks are back, and web-1 is restarting.
    expect tasks.map_index(2, i => scene.record(olga, racks[i]).status()).sorted() == [200, 409]
  })
}

// ## Handing over

fn hand_to(manager: TestClient, service: Str, id: Int) -> Reply {
  manager.put("/services/{service}/owner", "\{\"owner_id\":{id}}")
}

test "a service isn't handed to an engineer, or to no account" {
  with_server(() => {
    (olga, _, mia) = (hire("olga", :owner), hire("eve", :engineer), hire("mia", :manager))
    expect scene.record(olga, "web-1").status() == 201
    for id in [3, 999] {
      refusal = hand_to(mia, "web-1", id)
      expect is_refused(refusal, 422, "not_an_owner") and refusal.text_at("field") == "owner_id"
      expect mia.get("/services/web-1").int_at("owner_id") == 2
      expect hand_to(mia, "nothing", id).status() == 404
    }

    expect hand_to(mia, "web-1", 4).status() == 204
    expect mia.get("/services/web-1").int_at("owner_id") == 4
  })
}

test "a service can be handed to just those who could add one, and its owner can always change it" {
  role = each(Role.all)
  id = each(-1, 0, 1, 2, 3, 4, Int.max_value())
  with_server(() => {
    accounts = Map.of_pairs([(1, admin()), (2, hire("olga", :owner)), (3, hire("ann", role))])
    expect scene.record(accounts[2], "web-1").status() == 201
    can_keep_one = accounts.get(id) is some(heir) and scene.record(heir, "trial").status() == 201

    reply = hand_to(admin(), "web-1", id)
    expect if can_keep_one { reply.status() == 204 } else { is_refused(reply, 422, "not_an_owner") }
    owner_id = if can_keep_one { id } else { 2 }
    expect scene.record(accounts[owner_id], "web-1", 5).int_at("owner_id") == owner_id
  })
}

test "a service that an engineer already holds stays theirs until it's handed on" {
  inserts: List<Sql> = [
    "insert into account (name, role) values ('eve', 'engineer')",
    """
      insert into service (name, owner_id, protected, restart_minutes, needs)
      values ('web-1', 2, false, 0, '[]')
      """,
  ]

  with_saved_rows(inserts, () => {
    expect scene.record(admin(), "web-1", 5).int_at("owner_id") == 2
    expect hand_to(admin(), "web-1", 1).status() == 204
    expect admin().get("/services/web-1").int_at("owner_id") == 1
  })
}

// ## Hours

test "a service's hours are shown until a description leaves them out" {
  with_server(() => {
    olga = hire("olga", :owner)
    added = scene.record(olga, "db", hours: saturday_nights)
    expect added.json_at("hours") == saturday_nights
    expect olga.get("/services/db").body == added.body
    expect scene.record(olga, "db").status() == 200
    expect not olga.get("/services/db").body.contains("hours")
  })
}

fn record_hours(zone: Str = "UTC", day: Str = "sun", time: Str = "23:59", count: Size = 1) -> Int {
  period = json.object().text("day", day).text("from", "00:00").text("until", time).finish()
  hours = "\{\"zone\":\"{zone}\",\"weekly\":[{List.filled(count, period).join(",")}]}"
  scene.record(admin(), "db", hours: hours).status()
}

test "hours need a known zone, and 1 to 50 periods with real days and times" {
  with_server(() => {
    for zone in ["Mars/Base", "", "europe/london", "+01:00"] { expect record_hours(zone) == 400 }
    for day in ["Sun", "sunday", ""] { expect record_hours(day: day) == 400 }
    for time in ["24:00", "12:60", "2:00", "02:00:00", "+2:00", "02.00", "0é00", ""] {
      expect record_hours(time: time) == 400
    }

    expect record_hours(count: 0) == 400 and record_hours(count: 51) == 400
    expect record_hours("Europe/London", count: 50) == 201
  })
}
