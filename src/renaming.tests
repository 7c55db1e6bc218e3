import json
import keys
import tasks
import server/scenarios { Reply, TestClient }
import ./scene {
  act, admin, assessment, at, everything, force_deletion, freeze, hire, is_refused, record,
  record_plain, record_shop, rename, request, saturday_nights, send_batch, send_request, slot,
  the_switch, two_web_servers, wait_until, web_1_on_switch, with_server,
}

with scenarios
with Keys, keys.KeyChecks = scene.test_keys()

data Team { manager: TestClient, web_owner: TestClient }

// Gives web-1 an owner of its own, so that a rename has to reach another owner's group.
fn hire_web_team() -> Team {
  team = Team { web_owner: hire("walt", :owner), manager: hire("mia", :manager) }
  expect admin().put("/services/web-1/owner", `{"owner_id":2}`).status() == 204
  team
}

fn listed_for(name: Str) -> List<Int> {
  page = json.parse(admin().get("/windows?service={name}").body)
  page.at("items").items().map(window => window.at("id").int())
}

test "a renamed service keeps all but its name, and its place in other owners' groups" {
  with_server(() => {
    record_shop(admin(), web_1_on_switch)
    mia = hire_web_team().manager
    hours = saturday_nights.replace("UTC", "Europe/London")
    expect record(mia, "web-1", 10, the_switch, hours: hours).status() == 200
    (web, shop) = (mia.get("/services/web-1").body, mia.get("/services/shop").body)
    reply = rename(mia, "web-1", "web-a")
    expect reply.status() == 200 and reply.body == web.replace("web-1", "web-a")
    expect mia.get("/services/web-a").body == reply.body
    expect mia.get("/services/web-1").status() == 404
    expect mia.get("/services/shop").body == shop.replace("web-1", "web-a")
    refusal = send_request(admin(), ["web-1"], at("03-05T12:00"), at("03-05T13:00"))
    expect is_refused(refusal, 422, "unknown_service")
  })
}

test "open windows follow a rename there and back, and still clash" {
  with_server(() => {
    record_shop(admin(), web_1_on_switch)
    mia = hire_web_team().manager
    expect act(hire("max", :manager), "approve", request("web-1", "03-05T12:00", "03-05T13:00"))
        .status()
      == 200
    _ = request("web-2", "03-05T12:30", "03-05T13:30")
    _ = request("web-1", "03-06T12:00", "03-06T13:00")
    before = mia.get("/windows").body
    wait_until("03-01T00:00")
    expect rename(mia, "web-1", "web-a").status() == 200
    expect mia.get("/windows").body == before.replace("web-1", "web-a")
    expect listed_for("web-a") == [1, 3] and listed_for("web-1").is_empty()

    report = assessment(2)
    expect report.text_at("verdict") == "clash" and report.text_at("at_risk.0.service") == "shop"
    expect report.int_at("at_risk.0.outage_minutes") == 40
    expect report.json_at("at_risk.0.outages.0.responsible_windows") == "[1,2]"
    expect report.json_at("next_safe_slot") == slot("03-05T13:10", "03-05T14:10")

    expect record(mia, "web-1").status() == 201
    expect is_refused(rename(mia, "web-a", "web-1"), 409, "name_taken")
    expect mia.delete("/services/web-1").status() == 204
    expect rename(mia, "web-a", "web-1").status() == 200
    expect mia.get("/services/shop").json_at("needs") == two_web_servers
    expect mia.get("/windows").body == before
  })
}

test "a freeze that had both names has the new one once, and still covers what it needs" {
  with_server(() => {
    record_shop(admin(), web_1_on_switch)
    mia = hire_web_team().manager
    expect record(mia, "store").status() == 201
    expect freeze(mia, ["shop", "store"], "03-03T00:00", "03-06T00:00").status() == 201
    expect freeze(mia, ["shop"], "02-03T00:00", "02-06T00:00").status() == 201
    expect mia.delete("/services/store").status() == 204
    wait_until("03-01T00:00")
    expect rename(mia, "shop", "store").json_at("protected") == "true"
    for at in 0..2 {
      expect mia.get("/freezes").json_at("items.{at}.services") == `["store"]`
    }

    report = assessment(request("switch", "03-05T12:00", "03-05T13:00"))
    expect report.text_at("verdict") == "not_permitted" and report.json_at("freezes") == "[1]"
    expect report.json_at("next_safe_slot") == slot("03-06T00:00", "03-06T01:00")
  })
}

test "ended and canceled windows keep the old name, and a late request takes the new one" {
  with_server(() => {
    record_shop(admin(), web_1_on_switch)
    mia = hire_web_team().manager
    expect act(mia, "approve", request("web-1", "03-05T12:00", "03-05T13:00")).status() == 200
    expect act(mia, "cancel", request("web-1", "03-09T12:00", "03-09T13:00")).status() == 200
    _ = request("web-1", "03-05T14:00", "03-05T15:00", "03-09T00:00")
    wait_until("03-07T12:00")
    over = mia.get("/windows?limit=2").json_at("items")
    expect rename(mia, "web-1", "web-a").status() == 200
    expect mia.get("/windows?service=web-1").json_at("items") == over
    expect listed_for("web-a") == [3] and mia.get("/windows/3").json_at("services") == `["web-a"]`

    reply = send_batch(mia, [3])
    expect reply.text_at("placed.0.starts_at") == at("03-07T12:01")
    expect reply.text_at("placed.0.ends_at") == at("03-07T13:01")
  })
}

test "refusals come in order, and neither they nor a rename to the same name change anything" {
  with_server(() => {
    record_shop(admin(), web_1_on_switch)
    Team { manager, web_owner } = hire_web_team()
    _ = request("web-1", "03-05T12:00", "03-05T13:00")
    before = everything()
    for name in ["web-a", "Web-A"] { expect rename(web_owner, "web-1", name).status() == 403 }

    for service in ["web-1", "web-9", "Web-9"] {
      for name in ["Web-A", ".a", ""] { expect rename(manager, service, name).status() == 400 }

      expect manager.post("/services/{service}/rename", `{}`).status() == 400
    }

    for name in ["web-2", "web-9"] { expect rename(manager, "web-9", name).status() == 404 }
    expect rename(manager, "Web-9", "web-a").status() == 404
    expect is_refused(rename(manager, "web-1", "web-2"), 409, "name_taken")
    same = rename(manager, "web-1", "web-1")
    expect same.status() == 200 and same.body == manager.get("/services/web-1").body
    expect everything() == before
  })
}

test "a rename that's repeated with its key finds no service of the old name" {
  with_server(() => {
    mia = hire("mia", :manager).with_header("idempotency-key", "k")
    record_plain("lab")
    expect rename(mia, "lab", "workshop").status() == 200
    expect rename(mia, "lab", "workshop").status() == 404
  })
}

test "a server that's renamed while it restarts isn't a spare, and a new one with its name is up" {
  with_server(() => {
    record_shop(admin(), web_1_on_switch)
    mia = hire_web_team().manager
    name = each("web-1", "switch")
    expect act(mia, "approve", request(name, "03-05T12:00", "03-05T13:00")).status() == 200
    id = request("web-2", "03-05T13:05", "03-05T14:05")
    wait_until("03-05T13:00")
    before = assessment(id)
    expect before.int_at("at_risk.0.outage_minutes") == 5

    expect rename(mia, name, "second").status() == 200
    expect rename(mia, "second", "third").status() == 200
    expect record(mia, name, 10, protected: true).status() == 201
    expect assessment(id).body == before.body
    expect is_refused(act(mia, "approve", id), 409, "clash")
  })
}

test "a service that takes a deleted one's name doesn't take its restart" {
  with_server(() => {
    record_shop(admin(), web_1_on_switch)
    mia = hire_web_team().manager
    expect record(mia, "till", 10, protected: true).status() == 201
    expect record(mia, "store", 10).status() == 201
    expect act(mia, "approve", request("store", "03-05T12:00", "03-05T13:00")).status() == 200
    wait_until("03-05T13:00")
    expect mia.delete("/services/store").status() == 204
    expect rename(mia, "till", "store").status() == 200
    expect mia.get("/clashes").json_at("at_risk") == "[]" and listed_for("store") == [1]
  })
}

test "a rename can't bring approved work under a deleted service's freeze" {
  with_server(() => {
    record_shop(admin(), web_1_on_switch)
    mia = hire_web_team().manager
    expect record(mia, "store").status() == 201
    expect freeze(mia, ["store"], "03-03T00:00", "03-06T00:00").status() == 201
    expect mia.delete("/services/store").status() == 204
    window = act(mia, "approve", request("switch", "03-05T12:00", "03-05T13:00"))
    before = everything()
    for name in ["shop", "switch"] {
      reply = rename(mia, name, "store")
      expect is_refused(reply, 409, "not_permitted")
        and reply.json_at("windows") == "[{window.body}]"
    }

    expect everything() == before
    expect rename(mia, "web-2", "store").status() == 200
    expect assessment(request("store", "03-04T12:00", "03-04T13:00")).json_at("freezes") == "[1]"
  })
}

test "a rename can't turn a deleted service's approved work into an outage, or work out of hours" {
  with_server(() => {
    record_shop(admin(), web_1_on_switch)
    mia = hire_web_team().manager
    expect record(mia, "web-1", 10, the_switch, hours: saturday_nights).status() == 200
    expect record(mia, "store").status() == 201
    id = request("store", "03-05T12:00", "03-05T13:00", "03-09T00:00")
    wait_until("03-07T12:00")
    force_deletion("store")
    expect send_batch(mia, [id]).int_at("placed.size") == 1

    before = everything()
    reply = rename(mia, "shop", "store")
    expect is_refused(reply, 409, "clash") and reply.int_at("windows.0.id") == id
    expect is_refused(rename(mia, "web-1", "store"), 409, "not_permitted")
    expect everything() == before
    expect rename(mia, "web-2", "store").status() == 200
  })
}

fn use_old_name(engineer: TestClient, way: Int) -> Reply {
  match way {
    0 => send_request(engineer, ["web-1"], at("03-02T12:00"), at("03-02T13:00"))
    1 => freeze(admin(), ["web-1"], "03-03T00:00", "03-06T00:00")
    else => record(admin(), "blog", 0, `[{"members":["web-1"]}]`)
  }
}

test "a request, a freeze or a need that races with a rename is refused, or is renamed too" {
  set_time_limit(120s)
  with_server(() => {
    record_shop(admin(), web_1_on_switch)
    (mia, eve) = (hire_web_team().manager, hire("eve", :engineer))
    (way, renamer) = (each(0..3), each(0..2))
    replies = tasks.map_index(2, turn => {
      if turn == renamer { rename(mia, "web-1", "web-a") } else { use_old_name(eve, way) }
    })

    (rival, saved) = (replies[1 - renamer], everything())
    expect replies[renamer].status() == 200 and not saved.contains("web-1")
    expect is_refused(rival, 422, "unknown_service")
      or (rival.status() == 201 and saved.contains(rival.body.replace("web-1", "web-a")))
  })
}

test "a rename whose replies are lost is saved everywhere or nowhere" {
  set_time_limit(120s)
  with_server(() => {
    record_shop(admin(), web_1_on_switch)
    mia = hire_web_team().manager
    expect act(mia, "approve", request("web-1", "03-07T12:00", "03-07T13:00")).status() == 200
    expect freeze(mia, ["web-1"], "03-03T00:00", "03-06T00:00").status() == 201
    before = everything()
    reply = simulate(only: [:lost_reply], () => rename(mia, "web-1", "web-0"))
    after = everything()
    expect after == before.replace("web-1", "web-0")
      or (after == before and reply.end is not :status(200))
  })
}
