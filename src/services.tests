import keys
import server/scenarios
import ./scene { hire, is_refused, record_shop, two_web_servers, with_server }

with scenarios
with Keys, keys.KeyChecks = scene.test_keys()

test "an owner records services, and everyone can read them" {
  with_server(() => {
    (olga, eve) = (hire("olga", :owner), hire("eve", :engineer))
    record_shop(olga)
    expect eve.get("/services").int_at("items.size") == 5
    expect eve.get("/services/shop").json_at("needs") == two_web_servers
    expect eve.get("/services/nothing").status() == 404
    expect scene.record(eve, "web-4").status() == 403

    expect scene.record(olga, "web-3", 7).status() == 200
    expect eve.get("/services/web-3").body
      == `{"name":"web-3","owner_id":2,"protected":false,"restart_minutes":7,"needs":[]}`
  })
}

test "only its owner or a manager changes a service, and only a manager lifts a protection" {
  with_server(() => {
    (olga, omar, mia) = (hire("olga", :owner), hire("omar", :owner), hire("mia", :manager))
    record_shop(olga)
    expect scene.record(omar, "web-1").status() == 403
    expect scene.record(olga, "shop", 0, two_web_servers).status() == 403
    expect scene.record(mia, "shop", 0, two_web_servers).int_at("owner_id") == 2

    expect omar.put("/services/web-1/owner", `{"owner_id":3}`).status() == 403
    expect mia.put("/services/web-1/owner", `{"owner_id":99}`).status() == 409
    expect mia.put("/services/web-1/owner", `{"owner_id":3}`).status() == 204
    expect scene.record(omar, "web-1").status() == 200
    expect scene.record(olga, "web-1").status() == 403
  })
}

test "a cycle, an unknown member or a bad field is refused, and nothing is saved" {
  with_server(() => {
    olga = hire("olga", :owner)
    record_shop(olga)
    before = olga.get("/services").body

    cycle = scene.record(olga, "switch", 0, `[{"members":["shop"]}]`)
    expect is_refused(cycle, 422, "cycle")
      and cycle.json_at("services") == `["shop","web-3","switch"]`
    unknown = scene.record(olga, "switch", 0, `[{"members":["power"]}]`)
    expect is_refused(unknown, 422, "unknown_service") and unknown.text_at("services.0") == "power"

    expect scene.record(olga, "Web-1").status() == 400
    expect scene.record(olga, "db", -1).status() == 400
    expect scene.record(olga, "db", 0, `[{"members":["web-1","web-1"],"at_least":1}]`).status()
      == 400
    expect olga.put("/services/shop", `{"protected":true,"restart_minutes":0}`).status() == 400
    expect olga.get("/services").body == before
  })
}
