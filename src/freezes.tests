import keys
import tasks
import server/scenarios { Reply }
import ./scene {
  act, admin, assessment, freeze, hire, is_refused, record, record_plain, record_shop, request,
  saturday_nights, wait_until, web_1_on_switch, web_3_on_switch, with_server,
}

with scenarios
with Keys, keys.KeyChecks = scene.test_keys()

test "a manager adds and lifts freezes, and any role lists them" {
  with_server(() => {
    (eve, olga, mia) = (hire("eve", :engineer), hire("olga", :owner), hire("mia", :manager))
    record_shop(admin(), web_1_on_switch)
    named = freeze(mia, ["shop", "shop"], "03-03T00:00", "03-06T00:00")
    expect named.status() == 201 and named.json_at("services") == `["shop"]`
    general = freeze(mia, none, "03-05T00:00", "03-07T00:00")
    expect general.body
      == `{"id":2,"title":"Sale","starts_at":"2040-03-05T00:00:00Z","ends_at":"2040-03-07T00:00:00Z"}`

    expect freeze(olga, none, "03-05T00:00", "03-07T00:00").status() == 403
    expect olga.delete("/freezes/1").status() == 403
    expect olga.get("/freezes").json_at("items") == "[{named.body},{general.body}]"
    next = eve.get("/freezes?limit=1").text_at("next")
    expect eve.get("/freezes?after={next}").json_at("items") == "[{general.body}]"

    expect mia.delete("/freezes/1").status() == 204 and mia.delete("/freezes/1").status() == 404
    expect eve.get("/freezes").json_at("items") == "[{general.body}]"
  })
}

test "a freeze is checked like a window, except that it may have begun" {
  with_server(() => {
    record_shop(admin(), web_1_on_switch)
    expect is_refused(
      freeze(admin(), ["web-9"], "03-03T00:00", "03-06T00:00"),
      422,
      "unknown_service",
    )
    expect freeze(admin(), [], "03-03T00:00", "03-06T00:00").status() == 400
    expect freeze(admin(), none, "03-03T00:00", "03-03T00:00").status() == 400

    begun = `{"title":"Sale","starts_at":"2020-01-01T00:00:00Z","ends_at":"2040-01-01T00:00:00Z"}`
    expect admin().post("/freezes", begun.replace("Sale", "")).status() == 400
    expect admin().post("/freezes", begun.replace("00Z", "30Z")).status() == 400
    expect admin().post("/freezes", begun).status() == 201
    expect admin().get("/freezes").int_at("items.size") == 1
  })
}

test "a freeze that's repeated with its key is saved once, and that key can't be used for another" {
  with_server(() => {
    mia = hire("mia", :manager).with_header("idempotency-key", "k")
    sale = `{"title":"Sale","starts_at":"2040-03-20T00:00:00Z","ends_at":"2040-03-21T00:00:00Z"}`
    for _ in 0..2 {
      reply = mia.post("/freezes", sale)
      expect reply.status() == 201 and reply.int_at("id") == 1
    }

    expect is_refused(mia.post("/freezes", sale.replace("Sale", "Audit")), 409, "key_reused")
    expect mia.get("/freezes").int_at("items.size") == 1
  })
}

fn is_refused_for(reply: Reply, ids: [Int]) -> Bool {
  windows = ids.map(id => admin().get("/windows/{id}").body)
  is_refused(reply, 409, "not_permitted") and reply.json_at("windows") == "[{windows.join(",")}]"
}

const needs_printer: Str = `[{"members":["printer"]}]`

test "no freeze or change leaves an approved window unpermitted, until it has begun" {
  with_server(() => {
    mia = hire("mia", :manager)
    record_shop(admin(), web_1_on_switch)
    record_plain("printer")
    expect act(mia, "approve", request("printer", "03-05T12:00", "03-05T13:00")).status() == 200
    expect is_refused_for(freeze(mia, none, "03-05T00:00", "03-06T00:00"), [1])
    expect mia.get("/freezes").json_at("items") == "[]"
    expect freeze(mia, ["shop"], "03-05T00:00", "03-06T00:00").status() == 201

    before = mia.get("/services").body
    expect is_refused_for(record(mia, "web-2", 10, needs_printer), [1])
    expect is_refused_for(record(mia, "printer", hours: saturday_nights), [1])
    expect mia.get("/services").body == before

    wait_until("03-05T11:59")
    expect is_refused_for(freeze(mia, none, "03-05T00:00", "03-06T00:00"), [1])
    wait_until("03-05T12:00")
    expect freeze(mia, none, "03-05T00:00", "03-06T00:00").status() == 201
    expect mia.get("/windows/1").text_at("status") == "approved"
    expect assessment(1).text_at("verdict") == "safe"
    expect assessment(1).json_at("freezes") == "[2]"
  })
}

test "a refusal lists each window that's affected in order of id, and other refusals come first" {
  with_server(() => {
    olga = hire("olga", :owner)
    record_shop(olga, web_3_on_switch)
    for (name, day) in [("web-1", "07"), ("web-2", "06"), ("web-1", "05")] {
      expect act(admin(), "approve", request(name, "03-{day}T12:00", "03-{day}T13:00")).status()
        == 200
    }

    expect is_refused_for(record(olga, "web-1", 5, hours: saturday_nights), [1, 3])
    expect is_refused(record(olga, "web-1", 1440, hours: saturday_nights), 409, "clash")
    wait_until("03-05T12:00")
    expect is_refused(record(olga, "web-1", 4, hours: saturday_nights), 409, "still_down")
    expect is_refused_for(record(olga, "web-1", 5, hours: saturday_nights), [1])
  })
}

test "a freeze covers a service that's deleted and recorded again" {
  with_server(() => {
    record_shop(admin(), web_1_on_switch)
    record_plain("printer")
    record_plain("db")
    expect freeze(admin(), ["db"], "03-05T00:00", "03-06T00:00").status() == 201
    expect admin().delete("/services/db").status() == 204
    expect act(admin(), "approve", request("printer", "03-05T12:00", "03-05T13:00")).status() == 200
    expect is_refused_for(record(admin(), "db", 0, needs_printer), [1])
  })
}

test "of an approval, a freeze and a need that would join them, exactly two get through" {
  with_server(() => {
    record_shop(admin(), web_1_on_switch)
    record_plain("printer")
    id = request("printer", "03-05T12:00", "03-05T13:00")
    replies = tasks.map_index(3, turn => match turn {
      0 => act(admin(), "approve", id)
      1 => freeze(admin(), ["shop"], "03-05T00:00", "03-06T00:00")
      else => record(admin(), "web-2", 10, needs_printer)
    })

    expect replies.count(reply => reply.status() < 300) == 2
    expect replies.count(reply => is_refused(reply, 409, "not_permitted")) == 1
  })
}
