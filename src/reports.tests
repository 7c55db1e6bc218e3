import keys
import server/scenarios { Reply }
import ./scene {
  act, admin, assessment, freeze, is_refused, record, record_plain, record_shop, request,
  saturday_nights, wait_until, web_1_on_switch, with_server,
}

with scenarios
with Keys, keys.KeyChecks = scene.test_keys()

fn summary(reply: Reply) -> Text {
  "{reply.text_at("verdict")} {reply.json_at("outside_hours")} {reply.json_at("freezes")}"
}

test "work outside a service's hours isn't permitted, and is offered a slot within them" {
  with_server(() => {
    record_shop(admin(), web_1_on_switch, saturday_nights)
    late = request("web-1", "03-04T01:01", "03-04T02:01")
    refusal = act(admin(), "approve", late)
    expect is_refused(refusal, 409, "not_permitted")
    for reply in [assessment(late), refusal] {
      expect summary(reply) == `not_permitted ["web-1"] []` and reply.json_at("at_risk") == "[]"
      expect reply.json_at("next_safe_slot") == scene.slot("03-10T22:00", "03-10T23:00")
    }

    expect assessment(request("web-1", "03-03T22:00", "03-04T02:01")).json_at("next_safe_slot")
      == "null"
    expect summary(assessment(request("switch", "03-05T12:00", "03-05T13:00"))) == "safe [] []"
    expect act(admin(), "approve", request("web-1", "03-04T01:00", "03-04T02:00")).status() == 200

    clash = assessment(request("web-2", "03-04T01:30", "03-04T02:30"))
    expect summary(clash) == `clash ["web-2"] []`
    expect clash.text_at("at_risk.0.service") == "shop"
      and clash.int_at("at_risk.0.outage_minutes") == 40
    expect clash.json_at("next_safe_slot") == scene.slot("03-10T22:00", "03-10T23:00")
  })
}

test "hours follow their zone's clocks forward and back" {
  with_server(() => {
    hours = `{"zone":"Europe/London","weekly":[{"day":"sun","from":"00:00","until":"02:00"},`
      + `{"day":"sun","from":"02:00","until":"04:00"}]}`
    expect record(admin(), "db", hours: hours).status() == 201
    expect summary(assessment(request("db", "03-18T00:00", "03-18T04:00"))) == "safe [] []"

    short_night = assessment(request("db", "03-25T00:00", "03-25T04:00"))
    expect summary(short_night) == `not_permitted ["db"] []`
    expect short_night.json_at("next_safe_slot") == scene.slot("03-31T23:00", "04-01T03:00")
    expect assessment(request("db", "03-25T00:00", "03-25T05:00")).json_at("next_safe_slot")
      == scene.slot("10-27T23:00", "10-28T04:00")
  })
}

test "work in a freeze isn't permitted until every one that covers it is over or lifted" {
  with_server(() => {
    record_shop(admin(), web_1_on_switch)
    record_plain("printer")
    expect freeze(admin(), ["shop"], "03-03T00:00", "03-06T00:00").status() == 201
    printer = request("printer", "03-05T12:00", "03-05T13:00")
    switch = request("switch", "03-05T12:00", "03-05T13:00")
    expect summary(assessment(printer)) == "safe [] []"
    expect summary(assessment(switch)) == "not_permitted [] [1]"
    expect assessment(switch).json_at("next_safe_slot") == scene.slot("03-06T00:00", "03-06T01:00")
    expect is_refused(act(admin(), "approve", switch), 409, "not_permitted")
    expect summary(assessment(request("web-1", "03-02T23:00", "03-03T00:00"))) == "safe [] []"

    expect freeze(admin(), none, "03-05T00:00", "03-07T00:00").status() == 201
    for (id, ids) in [(switch, "[1,2]"), (printer, "[2]")] {
      expect summary(assessment(id)) == "not_permitted [] {ids}"
      expect assessment(id).json_at("next_safe_slot") == scene.slot("03-07T00:00", "03-07T01:00")
    }

    for id in [1, 2] { expect admin().delete("/freezes/{id}").status() == 204 }
    for id in [switch, printer] { expect summary(assessment(id)) == "safe [] []" }
  })
}

test "a request that's too late still shows what it broke, even a freeze that's over" {
  with_server(() => {
    record_shop(admin(), web_1_on_switch, saturday_nights)
    expect freeze(admin(), none, "03-05T00:00", "03-06T00:00").status() == 201
    id = request("web-1", "03-05T12:00", "03-05T13:00")
    wait_until("03-10T22:30")
    expect summary(assessment(id)) == `too_late ["web-1"] [1]`
    expect assessment(id).json_at("next_safe_slot") == scene.slot("03-10T22:31", "03-10T23:31")
  })
}
