import keys
import server/scenarios { wait }
import ./scene { at, hire, record_shop, request, send_request, with_server }

with scenarios
with Keys, keys.KeyChecks = scene.test_keys()

test "work on one spare is safe where it is" {
  with_server(() => {
    olga = hire("olga", :owner)
    record_shop(olga)
    assessment = olga.get("/windows/{request(olga, "web-1", "02:00", "03:00")}/assessment")
    expect assessment.text_at("verdict") == "safe" and assessment.json_at("at_risk") == "[]"
    expect assessment.text_at("next_safe_slot.starts_at") == at("02:00")
  })
}

test "a window that causes an outage by itself has no safe slot" {
  with_server(() => {
    olga = hire("olga", :owner)
    record_shop(olga)
    both = send_request(olga, ["web-1", "switch"], at("02:00"), at("03:00")).int_at("id")
    for (id, minutes) in [(both, 65), (request(olga, "shop", "02:00", "03:00"), 60)] {
      assessment = olga.get("/windows/{id}/assessment")
      expect assessment.text_at("verdict") == "clash"
      expect assessment.int_at("at_risk.0.outage_minutes") == minutes
      expect assessment.json_at("at_risk.0.outages.0.responsible_windows") == "[{id}]"
      expect assessment.json_at("next_safe_slot") == "null"
    }
  })
}

test "a request whose start has passed is offered a slot that's still to come" {
  with_server(() => {
    mia = hire("mia", :manager)
    record_shop(mia)
    id = send_request(mia, ["web-1"], "2027-03-01T09:01:00Z", "2027-03-01T10:01:00Z").int_at("id")
    wait(2m)
    assessment = mia.get("/windows/{id}/assessment")
    expect assessment.text_at("verdict") == "too_late"
    expect assessment.json_at("next_safe_slot")
      == `{"starts_at":"2027-03-01T09:03:00Z","ends_at":"2027-03-01T10:03:00Z"}`
  })
}
