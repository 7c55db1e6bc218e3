import json
import keys
import tasks
import server/scenarios { Reply, TestClient }
import ./scene {
  act, admin, assessment, at, force_approval, freeze, hire, is_refused, record_plain, record_shop,
  request, saturday_nights, send_batch, slot, w1_or_w2, wait_until, web_1_on_switch, with_server,
}

with scenarios
with Keys, keys.KeyChecks = scene.test_keys()

fn reply_of(placed: List<(Int, Text, Text)>, unplaced: List<Int>) -> Text {
  entries = placed.map(((id, from, until)) => {
    json.object().put("id", id).text("starts_at", at(from)).text("ends_at", at(until)).finish()
  })

  json.object().raw("placed", "[{entries.join(",")}]").put("unplaced", unplaced).finish()
}

fn request_six() {
  record_shop(admin(), web_1_on_switch, saturday_nights)
  _ = request("web-1", "03-03T22:00", "03-03T23:00", "03-31T00:00")
  _ = request("web-2", "03-03T22:00", "03-03T23:00", "03-31T00:00")
  _ = request("web-3", "03-03T23:10", "03-04T00:10")
  _ = request("web-2", "03-03T22:00", "03-04T00:00", "03-11T00:00")
  _ = request("web-3", "03-03T22:00", "03-03T23:50", "03-11T01:59")
  _ = request("web-2", "03-03T22:30", "03-03T23:00")
}

const four_of_six: List<(Int, Text, Text)> = [
  (1, "03-03T22:00", "03-03T23:00"),
  (2, "03-04T00:20", "03-04T01:20"),
  (3, "03-03T23:10", "03-04T00:10"),
  (4, "03-10T22:00", "03-11T00:00"),
]

test "a preview keeps the requests that fit, moves the rest in order, and saves nothing" {
  with_server(() => {
    request_six()
    before = admin().get("/windows").body
    expect send_batch(admin(), [2, 1], preview: true).body
      == reply_of([(2, "03-03T22:00", "03-03T23:00"), (1, "03-03T23:10", "03-04T00:10")], [])
    expect send_batch(admin(), [1, 2, 3, 4, 5, 6], preview: true).body
      == reply_of(four_of_six, [5, 6])
    expect admin().get("/windows").body == before
  })
}

test "scheduling saves what it placed, leaves the rest, and can be repeated" {
  with_server(() => {
    mia = hire("mia", :manager)
    request_six()
    unplaced = [5, 6].map(id => mia.get("/windows/{id}").body)
    expect send_batch(mia, [1, 2, 3, 4, 5, 6]).body == reply_of(four_of_six, [5, 6])
    for (id, from, until) in four_of_six {
      window = mia.get("/windows/{id}")
      expect window.text_at("status") == "approved" and window.int_at("decided_by") == 2
      expect window.text_at("starts_at") == at(from) and window.text_at("ends_at") == at(until)
    }

    expect [5, 6].map(id => mia.get("/windows/{id}").body) == unplaced
    expect assessment(5).json_at("next_safe_slot") == slot("03-11T00:10", "03-11T02:00")

    saved = mia.get("/windows").body
    expect send_batch(admin(), [1, 2, 3, 4, 5, 6]).body == reply_of(four_of_six, [5, 6])
    expect mia.get("/windows").body == saved
  })
}

test "approving a window that was scheduled keeps its new time, and who decided it" {
  with_server(() => {
    (mia, max) = (hire("mia", :manager), hire("max", :manager))
    record_shop(mia, w1_or_w2)
    _ = request("w1", "03-05T12:00", "03-05T13:00", by: mia)
    _ = request("w2", "03-05T12:00", "03-05T13:00", "03-05T14:00", by: mia)
    expect send_batch(mia, [1, 2]).body
      == reply_of([(1, "03-05T12:00", "03-05T13:00"), (2, "03-05T13:00", "03-05T14:00")], [])

    window = act(max, "approve", 2)
    expect window.status() == 200 and window.int_at("decided_by") == 2
    expect window.text_at("starts_at") == at("03-05T13:00")
    expect window.text_at("ends_at") == at("03-05T14:00")
    expect window.text_at("latest_end") == at("03-05T14:00")
  })
}

test "a call is refused whole, for its role, its fields, an unknown id or a withdrawn window" {
  with_server(() => {
    request_six()
    expect act(admin(), "cancel", 6).status() == 200
    record_plain("printer")
    expect request("printer", "03-05T12:00", "03-05T13:00") == 7

    expect send_batch(hire("olga", :owner), [7]).status() == 403
    expect send_batch(admin(), []).status() == 400 and send_batch(admin(), [5, 5]).status() == 400
    expect send_batch(admin(), List.filled_by(1001, id => id)).status() == 400
    expect admin().post("/schedule", `{"windows":[7],"preview":"yes"}`).status() == 400
    expect send_batch(admin(), List.filled_by(1000, id => id)).status() == 404
    expect send_batch(admin(), [7, 6, 999]).status() == 404
    expect is_refused(send_batch(admin(), [7, 6]), 409, "closed")
    expect admin().get("/windows/7").text_at("status") == "requested"
  })
}

fn request_two_that_are_too_late() {
  record_shop(admin(), web_1_on_switch)
  record_plain("printer")
  _ = request("printer", "03-05T12:00", "03-05T13:00", "03-05T18:00")
  _ = request("printer", "03-05T12:00", "03-05T13:00")
  wait_until("03-05T12:30")
}

test "a request that's too late is moved to the next minute, if it has a latest_end" {
  with_server(() => {
    request_two_that_are_too_late()
    expect send_batch(admin(), [1, 2]).body == reply_of([(1, "03-05T12:31", "03-05T13:31")], [2])
  })
}

test "nothing is scheduled or previewed while the approved windows clash" {
  with_server(() => {
    request_two_that_are_too_late()
    for name in ["web-1", "web-2"] { force_approval(request(name, "03-06T12:00", "03-06T13:00")) }

    for preview in [false, true] {
      refusal = send_batch(admin(), [1, 2], preview)
      expect is_refused(refusal, 409, "blocked")
      expect refusal.json_at("at_risk.0.outages.0.responsible_windows") == "[3,4]"
    }

    expect is_refused(send_batch(admin(), [3]), 409, "blocked")
    expect act(admin(), "reject", 2).status() == 200
    expect is_refused(send_batch(admin(), [1, 2]), 409, "closed")
  })
}

test "of scheduling a request and freezing its time at once, just one takes effect" {
  first = each(0, 1)
  with_server(() => {
    (mia, max) = (hire("mia", :manager), hire("max", :manager))
    record_shop(admin(), web_1_on_switch)
    id = request("web-1", "03-05T12:00", "03-05T13:00")
    replies = tasks.map_index(2, turn => {
      if turn == first {
        send_batch(mia, [id])
      } else {
        freeze(max, ["shop"], "03-05T00:00", "03-06T00:00")
      }
    })

    is_placed = replies[first].int_at("placed.size") == 1
    expect replies[1 - first].status() == if is_placed { 409 } else { 201 }
    expect (mia.get("/windows/{id}").text_at("status") == "approved") == is_placed
    expect mia.get("/freezes").int_at("items.size") == Int(not is_placed)
  })
}

test "a schedule is saved whole or not at all, even if replies are lost" {
  set_time_limit(120s)
  with_server(() => {
    request_six()
    _ = simulate(only: [:lost_reply], () => send_batch(admin(), [1, 2, 3, 4, 5, 6]))
    expect admin().get("/windows?status=approved").int_at("items.size") is 0 | 4
    expect send_batch(admin(), [1, 2, 3, 4, 5, 6]).body == reply_of(four_of_six, [5, 6])
  })
}
