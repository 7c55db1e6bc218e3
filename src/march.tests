// Helpers for the scenes about hours, freezes and scheduling. Times are written like "03-05T12:00",
// and are in 2040, when March 3 is a Saturday.
import json
import time { Timestamp }
import server/scenarios { Reply, TestClient, kill, start, wait }
import ./scene { act, admin, record }

pub fn at(time: Str) -> Text { "2040-{time}:00Z" }

// The server is stopped meanwhile, so that it doesn't run thirteen years of its timers.
pub fn wait_until(time: Str) {
  kill()
  wait(Moment.from_seconds(Timestamp.parse(at(time)).to_parts().0) - Clock.now())
  start([])
}

// The shop needs any two of three web servers, and only web-1 needs the switch.
pub fn record_estate(web_hours: Str? = none) {
  for name in ["switch", "printer", "db"] { expect record(admin(), name).status() == 201 }
  for (name, needs) in [("web-1", `[{"members":["switch"]}]`), ("web-2", "[]"), ("web-3", "[]")] {
    expect record(admin(), name, 10, needs, hours: web_hours).status() == 201
  }

  expect record(admin(), "shop", 0, scene.two_web_servers, protected: true).status() == 201
}

pub fn send_request(service: Text, from: Str, until: Str, latest_end: Str? = none) -> Reply {
  var body = json.object().text("title", "Patching").put("services", List.filled(1, service))
  if latest_end is some(time) { body = body.text("latest_end", at(time)) }
  admin().post("/windows", body.text("starts_at", at(from)).text("ends_at", at(until)).finish())
}

// Returns the window's id.
pub fn request(service: Text, from: Str, until: Str, latest_end: Str? = none) -> Int {
  send_request(service, from, until, latest_end).int_at("id")
}

pub fn freeze(client: TestClient, services: List<Text>?, from: Str, until: Str) -> Reply {
  var body =
    json.object().text("title", "Sale").text("starts_at", at(from)).text("ends_at", at(until))
  if services is some(names) { body = body.put("services", names) }
  client.post("/freezes", body.finish())
}

pub fn assessment(id: Int) -> Reply { admin().get("/windows/{id}/assessment") }

pub fn slot(from: Str, until: Str) -> Text {
  json.object().text("starts_at", at(from)).text("ends_at", at(until)).finish()
}

pub fn status_of(id: Int) -> Text { admin().get("/windows/{id}").text_at("status") }
