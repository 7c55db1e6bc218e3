// Helpers for the tests that run the real server beside an empty database, on a simulated network
// and clock. That clock starts on 2027-03-01, just after 09:00 UTC.
import json { Json }
import keys { FakeKeys }
import sql
import time { Timestamp }
import server/db { Schema }
import server/scenarios { Reply, TestClient, as_user, kill, start, wait }
import server/test_db
import ./access { Role }
import ./core/catalog { Name }
import ./database
import ./main as server

// ## The server and its callers

const admin_token: Str = "the admin's token for tests"

// The test database accepts any client, so its password is empty.
pub fn test_keys() -> FakeKeys {
  FakeKeys.with_keys([("DATABASE_URL", "".bytes), ("ADMIN_TOKEN", admin_token.bytes)])
}

pub fn with_server(scene: fn()) { test_db.run(server.main, database.Migrations.steps, scene) }

// The database starts with these rows. An older build's has only had some of the migrations.
pub fn with_saved_rows(
  inserts: [Sql],
  migrated: [db.Step] = database.Migrations.steps,
  scene: fn(),
) {
  test_db.run(server.main, migrated, inserts: inserts, scene: scene)
}

pub fn with_token(name: Str, token: Str) -> TestClient {
  as_user(name).with_header("authorization", "Bearer {token}")
}

pub fn admin() -> TestClient { with_token("admin", admin_token) }

pub fn hire(name: Str, role: Role) -> TestClient {
  body = json.object().text("name", name).text("role", role.name).finish()
  id = admin().post("/accounts", body).int_at("id")
  with_token(name, admin().post("/accounts/{id}/token", "").text_at("token"))
}

// ## Times

// Most work is planned for 2040, when March 3 is a Saturday. A "date" here is a time in that year,
// written like "03-05T12:00".
pub fn at(date: Str) -> Text { "2040-{date}:00Z" }

// A time on the day that the scene begins, such as "10:00".
pub fn today(time: Str) -> Text { "2027-03-01T{time}:00Z" }

pub const scene_start = 1_803_891_600  // 2027-03-01T09:00:00Z

pub fn minutes_in(minutes: Int) -> Text {
  Timestamp.of(Moment.from_seconds(scene_start + 60 * minutes)).text()
}

// The server is stopped meanwhile, so that it doesn't run thirteen years of its timers.
pub fn wait_until(date: Str) {
  kill()
  wait(Moment.from_seconds(Timestamp.parse(at(date)).to_parts().0) - Clock.now())
  start([])
}

// ## Services

pub fn record(
  client: TestClient,
  name: Str,
  restart_minutes: Int = 0,
  needs: Str = "[]",
  protected: Bool = false,
  hours: Str? = none,
) -> Reply {
  rest: Text = if hours is some(given) { ",\"hours\":{given}" } else { "" }
  client.put(
    "/services/{name}",
    "\{\"protected\":{protected},\"restart_minutes\":{restart_minutes},\"needs\":{needs}{rest}}",
  )
}

pub fn rename(client: TestClient, name: Str, new_name: Str) -> Reply {
  client.post("/services/{name}/rename", json.object().text("name", new_name).finish())
}

pub const saturday_nights: Str =
  `{"zone":"UTC","weekly":[{"day":"sat","from":"22:00","until":"02:00"}]}`

pub const the_switch: Str = `[{"members":["switch"]}]`
pub const two_web_servers: Str = `[{"members":["web-1","web-2","web-3"],"at_least":2}]`

// The admin adds a service that needs nothing, and restarts at once.
pub fn record_plain(name: Str) { expect record(admin(), name).status() == 201 }

// The protected "shop", which can spare any one of its servers. If one of those needs the "switch",
// there's that too.
pub data Shop {
  servers: List<(Text, Int)>,  // Each one's name and restart time.
  on_switch: Text? = none,
  switch_restart: Int = 0,
}

pub const web_1_on_switch = Shop {
  servers: [("web-1", 10), ("web-2", 10), ("web-3", 10)],
  on_switch: "web-1",
}

pub const web_3_on_switch = Shop {
  servers: [("web-1", 5), ("web-2", 5), ("web-3", 5)],
  on_switch: "web-3",
  switch_restart: 10,
}

pub const w1_or_w2 = Shop { servers: [("w1", 0), ("w2", 0)] }

pub fn record_shop(owner: TestClient, shop: Shop, server_hours: Str? = none) {
  if shop.on_switch is not none {
    expect record(owner, "switch", shop.switch_restart).status() == 201
  }

  for (name, restart_minutes) in shop.servers {
    needs = if shop.on_switch == name { the_switch } else { "[]" }
    expect record(owner, name, restart_minutes, needs, hours: server_hours).status() == 201
  }

  members = shop.servers.map(((name, _)) => name)
  group = json.object().put("members", members).put("at_least", members.size - 1).finish()
  expect record(owner, "shop", 0, "[{group}]", protected: true).status() == 201
}

// ## Windows and freezes
// The `send_` helpers take times just as they're sent. The others take dates, as `at` does.

data Body is Json {
  title: Text,
  services: List<Name>?,
  starts_at: Text,
  ends_at: Text,
  latest_end: Text? = none,
}

pub fn send_request(
  client: TestClient,
  services: List<Name>,
  starts_at: Str,
  ends_at: Str,
  latest_end: Text? = none,
) -> Reply {
  body = Body { title: "Patching", services, starts_at, ends_at, latest_end }
  client.post("/windows", json.encode(body))
}

// Returns the window's id.
pub fn request(
  service: Str,
  from: Str,
  until: Str,
  latest_end: Str? = none,
  by: TestClient = admin(),
) -> Int {
  send_request(by, [service], at(from), at(until), latest_end.map(date => at(date))).int_at("id")
}

pub fn send_freeze(
  client: TestClient,
  services: List<Name>?,
  starts_at: Str,
  ends_at: Str,
) -> Reply {
  client.post("/freezes", json.encode(Body { title: "Sale", services, starts_at, ends_at }))
}

pub fn freeze(client: TestClient, services: List<Name>?, from: Str, until: Str) -> Reply {
  send_freeze(client, services, at(from), at(until))
}

// Sends an action such as "approve" or "cancel".
pub fn act(client: TestClient, action: Str, id: Int) -> Reply {
  client.post("/windows/{id}/{action}", "")
}

pub fn send_batch(client: TestClient, ids: List<Int>, preview: Bool = false) -> Reply {
  body = json.object().put("windows", ids)
  client.post("/schedule", (if preview { body.put("preview", true) } else { body }).finish())
}

// ## Reading back

pub fn is_refused(reply: Reply, status: Int, code: Str) -> Bool {
  reply.status() == status and reply.text_at("code") == code
}

pub fn is_bad_field(reply: Reply, field: Str) -> Bool {
  reply.status() == 400 and reply.text_at("field") == field
}

// All that's saved, as the lists show it.
pub fn everything() -> Text {
  ["/accounts", "/services", "/windows", "/freezes"].map(path => admin().get(path).body).join("\n")
}

pub fn assessment(id: Int) -> Reply { admin().get("/windows/{id}/assessment") }

pub fn status_of(id: Int) -> Text { admin().get("/windows/{id}").text_at("status") }

// The JSON of a `next_safe_slot` between these dates.
pub fn slot(from: Str, until: Str) -> Text {
  json.object().text("starts_at", at(from)).text("ends_at", at(until)).finish()
}

// ## Writes that go around the server

// Another program approves the window, with no check.
pub fn force_approval(id: Int) {
  with db.Pool = db.new_pool(), db.Db = test_db.of_scene() {
    _ = db.execute(
      db.unchecked("update maintenance_window set status = 'approved' where id = {id}")
    )
  }
}

// Another program, or an older build, deletes the service with no check.
pub fn force_deletion(name: Str) {
  with db.Pool = db.new_pool(), db.Db = test_db.of_scene() {
    _ = db.execute(db.unchecked("delete from service where name = {name}"))
  }
}
