// Helpers for the tests that run the real server beside an empty database, on a simulated network
// and clock. That clock starts on 2027-03-01, just after 09:00 UTC.
import json
import keys { FakeKeys }
import sql
import server/db { Schema }
import server/scenarios { Reply, TestClient, as_user }
import server/test_db
import ./access { Role }
import ./database
import ./main as server

const admin_token: Str = "the admin's token for tests"

// The test database accepts any client, so its password is empty.
pub fn test_keys() -> FakeKeys {
  FakeKeys.with_keys([("DATABASE_URL", "".bytes), ("ADMIN_TOKEN", admin_token.bytes)])
}

pub fn with_server(scene: fn()) { test_db.run(server.main, database.Migrations.steps, scene) }

// The database starts with these rows. An older build's has only had some of the migrations.
pub fn with_saved_rows(
  inserts: [Sql],
  migrated: [db.Step] = database.Migrations.steps,
  scene: fn(),
) {
  test_db.run(server.main, migrated, inserts: inserts, scene: scene)
}

pub fn with_token(name: Str, token: Str) -> TestClient {
  as_user(name).with_header("authorization", "Bearer {token}")
}

pub fn admin() -> TestClient { with_token("admin", admin_token) }

pub fn hire(name: Str, role: Role) -> TestClient {
  body = json.object().text("name", name).text("role", role.name).finish()
  id = admin().post("/accounts", body).int_at("id")
  with_token(name, admin().post("/accounts/{id}/token", "").text_at("token"))
}

pub fn record(
  client: TestClient,
  name: Str,
  restart_minutes: Int = 0,
  needs: Str = "[]",
  protected: Bool = false,
  hours: Str? = none,
) -> Reply {
  rest: Text = if hours is some(given) { ",\"hours\":{given}" } else { "" }
  client.put(
    "/services/{name}",
    "\{\"protected\":{protected},\"restart_minutes\":{restart_minutes},\"needs\":{needs}{rest}}",
  )
}

pub fn rename(client: TestClient, name: Str, new_name: Str) -> Reply {
  client.post("/services/{name}/rename", json.object().text("name", new_name).finish())
}

pub const saturday_nights: Str =
  `{"zone":"UTC","weekly":[{"day":"sat","from":"22:00","until":"02:00"}]}`

pub const two_web_servers: Str = `[{"members":["web-1","web-2","web-3"],"at_least":2}]`

// The shop needs any two of three web servers, and only web-3 needs the switch.
pub fn record_shop(owner: TestClient) {
  expect record(owner, "switch", 10).status() == 201
  expect record(owner, "web-1", 5).status() == 201
  expect record(owner, "web-2", 5).status() == 201
  expect record(owner, "web-3", 5, `[{"members":["switch"]}]`).status() == 201
  expect record(owner, "shop", 0, two_web_servers, protected: true).status() == 201
}

pub fn is_refused(reply: Reply, status: Int, code: Str) -> Bool {
  reply.status() == status and reply.text_at("code") == code
}

// All that's saved, as the lists show it.
pub fn everything() -> Text {
  ["/accounts", "/services", "/windows", "/freezes"].map(path => admin().get(path).body).join("\n")
}

pub fn today(time: Str) -> Text { "2027-03-01T{time}:00Z" }

// A time on the day after the scene begins.
pub fn at(time: Str) -> Text { "2027-03-02T{time}:00Z" }

pub fn send_request(
  client: TestClient,
  services: List<Text>,
  starts_at: Str,
  ends_at: Str,
) -> Reply {
  body = json.object().text("title", "Patching").put("services", services)
  client.post("/windows", body.text("starts_at", starts_at).text("ends_at", ends_at).finish())
}

// Returns the window's id.
pub fn request(client: TestClient, service: Str, start: Str, end: Str) -> Int {
  send_request(client, [service], at(start), at(end)).int_at("id")
}

// Sends an action such as "approve" or "cancel".
pub fn act(client: TestClient, action: Str, id: Int) -> Reply {
  client.post("/windows/{id}/{action}", "")
}

pub fn send_batch(client: TestClient, ids: List<Int>, preview: Bool = false) -> Reply {
  body = json.object().put("windows", ids)
  client.post("/schedule", (if preview { body.put("preview", true) } else { body }).finish())
}

// Another program approves the window, with no check.
pub fn force_approval(id: Int) {
  with db.Pool = db.new_pool(), db.Db = test_db.of_scene() {
    _ = db.execute(
      db.unchecked("update maintenance_window set status = 'approved' where id = {id}")
    )
  }
}

// Another program, or an older build, deletes the service with no check.
pub fn force_deletion(name: Str) {
  with db.Pool = db.new_pool(), db.Db = test_db.of_scene() {
    _ = db.execute(db.unchecked("delete from service where name = {name}"))
  }
}
