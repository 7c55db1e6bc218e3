import keys
import server/access_test { Customer }
import server/scenarios
import server/test_db
import ./core/catalog { Name }
import ./scene {
  act, admin, at, freeze, hire, record, rename, request, send_batch, send_request, today,
  with_server,
}

with scenarios
with Keys, keys.KeyChecks = scene.test_keys()

fn set_up_team(name: Str) -> Customer {
  manager = hire("{name}-manager", :manager)
  owner = hire("{name}-owner", :owner)
  engineer = hire("{name}-engineer", :engineer)

  manager_id = record(manager, "{name}-db").int_at("owner_id")
  expect record(manager, "{name}-extra").status() == 201
  expect rename(manager, "{name}-extra", "{name}-spare").status() == 200
  shop: Name = "{name}-shop"
  expect record(owner, shop, protected: true).status() == 201
  expect manager.put("/services/{name}-db/owner", "\{\"owner_id\":{manager_id}}").status() == 204

  planned = request("{name}-db", "03-02T02:00", "03-02T03:00", by: manager)
  expect send_batch(manager, [planned], preview: true).status() == 200
  _ = request("{name}-db", "03-02T02:00", "03-02T03:00", by: engineer)
  running = send_request(manager, ["{name}-db"], today("09:00"), at("03-02T01:00"))
  expect act(manager, "approve", running.int_at("id")).status() == 200
  expect freeze(manager, [shop], "03-03T00:00", "03-06T00:00").status() == 201

  Customer {
    people: [manager, owner, engineer],
    staff: [admin()],
    staff_only: ["POST PUT PATCH DELETE /accounts/*"],
    refused: [
      (engineer, "POST PUT DELETE /* except /windows /windows/:id/cancel /windows/:id/finish"),
      (
        owner,
        "POST PUT DELETE /* except /windows /windows/:id/cancel /windows/:id/finish /services/:name",
      ),
    ],
    never_changes: [
      ([owner, engineer], "select * from service where owner_id = {manager_id}"),
      ([owner, engineer], "select protected from service where name = {shop}"),
      ([owner, engineer], "select * from maintenance_window where requested_by = {manager_id}"),
      ([owner, engineer], "select * from change_freeze"),
    ],
    never_sees: [
      ([manager, owner, engineer], "select encode(token_hash, 'hex') from account"),
      ([manager, owner, engineer], "select encode(token_hash, 'base64') from account"),
    ],
  }
}

// The teams share everything, so this only tests the roles. It finds any route that's added later.
test "no route lets a role do more than it may" {
  set_time_limit(5m)
  access_test.run(with_server, set_up_team, [:shared("/*")], read_rows: test_db.rows)
}
