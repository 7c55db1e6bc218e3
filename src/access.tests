import keys
import server/access_test { Customer }
import server/scenarios
import server/test_db
import ./march
import ./scene { act, admin, hire, request, with_server }

with scenarios
with Keys, keys.KeyChecks = scene.test_keys()

fn set_up_team(name: Str) -> Customer {
  manager = hire("{name}-manager", :manager)
  owner = hire("{name}-owner", :owner)
  engineer = hire("{name}-engineer", :engineer)

  manager_id = scene.record(manager, "{name}-db").int_at("owner_id")
  expect scene.record(manager, "{name}-extra").status() == 201
  expect scene.rename(manager, "{name}-extra", "{name}-spare").status() == 200
  shop: Text = "{name}-shop"
  expect scene.record(owner, shop, protected: true).status() == 201
  expect manager.put("/services/{name}-db/owner", "\{\"owner_id\":{manager_id}}").status() == 204

  planned = request(manager, "{name}-db", "02:00", "03:00")
  expect scene.send_batch(manager, [planned], preview: true).status() == 200
  _ = request(engineer, "{name}-db", "02:00", "03:00")
  running = scene.send_request(manager, ["{name}-db"], "2027-03-01T09:00:00Z", scene.at("01:00"))
  expect act(manager, "approve", running.int_at("id")).status() == 200
  expect march.freeze(manager, [shop], "03-03T00:00", "03-06T00:00").status() == 201

  Customer {
    people: [manager, owner, engineer],
    staff: [admin()],
    staff_only: ["POST PUT PATCH DELETE /accounts/*"],
    refused: [
      (engineer, "POST PUT DELETE /* except /windows /windows/:id/cancel /windows/:id/finish"),
      (
        owner,
        "POST PUT DELETE /* except /windows /windows/:id/cancel /windows/:id/finish /services/:name",
      ),
    ],
    never_changes: [
      ([owner, engineer], "select * from service where owner_id = {manager_id}"),
      ([owner, engineer], "select protected from service where name = {shop}"),
      ([owner, engineer], "select * from maintenance_window where requested_by = {manager_id}"),
      ([owner, engineer], "select * from change_freeze"),
    ],
    never_sees: [
      ([manager, owner, engineer], "select encode(token_hash, 'hex') from account"),
      ([manager, owner, engineer], "select encode(token_hash, 'base64') from account"),
    ],
  }
}

// The teams share everything, so this only tests the roles. It finds any route that's added later.
test "no route lets a role do more than it may" {
  set_time_limit(5m)
  access_test.run(with_server, set_up_team, [:shared("/*")], read_rows: test_db.rows)
}
