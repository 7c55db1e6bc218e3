import keys
import sql
import server/scenarios { TestClient }
import server/test_db
import ./database
import ./main as server
import ./scene { admin, hire, is_refused, with_server, with_token }

with scenarios
with Keys, keys.KeyChecks = scene.test_keys()

test "the first admin's token is a setting, so a call can't replace it" {
  with_server(() => {
    expect is_refused(admin().post("/accounts/1/token", ""), 409, "token_is_a_setting")
  })
}

fn is_signed_in(client: TestClient) -> Bool { client.get("/services").status() != 401 }

test "of all the tokens that an account has had, only the latest works" {
  role = each(Role.all)
  id = each(1, 2)
  with_server(() => {
    hired = hire("ann", role)
    var clients: List<TestClient> = [if id == 1 { admin() } else { hired }]
    for _ in 0..2 {
      reply = admin().post("/accounts/{id}/token", "")
      if reply.status() == 201 { clients.push(with_token("next", reply.text_at("token"))) }
      for at, client in clients { expect is_signed_in(client) == (at == clients.size - 1) }
    }
  })
}

test "a token that's stored for the first admin doesn't work beside the setting" {
  inserts: List<Sql> = ["update account set token_hash = sha256('a token from an older build')"]
  test_db.run(server.main, database.Migrations.steps, inserts: inserts, scene: () => {
    expect not is_signed_in(with_token("old", "a token from an older build"))
    expect is_signed_in(admin())
  })
}
