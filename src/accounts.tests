import keys
import sql
import server/scenarios { TestClient }
import ./scene { admin, hire, is_refused, with_saved_rows, with_server, with_token }

with scenarios
with Keys, keys.KeyChecks = scene.test_keys()

test "the first admin's token is a setting, so a call can't replace it" {
  with_server(() => {
    expect is_refused(admin().post("/accounts/1/token", ""), 409, "token_is_a_setting")
  })
}

fn is_signed_in(client: TestClient) -> Bool { client.get("/services").status() != 401 }

test "of all the tokens that an account has had, only the latest works" {
  role = each(Role.all)
  id = each(1, 2)
  with_server(() => {
    hired = hire("ann", role)
    var clients: List<TestClient> = [if id == 1 { admin() } else { hired }]
    for _ in 0..2 {
      reply = admin().post("/accounts/{id}/token", "")
      if reply.status() == 201 { clients.push(with_token("next", reply.text_at("token"))) }
      for at, client in clients { expect is_signed_in(client) == (at == clients.size - 1) }
    }
  })
}

test "a token that's stored for the first admin doesn't work beside the setting" {
  inserts: List<Sql> = ["update account set token_hash = sha256('a token from an older build')"]
  with_saved_rows(inserts, () => {
    expect not is_signed_in(with_token("old", "a token from an older build"))
    expect is_signed_in(admin())
  })
}

test "any role can read each account's id, name and role, and nothing else" {
  with_server(() => {
    clients = [admin(), hire("olga", :owner), hire("eve", :engineer), hire("mia", :manager)]
    for client in clients {
      expect client.get("/accounts").json_at("items")
        == `[{"id":1,"name":"admin","role":"admin"},{"id":2,"name":"olga","role":"owner"},`
          + `{"id":3,"name":"eve","role":"engineer"},{"id":4,"name":"mia","role":"manager"}]`
      expect client.get("/accounts/2").body == `{"id":2,"name":"olga","role":"owner"}`
      expect client.get("/accounts/999").status() == 404
    }
  })
}

test "accounts are listed in order of id, 100 to a page" {
  inserts: List<Sql> = [
    "insert into account (name, role) select 'eve', 'engineer' from generate_series(2, 101)",
  ]
  with_saved_rows(inserts, () => {
    expect admin().post("/accounts/2/token", "").status() == 201  // This moves its row to the end.
    first = admin().get("/accounts")
    expect first.int_at("items.size") == 100
    for at in 0..100 { expect first.int_at("items.{at}.id") == at + 1 }
    expect admin().get("/accounts?after={first.text_at("next")}").json_at("items")
      == `[{"id":101,"name":"eve","role":"engineer"}]`
  })
}
