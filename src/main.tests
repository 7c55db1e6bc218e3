import server/scenarios { anonymous }
import ./scene { admin, hire, with_server }

with scenarios
with Keys, KeyChecks = scene.test_keys()

test "only an admin hands out tokens, and a new token ends the last one" {
  with_server(() => {
    mia = hire("mia", :manager)
    expect anonymous().post("/accounts/2/token", "").status() == 401
    expect mia.post("/accounts", `{"name":"max","role":"admin"}`).status() == 403
    expect mia.post("/accounts/2/token", "").status() == 403
    expect admin().post("/accounts/2/token", "").status() == 201
    expect mia.post("/accounts/2/token", "").status() == 401
  })
}
