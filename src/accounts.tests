import keys
import server/scenarios
import ./scene { admin, is_refused, with_server }

with scenarios
with Keys, keys.KeyChecks = scene.test_keys()

test "the first admin's token is a setting, so a call can't replace it" {
  with_server(() => {
    expect is_refused(admin().post("/accounts/1/token", ""), 409, "token_is_a_setting")
  })
}
