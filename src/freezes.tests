import keys
import server/scenarios
import ./march { freeze, record_estate }
import ./scene { admin, hire, is_refused, with_server }

with scenarios
with Keys, keys.KeyChecks = scene.test_keys()

test "a manager adds and lifts freezes, and any role lists them" {
  with_server(() => {
    (eve, olga, mia) = (hire("eve", :engineer), hire("olga", :owner), hire("mia", :manager))
    record_estate()
    named = freeze(mia, ["shop", "shop"], "03-03T00:00", "03-06T00:00")
    expect named.status() == 201 and named.json_at("services") == `["shop"]`
    everything = freeze(mia, none, "03-05T00:00", "03-07T00:00")
    expect everything.body
      == `{"id":2,"title":"Sale","starts_at":"2040-03-05T00:00:00Z","ends_at":"2040-03-07T00:00:00Z"}`

    expect freeze(olga, none, "03-05T00:00", "03-07T00:00").status() == 403
    expect olga.delete("/freezes/1").status() == 403
    expect olga.get("/freezes").json_at("items") == "[{named.body},{everything.body}]"
    next = eve.get("/freezes?limit=1").text_at("next")
    expect eve.get("/freezes?after={next}").json_at("items") == "[{everything.body}]"

    expect mia.delete("/freezes/1").status() == 204 and mia.delete("/freezes/1").status() == 404
    expect eve.get("/freezes").json_at("items") == "[{everything.body}]"
  })
}

test "a freeze is checked like a window, except that it may have begun" {
  with_server(() => {
    record_estate()
    expect is_refused(
      freeze(admin(), ["web-9"], "03-03T00:00", "03-06T00:00"),
      422,
      "unknown_service",
    )
    expect freeze(admin(), [], "03-03T00:00", "03-06T00:00").status() == 400
    expect freeze(admin(), none, "03-03T00:00", "03-03T00:00").status() == 400

    begun = `{"title":"Sale","starts_at":"2020-01-01T00:00:00Z","ends_at":"2040-01-01T00:00:00Z"}`
    expect admin().post("/freezes", begun.replace("Sale", "")).status() == 400
    expect admin().post("/freezes", begun.replace("00Z", "30Z")).status() == 400
    expect admin().post("/freezes", begun).status() == 201
    expect admin().get("/freezes").int_at("items.size") == 1
  })
}
