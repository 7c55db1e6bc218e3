import keys
import server/scenarios { anonymous }
import ./scene {
  act, admin, at, everything, hire, is_refused, record, record_shop, request, slot, status_of,
  w1_or_w2, wait_until, with_server,
}

with scenarios
with Keys, keys.KeyChecks = scene.test_keys()

test "a call that asks for a preview in the wrong way is refused, and changes nothing" {
  with_server(() => {
    (mia, eve) = (hire("mia", :manager), hire("eve", :engineer))
    for name in ["lab", "spare"] { expect record(mia, name).status() == 201 }
    id = request("lab", "03-05T12:00", "03-05T14:00")
    for (path, body) in [
      ("/schedule?preview=true", `{"windows": [1]}`),
      ("/windows/1/approve?preview=true", ""),
      ("/windows/1/approve", `{"preview": true}`),
      ("/windows/1/reject", `{"preview": true}`),
      ("/windows/1/cancel", "junk"),
    ] {
      expect mia.post(path, body).status() == 400 and status_of(id) == "requested"
    }

    expect anonymous().post("/windows/1/approve?preview=true", "").status() == 401
    expect eve.post("/windows/1/approve?preview=true", "").status() == 403
    expect mia.delete("/services/spare?preview=true").status() == 400
    expect mia.get("/services/spare?preview=true").status() == 200
    expect mia.post("/windows/1/approve", `{}`).status() == 200
  })
}

test "finishing a window at a later time is refused, and its spare stays needed" {
  with_server(() => {
    record_shop(admin(), w1_or_w2)
    expect act(admin(), "approve", request("w1", "03-05T12:00", "03-05T14:00")).status() == 200

    wait_until("03-05T12:10")
    expect admin().post("/windows/1/finish", `{"ends_at": "2040-03-05T13:10:00Z"}`).status() == 400
    expect admin().get("/windows/1").text_at("ends_at") == at("03-05T14:00")

    refusal = act(admin(), "approve", request("w2", "03-05T12:15", "03-05T12:45"))
    expect is_refused(refusal, 409, "clash")
    expect refusal.json_at("next_safe_slot") == slot("03-05T14:00", "03-05T14:30")
    expect act(admin(), "finish", 1).text_at("ends_at") == at("03-05T12:11")
  })
}

test "every route that writes refuses any query, and any body that it wouldn't use" {
  with_server(() => {
    work = `{"title":"Patching","services":["lab"],`
      + `"starts_at":"2027-03-01T09:00:00Z","ends_at":"2027-03-01T10:00:00Z"}`
    calls: List<(Text, Text, Text)> = [
      ("POST", "/accounts", `{"name":"olga","role":"owner"}`),
      ("POST", "/accounts/2/token", `{}`),
      ("PUT", "/services/lab", `{"protected":false,"restart_minutes":0,"needs":[]}`),
      ("PUT", "/services/old", `{"protected":false,"restart_minutes":0,"needs":[]}`),
      ("PUT", "/services/old/owner", `{"owner_id":2}`),
      ("POST", "/services/old/rename", `{"name":"new"}`),
      ("DELETE", "/services/new", `{}`),
      ("POST", "/freezes", work),
      ("DELETE", "/freezes/1", `{}`),
      ("POST", "/windows", work),
      ("POST", "/windows/1/cancel", `{}`),
      ("POST", "/windows", work),
      ("POST", "/windows/2/reject", `{}`),
      ("POST", "/windows", work),
      ("POST", "/windows/3/approve", ` { } `),
      ("POST", "/windows/3/finish", `{}`),
      ("POST", "/windows", work),
      ("POST", "/schedule", `{"windows":[4]}`),
    ]
    for (method, path, body) in calls {
      before = everything()
      for query in ["preview=true", "preview=", "preview", "=", "%zz"] {
        expect admin().call(method, "{path}?{query}", body).status() == 400
      }

      with_extra = body.replace("}", `,"extra":null}`).replace(`{,`, `{`)
      for other in [with_extra[..], `{}{}`, "[]", "null", "junk", " "] {
        expect admin().call(method, path, other).status() == 400
        expect admin().call(method, path, other, :form).status() == 400
      }

      expect everything() == before
      expect admin().call(method, "{path}?", body).status() is 200 | 201 | 204
    }
  })
}
