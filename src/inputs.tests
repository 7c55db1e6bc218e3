import keys
import server/scenarios { anonymous }
import ./scene {
  act, admin, assessment, at, everything, hire, is_bad_field, is_refused, record, record_plain,
  record_shop, request, saturday_nights, slot, status_of, w1_or_w2, wait_until, with_server,
}

with scenarios
with Keys, keys.KeyChecks = scene.test_keys()

test "a call that asks for a preview in the wrong way is refused, and changes nothing" {
  with_server(() => {
    (mia, eve) = (hire("mia", :manager), hire("eve", :engineer))
    for name in ["lab", "spare"] { expect record(mia, name).status() == 201 }
    id = request("lab", "03-05T12:00", "03-05T14:00")
    for (path, body) in [
      ("/schedule?preview=true", `{"windows": [1]}`),
      ("/windows/1/approve?preview=true", ""),
      ("/windows/1/approve", `{"preview": true}`),
      ("/windows/1/reject", `{"preview": true}`),
      ("/windows/1/cancel", "junk"),
    ] {
      expect mia.post(path, body).status() == 400 and status_of(id) == "requested"
    }

    expect anonymous().post("/windows/1/approve?preview=true", "").status() == 401
    expect eve.post("/windows/1/approve?preview=true", "").status() == 403
    expect mia.delete("/services/spare?preview=true").status() == 400
    expect mia.get("/services/spare?preview=true").status() == 200
    expect mia.post("/windows/1/approve", `{}`).status() == 200
  })
}

test "finishing a window at a later time is refused, and its spare stays needed" {
  with_server(() => {
    record_shop(admin(), w1_or_w2)
    expect act(admin(), "approve", request("w1", "03-05T12:00", "03-05T14:00")).status() == 200

    wait_until("03-05T12:10")
    expect admin().post("/windows/1/finish", `{"ends_at": "2040-03-05T13:10:00Z"}`).status() == 400
    expect admin().get("/windows/1").text_at("ends_at") == at("03-05T14:00")

    refusal = act(admin(), "approve", request("w2", "03-05T12:15", "03-05T12:45"))
    expect is_refused(refusal, 409, "clash")
    expect refusal.json_at("next_safe_slot") == slot("03-05T14:00", "03-05T14:30")
    expect act(admin(), "finish", 1).text_at("ends_at") == at("03-05T12:11")
  })
}

test "every route that writes refuses any query, and any body that it wouldn't use" {
  with_server(() => {
    work = `{"title":"Patching","services":["lab"],`
      + `"starts_at":"2027-03-01T09:00:00Z","ends_at":"2027-03-01T10:00:00Z"}`
    calls: List<(Text, Text, Text)> = [
      ("POST", "/accounts", `{"name":"olga","role":"owner"}`),
      ("POST", "/accounts/2/token", `{}`),
      ("PUT", "/services/lab", `{"protected":false,"restart_minutes":0,"needs":[]}`),
      ("PUT", "/services/old", `{"protected":false,"restart_minutes":0,"needs":[]}`),
      ("PUT", "/services/old/owner", `{"owner_id":2}`),
      ("POST", "/services/old/rename", `{"name":"new"}`),
      ("DELETE", "/services/new", `{}`),
      ("POST", "/freezes", work),
      ("DELETE", "/freezes/1", `{}`),
      ("POST", "/windows", work),
      ("POST", "/windows/1/cancel", `{}`),
      ("POST", "/windows", work),
      ("POST", "/windows/2/reject", `{}`),
      ("POST", "/windows", work),
      ("POST", "/windows/3/approve", ` { } `),
      ("POST", "/windows/3/finish", `{}`),
      ("POST", "/windows", work),
      ("POST", "/schedule", `{"windows":[4]}`),
    ]
    for (method, path, body) in calls {
      before = everything()
      for query in ["preview=true", "preview=", "preview", "=", "%zz"] {
        expect admin().call(method, "{path}?{query}", body).status() == 400
      }

      with_extra = body.replace("}", `,"extra":null}`).replace(`{,`, `{`)
      for other in [with_extra[..], `{}{}`, "[]", "null", "junk", " "] {
        expect admin().call(method, path, other).status() == 400
        expect admin().call(method, path, other, :form).status() == 400
      }

      expect everything() == before
      expect admin().call(method, "{path}?", body).status() is 200 | 201 | 204
    }
  })
}

test "a repeated field is refused, and so is an unknown one at any depth" {
  with_server(() => {
    mia = hire("mia", :manager)
    record_shop(mia, w1_or_w2)
    record_plain("lab")
    id = request("lab", "03-05T12:00", "03-05T13:00", by: mia)
    expect mia.post("/schedule", `{"windows":[1],"preview":true,"preview":false}`).status() == 400
    expect status_of(id) == "requested"

    in_group = record(mia, "blog", 0, `[{"members":["w1","w2"],"atleast":1}]`)
    expect is_bad_field(in_group, "needs[0].atleast")
    hours = saturday_nights.replace(`"day"`, `"zone":"UTC","day"`)
    expect is_bad_field(record(mia, "blog", hours: hours), "hours.weekly[0].zone")
    expect mia.get("/services/blog").status() == 404
  })
}

test "a name, a restart, a title and a body may each reach its limit, but not pass it" {
  with_server(() => {
    mia = hire("mia", :manager)
    record_plain("lab")
    expect [100, 101].map(size => record(mia, "a".repeat(size)).status()) == [201, 400]
    expect [10_080, 10_081].map(minutes => record(mia, "db-{minutes}", minutes).status())
      == [201, 400]

    rest =
      `","services":["lab"],"starts_at":"2040-03-05T12:00:00Z","ends_at":"2040-03-05T13:00:00Z"}`
    titled = [200, 201].map(size => `{"title":"` + "é".repeat(size) + rest)
    expect titled.map(body => mia.post("/windows", body).status()) == [201, 400]

    description = `{"protected":false,"restart_minutes":0,"needs":[]}`
    padded = [262_144, 262_145].map(size => description.pad_end(size))
    expect padded.map(body => mia.put("/services/lab", body).status()) == [200, 413]
  })
}

test "a null for hours, a latest_end or a freeze's services counts as left out" {
  with_server(() => {
    mia = hire("mia", :manager)
    expect record(mia, "lab", hours: saturday_nights).status() == 201
    lab = mia.put(
      "/services/lab",
      `{"protected":false,"restart_minutes":0,"needs":[],"hours":null}`,
    )
    expect lab.status() == 200 and not lab.body.contains("hours")

    work = `{"title":"Patching","services":["lab"],"latest_end":null,`
      + `"starts_at":"2040-03-20T12:00:00Z","ends_at":"2040-03-20T13:00:00Z"}`
    window = mia.post("/windows", work)
    expect window.status() == 201 and not window.body.contains("latest_end")

    sale = `{"title":"Sale","services":null,`
      + `"starts_at":"2040-03-20T00:00:00Z","ends_at":"2040-03-21T00:00:00Z"}`
    frozen = mia.post("/freezes", sale)
    expect frozen.status() == 201 and not frozen.body.contains("services")

    report = assessment(window.int_at("id"))
    expect report.text_at("verdict") == "not_permitted" and report.json_at("freezes") == "[1]"
    expect report.json_at("next_safe_slot") == slot("03-21T00:00", "03-21T01:00")
  })
}
