import json
import server/scenarios { anonymous }
import ./core/model { Estate, Work }
import ./scene { act, admin, hire, minutes_in, record, send_request, with_server }

with scenarios
with Keys, KeyChecks = scene.test_keys()

test "only an admin hands out tokens, and a new token ends the last one" {
  with_server(() => {
    mia = hire("mia", :manager)
    expect anonymous().post("/accounts/2/token", "").status() == 401
    expect mia.post("/accounts", `{"name":"max","role":"admin"}`).status() == 403
    expect mia.post("/accounts/2/token", "").status() == 403
    expect admin().post("/accounts/2/token", "").status() == 201
    expect mia.post("/accounts/2/token", "").status() == 401
  })
}

test "a stranger can read nothing but the health check" {
  with_server(() => {
    expect anonymous().get("/healthz").status() == 200
    for path in [
      "/services", "/services/a", "/windows", "/windows/1", "/windows/1/assessment", "/clashes",
      "/accounts", "/accounts/1", "/freezes",
    ] {
      expect anonymous().get(path).status() == 401
    }
  })
}

test "approvals, outage minutes and slots agree with the simulation" (estate: Estate) {
  set_time_limit(120s)
  definitions = estate.definitions()
  with_server(() => {
    for _, service in reverse definitions {
      needs = json.encode(service.needs)
      expect record(admin(), service.name, service.restart_minutes, needs, service.protected)
          .status()
        == 201
    }

    var approved = List<Work>()
    for work in estate.plan() {
      requested = send_request(admin(), work.services, minutes_in(work.start), minutes_in(work.end))
      reply = act(admin(), "approve", requested.int_at("id"))
      var plan = copy approved
      plan.push(work)
      if model.is_harmless(definitions, plan) {
        expect reply.status() == 200
        approved = plan
        continue
      }

      expect reply.status() == 409
      report = json.parse(reply.body)
      at_risk = report.at("at_risk")
        .items()
        .map(risk => (Text(risk.at("service").text()), risk.at("outage_minutes").int()))
      expect Map.of_pairs(at_risk) == model.outage_minutes(definitions, plan)
      match model.first_safe_start(definitions, approved, work) {
        some(start) => expect reply.text_at("next_safe_slot.starts_at") == minutes_in(start)
        none => expect reply.json_at("next_safe_slot") == "null"
      }
    }
  })
}
