// Refusals that say more than a message and a code.
import error
import json { Json }
import server/http
import ./windows { Window }

pub fn about_services(take failure: error.Error, names: [Text]) -> error.Error {
  error.with_sentence(failure, "services", names.map(name => (Text("name"), name)))
}

pub fn unknown_service(name: Text) -> error.Error {
  about_services(error.new(422, "There's no such service.", code: "unknown_service"), [name])
}

pub fn about_windows(take failure: error.Error, windows: [Window]) -> error.Error {
  error.with_sentence(failure, "windows", [(Text("json"), json.encode(windows))])
}

pub fn respond(request: http.Request, failure: error.Error) -> http.Response {
  usual = json.object().text("error", failure.public_message()).text("code", failure.code)
  body = match failure.sentence() {
    some(("services", names)) => usual.put("services", names.map(((_, name)) => name))
    some(("windows", [(_, encoded)])) => usual.raw("windows", encoded)
    else => return http.json_errors(request, failure)
  }

  http.json(failure.status, body.finish())
}
