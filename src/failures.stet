// Refusals that say more than a message and a code.
import error
import format
import json { Json }
import server/http
import ./windows { Window }

pub fn about_services(take failure: error.Error, names: [Text]) -> error.Error {
  error.with_sentence(failure, "services", names.map(name => (Text("name"), name)))
}

pub fn unknown_service(name: Text) -> error.Error {
  about_services(error.new(422, "There's no such service.", code: "unknown_service"), [name])
}

pub fn about_windows(take failure: error.Error, windows: [Window]) -> error.Error {
  error.with_sentence(failure, "windows", [(Text("json"), json.encode(windows))])
}

pub fn respond(request: http.Request, failure: error.Error) -> http.Response {
  usual = json.object().text("error", failure.public_message()).text("code", failure.code)
  body = match failure.sentence() {
    some(("services", names)) => usual.put("services", names.map(((_, name)) => name))
    some(("windows", [(_, encoded)])) => usual.raw("windows", encoded)
    else => return http.json_errors(request, failure)
  }

  http.json(failure.status, body.finish())
}

data Conflict<T> { error: Text, code: Text, details: format.Flat<T> }
Conflict<T: Json> is Json

// Returns a 409 that has the fields of `details` beside the usual ones.
pub fn conflict<T: Json + Owned>(message: Str, code: Str, take details: T) -> http.Response {
  http.json(409, json.encode(Conflict { error: message, code, details: format.Flat(details) }))
}
