// Refusals that name the services at fault.
import error
import json
import server/http

pub fn about_services(take failure: error.Error, names: [Text]) -> error.Error {
  error.with_sentence(failure, "services", names.map(name => (Text("name"), name)))
}

pub fn unknown_service(name: Text) -> error.Error {
  about_services(error.new(422, "There's no such service.", code: "unknown_service"), [name])
}

pub fn respond(request: http.Request, failure: error.Error) -> http.Response {
  ("services", names) = failure.sentence() else return http.json_errors(request, failure)
  body = json.object()
    .text("error", failure.public_message())
    .text("code", failure.code)
    .put("services", names.map(((_, name)) => name))
  http.json(failure.status, body.finish())
}
