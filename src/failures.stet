// Refusals that list the services or the windows at fault.
//
// A handler has to fail with the library's Error, which can't have fields of ours. So the list is
// attached to it as JSON, under its field's name, and `respond` puts it in the reply.
import error
import json { Json }
import server/http

pub fn with_list<T: Json>(take failure: error.Error, field: Str, items: [T]) -> error.Error {
  error.with_attachment(failure, field, json.encode(items).into_bytes())
}

pub fn unknown_service(name: Text) -> error.Error {
  with_list(error.new(422, "There's no such service.", code: "unknown_service"), "services", [name])
}

pub fn respond(request: http.Request, failure: error.Error) -> http.Response {
  [(field, encoded)] = failure.attachments() else return http.json_errors(request, failure)
  items = encoded.utf8() else panic("only JSON is attached")
  usual = json.object().text("error", failure.public_message()).text("code", failure.code)
  http.json(failure.status, usual.raw(field, items).finish())
}
