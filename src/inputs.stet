// The router ignores a query or a body that a handler doesn't take. So each handler that writes
// takes one of these, which refuse with 400 whatever it wouldn't use.
import error
import json { Json }
import server/http

// The call has this body, and no query.
pub data Only<T> { body: T }

pub Only<T: Json + Owned + http.Input> is http.Input {
  source = :body

  fn read(request: http.Request, _name: Str) -> Only<T> {
    check_no_query(request)
    Only { body: read_body<T>(request) }
  }
}

// The call has no query, and its body is empty or `{}`.
pub type Nothing {}

pub Nothing is http.Input {
  source = :body

  fn read(request: http.Request, _name: Str) -> Nothing {
    check_no_query(request)
    check_no_body(request)
    Nothing {}
  }
}

fn check_no_query(request: http.Request) {
  (_, query) = request.target().cut('?')
  error.check((query else "").is_empty(), "This call takes no query parameters.")
}

// The library refuses a field that T doesn't have.
fn read_body<T: Json + Owned + http.Input>(request: http.Request) -> T {
  request.any_sent().read<T>()
}

data EmptyObject is Json {}

fn check_no_body(request: http.Request) {
  body = request.any_sent().body()
  if body.is_empty() { return }
  _ = json.decode_strict<EmptyObject>(body) catch _ {
    fail error.bad_request("This call takes no body.")
  }
}
