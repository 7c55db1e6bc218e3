// The router ignores a query or a body that a handler doesn't take. So each handler that writes
// takes one of these, which refuse with 400 whatever it wouldn't use.
import error
import json { Json }
import server/http

// The call has this body, and no query.
pub data Only<T> { body: T }

pub Only<T: Json + Owned + http.Input> is http.Input {
  source = :body

  fn read(request: http.Request, _name: Str) -> Only<T> {
    check_no_query(request)
    Only { body: request.any_sent().read<T>() }
  }
}

// The call has no query, and its body is empty or `{}`.
pub type Nothing {}

data EmptyObject is Json {}

pub Nothing is http.Input {
  source = :body

  fn read(request: http.Request, _name: Str) -> Nothing {
    check_no_query(request)
    body = request.any_sent().body()
    if not body.is_empty() {
      _ = json.decode_strict<EmptyObject>(body) catch _ {
        fail error.bad_request("This call takes no body.")
      }
    }

    Nothing {}
  }
}

// main.stet takes a call of this to mean that the body was checked too.
fn check_no_query(request: http.Request) {
  (_, query) = request.target().cut('?')
  error.check((query else "").is_empty(), "This call takes no query parameters.")
}
