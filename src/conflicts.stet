// The 409 replies that carry a report. Working one out can take a while, so call these once the
// transaction has ended.
import format
import json { Json }
import server/http
import ./calendar { Calendar }
import ./core/permits { Permits }
import ./reports
import ./windows { Window }

const blocked_message: Str =
  "Approved windows already clash, so nothing can be approved until that's cleared."

// The calendar is as it would be after the change.
pub fn refuse_change(request: http.Request, calendar: Calendar) -> http.Response {
  message = "With this change, approved windows would cause an outage."
  with_clashes(request, calendar, message, "clash")
}

pub fn refuse_schedule(request: http.Request, calendar: Calendar) -> http.Response {
  with_clashes(request, calendar, blocked_message, "blocked")
}

pub fn refuse_approval(
  request: http.Request,
  calendar: Calendar,
  permits: Permits,
  window: Window,
) -> http.Response {
  assessment = request.compute(() => reports.assess(calendar, permits, window))
  message: Str = if assessment.verdict == :blocked {
    blocked_message
  } else {
    "This window can't go ahead at that time."
  }

  conflict(message, assessment.verdict.name, assessment)
}

fn with_clashes(
  request: http.Request,
  calendar: Calendar,
  message: Str,
  code: Str,
) -> http.Response {
  conflict(message, code, request.compute(() => reports.clashes(calendar, calendar.future())))
}

data Conflict<T> { error: Text, code: Text, details: format.Flat<T> }
Conflict<T: Json> is Json

// Returns a 409 that has the fields of `details` beside the usual ones.
fn conflict<T: Json + Owned>(message: Str, code: Str, take details: T) -> http.Response {
  http.json(409, json.encode(Conflict { error: message, code, details: format.Flat(details) }))
}
