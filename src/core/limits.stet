// When one piece of work may be done, whatever else is going on.
import ./hours { Timetable }
import ./spans { Span, is_shifted }

pub data Limits {
  timetables: List<Timetable> = [],
  frozen: List<Span> = [],  // A search is quickest if they're in order of time.
  last_start: Int = Int.max_value(),
}

pub spec fn Limits.allow(self, span: Span) -> Bool {
  span.start <= @last_start
    and every timetable in @timetables { timetable.hours.allow(span) }
    and every freeze in @frozen { not freeze.overlaps(span) }
}

// Returns the span itself if it's allowed, or else the first later one of its length that is.
pub fn Limits.first_fit(self, wanted: Span) -> Span? {
  claim if result is some(span) { is_shifted(span, wanted) and @allow(span) }
  claim every later: Span {
    if is_shifted(later, wanted) and @allow(later) {
      result is some(span) and span.start <= later.start
    }
  }

  var span = wanted
  loop {
    invariant is_shifted(span, wanted) and every later: Span {
      if is_shifted(later, wanted) and @allow(later) { span.start <= later.start }
    }

    start = try @next_chance(span)
    if start == span.start { return span }
    span = wanted.moved_to(start)
  }
}

// Returns the span's start if it's allowed, or else the first that gets past one of the limits.
fn Limits.next_chance(self, span: Span) -> Int? {
  claim if result is some(start) { start > span.start or (start == span.start and @allow(span)) }
  claim every later: Span {
    if is_shifted(later, span) and @allow(later) { result is some(start) and start <= later.start }
  }

  if span.start > @last_start { return none }
  var thawed = span
  for freeze in @frozen {
    invariant is_shifted(thawed, span)

    if freeze.overlaps(thawed) { thawed = span.moved_to(freeze.end) }
  }

  if thawed.start > span.start { return thawed.start }
  for timetable in @timetables {
    start = try timetable.first_start(span, @last_start)
    if start > span.start { return start }
  }

  span.start
}
