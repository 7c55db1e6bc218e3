// Stretches of whole minutes, which are numbered from the start of 1970.

// It includes `start` and not `end`, so one span can begin as another ends without overlapping it.
// A proof that needs an empty or unbounded stretch takes the two numbers, which mean the same.
pub data Span { start: Int, end: Int } where start < end

pub fn Span.minutes(self) -> Int { @end - @start }

pub fn Span.overlaps(self, other: Span) -> Bool { @start < other.end and other.start < @end }

pub fn Span.moved_to(self, start: Int) -> Span { Span { start, end: start + @minutes() } }

pub fn span_from(start: Int) -> Span { Span { start, end: Int.max_value() } }

// With no limit, every minute is.
pub spec fn is_before(minute: Int, limit: Int?) -> Bool {
  if limit is some(end) { minute < end } else { true }
}

// It's as long, and starts no earlier.
pub spec fn is_shifted(later: Span, span: Span) -> Bool {
  later.start >= span.start and later.end - later.start == span.end - span.start
}

// How many of the spans include this minute.
pub spec fn depth(spans: [Span], minute: Int) -> Int {
  spans.count(span => span.start <= minute < span.end)
}

pub fn includes(spans: [Span], minute: Int) -> Bool {
  claim result == (depth(spans, minute) > 0)

  spans.any(span => span.start <= minute < span.end)
}

// Returns the minutes that `count` or more of the spans include, in order. With a count of one,
// that's their union.
pub fn covered_by_at_least(count: Int, spans: [Span]) -> List<Span> {
  require count >= 1

  // Each such minute appears exactly once, and no other does.
  claim every minute: Int { depth(result, minute) == Int(depth(spans, minute) >= count) }

  if count == 1 and are_apart(spans) { return copy spans }

  starts = spans.map(span => span.start).sorted()
  ends = spans.map(span => span.end).sorted()

  prove every minute: Int {
    depth(spans, minute) == passed(starts, minute) - passed(ends, minute)
  } by {
    depth_from_edges(spans, minute)
    passed_in_any_order(starts, spans.map(span => span.start), minute)
  }

  // From ends[i - 1] to ends[i], exactly i spans have ended. So there are enough once i + count
  // have started.
  var covered = List<Span>()
  if count > spans.size { return covered }
  for i in 0..spans.size - count + 1 {
    invariant every minute: Int {
      depth(covered, minute) == Int(depth(spans, minute) >= count and passed(ends, minute) < i)
    }

    enough_from = starts[i + count - 1]
    start = if i == 0 { enough_from } else { max(enough_from, ends[i - 1]) }
    prove every minute: Int {
      (start <= minute < ends[i]) == (depth(spans, minute) >= count and passed(ends, minute) == i)
    } by {
      passed_in_order(starts, i + count - 1, minute)
      passed_in_order(ends, i, minute)
      if i > 0 { passed_in_order(ends, i - 1, minute) }
    }

    if start < ends[i] { append(edit covered, Span { start, end: ends[i] }) }
  }

  covered
}

// They're in order, with a gap after each, as a service's downtime is.
fn are_apart(spans: [Span]) -> Bool {
  claim every minute: Int { not result or depth(spans, minute) <= 1 }

  var end = Int.min_value()
  for at, span in spans {
    invariant every minute: Int { depth(spans[..at], minute) <= Int(minute < end) }

    if span.start <= end { return false }
    end = span.end
  }

  true
}

fn append(edit spans: List<Span>, next: Span) {
  claim every minute: Int {
    depth(spans, minute) == depth(old spans, minute) + Int(next.start <= minute < next.end)
  }

  if spans.last() is some(last) and last.end == next.start {
    spans[spans.size - 1] = Span { start: last.start, end: next.end }
  } else {
    spans.push(next)
  }
}

// Returns the first minute from `from` on that one of the spans includes.
pub fn first_minute(spans: [Span], from: Int) -> Int? {
  claim if result is some(first) { first >= from and depth(spans, first) > 0 }
  claim every minute: Int {
    if minute >= from and depth(spans, minute) > 0 { result is some(first) and first <= minute }
  }

  spans.filter(span => span.end > from).map(span => max(span.start, from)).min()
}

// Returns the first minute from `from` on that none of the spans includes.
pub fn first_gap(spans: [Span], from: Int) -> Int {
  claim result >= from and depth(spans, result) == 0
  claim every minute: Int {
    if from <= minute < result { depth(spans, minute) > 0 }
  }

  var gap = from
  while spans.first_where(span => span.start <= gap < span.end) is some(span) { gap = span.end }

  gap
}

// ## Lemmas

spec fn passed(edges: [Int], minute: Int) -> Int { edges.count(edge => edge <= minute) }

proof fn depth_from_edges(spans: [Span], minute: Int) {
  claim depth(spans, minute)
    == passed(spans.map(span => span.start), minute) - passed(spans.map(span => span.end), minute)
}

proof fn passed_in_any_order(a: [Int], b: [Int], minute: Int) {
  require is_permutation(a, b)
  claim passed(a, minute) == passed(b, minute)
}

proof fn passed_in_order(edges: [Int], at: Int, minute: Int) {
  require 0 <= at < edges.size
  require every i in 0..edges.size {
    every j in i..edges.size { edges[i] <= edges[j] }
  }

  claim (edges[at] <= minute) == (at < passed(edges, minute))
}
