// The check behind every approval: whether some jobs keep all of the protected services up.
import ./catalog { Catalog }
import ./laws
import ./rules { Job, is_down, is_safe }
import ./scopes { includes_its_support, protected_scope }
import ./slices { Slices, downtimes_in, spans_per_slice }
import ./spans { Span, depth, first_minute, is_before, span_from }

pub fn keeps_protected_up(catalog: Catalog, jobs: [Job], from: Int) -> Bool {
  claim result == is_safe(catalog, jobs, from)

  find_outage(catalog, jobs, protected_scope(catalog), from) is none
}

// Returns a protected service in the scope that's down at some minute from `from` on, and that
// minute.
pub fn find_outage(
  catalog: Catalog,
  jobs: [Job],
  scope: [Bool],
  from: Int,
  most_spans: Int = spans_per_slice,
) -> (Size, Int)? {
  proved require includes_its_support(catalog, scope)
  claim if result is some((service, minute)) {
    service < scope.size
      and catalog.services[service].protected
      and minute >= from
      and is_down(catalog, jobs, service, minute)
  }

  claim if result is none { has_no_outage(catalog, jobs, scope, from, none) }

  future = span_from(from)
  slices = Slices.of(catalog, jobs, scope, future, most_spans)
  var done = from
  while done < future.end {
    invariant has_no_outage(catalog, jobs, scope, from, done)

    slice = slices.starting_at(catalog, done)
    outage = first_outage(catalog, downtimes_in(catalog, jobs, scope, slice), from)
    if outage is not none { return outage }
    done = slice.end
  }

  proof laws.nothing_goes_down_last(catalog, jobs)
  none
}

// Nothing protected in the scope is down from `start` until `end`, or for good if that's none.
spec fn has_no_outage(catalog: Catalog, jobs: [Job], scope: [Bool], start: Int, end: Int?) -> Bool {
  every service in 0..min(scope.size, catalog.services.size) {
    every minute: Int {
      if scope[service]
          and catalog.services[service].protected
          and start <= minute
          and is_before(minute, end) {
        not is_down(catalog, jobs, service, minute)
      }
    }
  }
}

// Returns the first minute from `from` on in which a protected service is down, and that service.
fn first_outage(catalog: Catalog, down: [List<Span>], from: Int) -> (Size, Int)? {
  require down.size == catalog.services.size
  claim if result is some((service, minute)) {
    service < down.size
      and catalog.services[service].protected
      and minute >= from
      and depth(down[service], minute) > 0
  }

  claim every service, spans in down {
    every minute: Int {
      if catalog.services[service].protected and minute >= from and depth(spans, minute) > 0 {
        result is some((_, first)) and first <= minute
      }
    }
  }

  var first: (Size, Int)? = none
  for service, spans in down {
    if not catalog.services[service].protected { continue }
    minute = first_minute(spans, from) else continue
    if first is some((_, earliest)) and earliest <= minute { continue }
    first = (service, minute)
  }

  first
}
