// Works out when each service is back: the first minute, from a given one on, in which it's up.
import ./catalog { Catalog }
import ./rules { Job, is_down }
import ./scopes { with_support }
import ./slices { Slices, downtimes_in, spans_per_slice }
import ./spans { Span, first_gap, span_from }

pub spec fn is_down_until(
  catalog: Catalog,
  jobs: [Job],
  service: Size,
  from: Int,
  until: Int,
) -> Bool {
  from <= until and every minute: Int {
    if from <= minute < until { is_down(catalog, jobs, service, minute) }
  }
}

pub spec fn is_back_at(catalog: Catalog, jobs: [Job], service: Size, from: Int, back: Int) -> Bool {
  is_down_until(catalog, jobs, service, from, back) and not is_down(catalog, jobs, service, back)
}

// Returns the minute at which each service is back.
//
// Each round only looks at the services that aren't back yet, in one more slice of time. Most are
// back soon, so the slices start small.
pub fn comebacks(
  catalog: Catalog,
  jobs: [Job],
  from: Int,
  most_spans: Int = spans_per_slice,
) -> List<Int> {
  claim result.size == catalog.services.size
  claim every service, back in result { is_back_at(catalog, jobs, service, from, back) }

  var earliest = List.filled(catalog.services.size, from), horizon = from
  slices = Slices.of(catalog, jobs, earliest.map(_ => true), span_from(from), most_spans)
  while earliest.filter(back => back >= horizon).min() is some(next) {
    // A comeback is certain once its slice has been looked at.
    invariant earliest.size == catalog.services.size and every service, back in earliest {
      is_down_until(catalog, jobs, service, from, back)
        and (back >= horizon or not is_down(catalog, jobs, service, back))
    }

    scope = with_support(catalog, earliest.map(back => back >= horizon))
    horizon = min(next + (next - from) + 1, slices.starting_at(catalog, next).end)
    down = downtimes_in(catalog, jobs, scope, Span { start: next, end: horizon })
    earliest = List.filled_by(scope.size, at => first_gap(down[at], earliest[at]))
  }

  earliest
}
