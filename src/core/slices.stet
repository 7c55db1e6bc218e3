// Every service's downtime for the whole calendar may not fit in memory, as when thousands of them
// need a switch that has thousands of windows. So it's worked out for a slice of time at once.
import ./catalog { Catalog }
import ./downtime { can_affect, downtimes }
import ./laws
import ./rules { Job, is_down }
import ./scopes { includes_its_support, protected_scope }
import ./spans { Span, depth }

// ## Where to cut
// This only decides how much memory and time are used. No proof depends on it.

// They take 16 bytes each.
pub const spans_per_slice = 1_000_000

// `spans_before` bounds the stretches of downtime that begin before each of the jobs' `starts`.
pub type Slices {
  period: Span,
  most_spans: Int,
  starts: List<Int> = [],
  spans_before: List<Int> = [],
}

pub fn Slices.of(
  catalog: Catalog,
  jobs: [Job],
  scope: [Bool],
  period: Span,
  most_spans: Int = spans_per_slice,
) -> Slices {
  if jobs.size * scope.size <= most_spans { return Slices { period, most_spans } }

  // A stretch only begins at the start of a job that reaches its service.
  reach = reach_of(catalog, scope)
  var by_start = Map<Int, Int>()
  for job in jobs {
    if period.start < job.span.start < period.end {
      by_start.get_or_insert(job.span.start, 0) += job.services.sum(target => reach[target])
    }
  }

  var slices = Slices { period, most_spans }, total = 0
  for entry in by_start.entry_list().sorted_by(each => each.key) {
    slices.starts.push(entry.key)
    slices.spans_before.push(total)
    total += min(entry.value, scope.size)
  }

  slices
}

// Returns a bound on how many services in the scope each one can take down, counting itself.
fn reach_of(catalog: Catalog, scope: [Bool]) -> List<Int> {
  var reach = List.filled(scope.size, 0)
  for at, service in reverse catalog.services {
    if not scope[at] { continue }
    reach[at] = min(reach[at] + 1, scope.size)
    for need in service.needs {
      for member in need.members { reach[member] += reach[at] }
    }
  }

  reach
}

pub fn Slices.starting_at(self, catalog: Catalog, start: Int) -> Span {
  so_far = @spans_by(start) else return Span { start, end: @period.end }

  // Recent jobs are gone over again for their restarts, so a slice takes at least as much that's
  // new.
  recent = so_far - (@spans_by(start - catalog.longest_recovery) else so_far)
  full_at = @spans_before.partition_point(spans => spans <= so_far + max(@most_spans, recent))
  Span { start, end: @starts.get(full_at) else @period.end }
}

// It's none if no job starts after this minute.
fn Slices.spans_by(self, minute: Int) -> Int? {
  @spans_before.get(@starts.partition_point(start => start <= minute))
}

// ## Downtime

// The spans only have minutes in which the service is down, and all of those from `start` until
// `end`.
pub spec fn is_downtime_in(
  spans: [Span],
  catalog: Catalog,
  jobs: [Job],
  service: Size,
  start: Int,
  end: Int,
) -> Bool {
  every minute: Int {
    if depth(spans, minute) > 0 { is_down(catalog, jobs, service, minute) }
  }
    and every minute: Int {
      if start <= minute < end and is_down(catalog, jobs, service, minute) {
        depth(spans, minute) > 0
      }
    }
}

// Returns each service's downtime in one slice. It's left empty outside the scope.
pub fn downtimes_in(
  catalog: Catalog,
  jobs: [Job],
  scope: [Bool],
  period: Span,
) -> List<List<Span>> {
  proved require includes_its_support(catalog, scope)
  claim result.size == catalog.services.size
  claim every service, spans in result {
    if scope[service] {
      is_downtime_in(spans, catalog, jobs, service, period.start, period.end)
    } else {
      spans.is_empty()
    }
  }

  if jobs.all(job => can_affect(job, period, catalog.longest_recovery)) {
    return downtimes(catalog, jobs, scope)
  }

  nearby = jobs.filter(job => can_affect(job, period, catalog.longest_recovery))
  proof laws.more_work_keeps_outages(catalog, jobs, nearby)
  prove every service in 0..scope.size {
    every minute: Int {
      if scope[service]
          and period.start <= minute < period.end
          and is_down(catalog, jobs, service, minute) {
        is_down(catalog, nearby, service, minute)
      }
    }
  } by {
    long_ago = period.start - catalog.longest_recovery
    laws.same_work_same_outage(catalog, nearby, jobs, scope, long_ago, period.end, service, minute)
  }

  downtimes(catalog, nearby, scope)
}

// Returns each protected service's downtime. The others' is left empty.
pub fn protected_downtimes(
  catalog: Catalog,
  jobs: [Job],
  period: Span,
  most_spans: Int = spans_per_slice,
) -> List<List<Span>> {
  claim result.size == catalog.services.size
  claim every service, spans in result {
    if catalog.services[service].protected {
      is_downtime_in(spans, catalog, jobs, service, period.start, period.end)
    }
  }

  scope = protected_scope(catalog)
  slices = Slices.of(catalog, jobs, scope, period, most_spans)
  var all = List.filled(scope.size, List<Span>()), done = period.start
  while done < period.end {
    invariant all.size == scope.size and every service, spans in all {
      if catalog.services[service].protected {
        is_downtime_in(spans, catalog, jobs, service, period.start, done)
      }
    }

    slice = slices.starting_at(catalog, done)
    add_protected(edit all, catalog, downtimes_in(catalog, jobs, scope, slice))
    done = slice.end
  }

  all
}

fn add_protected(edit all: List<List<Span>>, catalog: Catalog, more: [List<Span>]) {
  require all.size == catalog.services.size, more.size == all.size
  claim all.size == more.size and every service, spans in all {
    if catalog.services[service].protected { spans == (old all)[service] + more[service] }
  }

  for service, spans in more {
    if catalog.services[service].protected { all[service].extend(spans) }
  }
}
