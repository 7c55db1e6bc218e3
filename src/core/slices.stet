// Every service's downtime for the whole calendar may not fit in memory, as when thousands of them
// need a switch that has thousands of windows. So it's worked out for a slice of time at once.
import ./catalog { Catalog }
import ./downtime { downtimes, first_outage, includes_its_support, protected_scope }
import ./laws
import ./rules { Job, is_down, is_safe }
import ./spans { Span, depth }

// ## Where to cut
// This only decides how much memory and time are used. No proof depends on it.

// They take 16 bytes each.
pub const spans_per_slice = 1_000_000

// A stretch of downtime always begins when some job does. So a service has at most one for each
// different start.
pub type Slices { starts: List<Int>, starts_per_slice: Int, last: Int }

// They're for the minutes from `first` to `last`.
pub fn Slices.of(
  jobs: [Job],
  scope: [Bool],
  first: Int,
  last: Int,
  most_spans: Int = spans_per_slice,
) -> Slices {
  var starts = jobs.map(job => job.span.start)
  starts.retain(start => first < start <= last)
  starts.sort()
  starts.dedup()
  Slices { starts, starts_per_slice: most_spans / (1 + scope.count(is_in => is_in)), last }
}

// Returns the last minute of the slice that begins at `first`.
pub fn Slices.last_from(self, catalog: Catalog, first: Int) -> Int {
  begun = @starts.partition_point(start => start <= first)

  // Recent jobs are gone over again for their restarts, so a slice takes at least as many new ones.
  recent = begun - @starts.partition_point(start => start <= first - catalog.longest_recovery)
  next = @starts.get(begun + max(@starts_per_slice, recent)) else return @last
  next - 1
}

fn can_affect(catalog: Catalog, job: Job, first: Int, last: Int) -> Bool {
  job.span.start <= last and first - catalog.longest_recovery < job.span.end
}

// ## Downtime

// The spans only have minutes in which the service is down, and all of those from `first` to
// `last`.
pub spec fn is_downtime_in(
  spans: [Span],
  catalog: Catalog,
  jobs: [Job],
  service: Size,
  first: Int,
  last: Int,
) -> Bool {
  every minute: Int {
    if depth(spans, minute) > 0 { is_down(catalog, jobs, service, minute) }
  }
    and every minute: Int {
      if first <= minute <= last and is_down(catalog, jobs, service, minute) {
        depth(spans, minute) > 0
      }
    }
}

// Returns each service's downtime in one slice. It's left empty outside the scope.
pub fn downtimes_in(
  catalog: Catalog,
  jobs: [Job],
  scope: [Bool],
  first: Int,
  last: Int,
) -> List<List<Span>> {
  proved require includes_its_support(catalog, scope)
  claim result.size == catalog.services.size
  claim every service, spans in result {
    if scope[service] {
      is_downtime_in(spans, catalog, jobs, service, first, last)
    } else {
      spans.is_empty()
    }
  }

  if jobs.all(job => can_affect(catalog, job, first, last)) {
    return downtimes(catalog, jobs, scope)
  }

  nearby = jobs.filter(job => can_affect(catalog, job, first, last))
  proof laws.more_work_keeps_outages(catalog, jobs, nearby)
  prove every service in 0..scope.size {
    every minute: Int {
      if scope[service] and first <= minute <= last and is_down(catalog, jobs, service, minute) {
        is_down(catalog, nearby, service, minute)
      }
    }
  } by {
    long_ago = first - catalog.longest_recovery
    laws.same_work_same_outage(catalog, nearby, jobs, scope, long_ago, last, service, minute)
  }

  downtimes(catalog, nearby, scope)
}

// Returns each protected service's downtime. The others' is left empty.
pub fn protected_downtimes(
  catalog: Catalog,
  jobs: [Job],
  first: Int,
  last: Int,
  most_spans: Int = spans_per_slice,
) -> List<List<Span>> {
  claim result.size == catalog.services.size
  claim every service, spans in result {
    if catalog.services[service].protected {
      is_downtime_in(spans, catalog, jobs, service, first, last)
    }
  }

  scope = protected_scope(catalog)
  slices = Slices.of(jobs, scope, first, last, most_spans)
  var all = List.filled(scope.size, List<Span>()), done = first - 1
  while done < last {
    invariant all.size == scope.size and every service, spans in all {
      if catalog.services[service].protected {
        is_downtime_in(spans, catalog, jobs, service, first, done)
      }
    }

    until = slices.last_from(catalog, done + 1)
    add_protected(edit all, catalog, downtimes_in(catalog, jobs, scope, done + 1, until))
    done = until
  }

  all
}

fn add_protected(edit all: List<List<Span>>, catalog: Catalog, more: [List<Span>]) {
  require all.size == catalog.services.size, more.size == all.size
  claim all.size == more.size and every service, spans in all {
    if catalog.services[service].protected { spans == (old all)[service] + more[service] }
  }

  for service, spans in more {
    if catalog.services[service].protected { all[service].extend(spans) }
  }
}

pub fn keeps_protected_up(catalog: Catalog, jobs: [Job], from: Int) -> Bool {
  claim result == is_safe(catalog, jobs, from)

  find_outage(catalog, jobs, protected_scope(catalog), from) is none
}

// Returns a protected service in the scope that's down at some minute from `from` on, and that
// minute.
pub fn find_outage(
  catalog: Catalog,
  jobs: [Job],
  scope: [Bool],
  from: Int,
  most_spans: Int = spans_per_slice,
) -> (Size, Int)? {
  proved require includes_its_support(catalog, scope)
  claim if result is some((service, minute)) {
    service < scope.size
      and catalog.services[service].protected
      and minute >= from
      and is_down(catalog, jobs, service, minute)
  }

  claim if result is none { has_no_outage(catalog, jobs, scope, from, Int.max_value()) }

  slices = Slices.of(jobs, scope, from, Int.max_value(), most_spans)
  var done = from - 1
  while done < Int.max_value() {
    invariant has_no_outage(catalog, jobs, scope, from, done)

    until = slices.last_from(catalog, done + 1)
    outage = first_outage(catalog, downtimes_in(catalog, jobs, scope, done + 1, until), from)
    if outage is not none { return outage }
    done = until
  }

  none
}

spec fn has_no_outage(catalog: Catalog, jobs: [Job], scope: [Bool], first: Int, last: Int) -> Bool {
  every service in 0..min(scope.size, catalog.services.size) {
    every minute: Int {
      if scope[service] and catalog.services[service].protected and first <= minute <= last {
        not is_down(catalog, jobs, service, minute)
      }
    }
  }
}
