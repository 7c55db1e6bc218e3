// Works out when each service is down, from the lowest layer up.
import ./catalog { Catalog, Need, Service }
import ./rules { Job, is_down, is_in_maintenance, is_stopped, is_unmet, working }
import ./scopes { includes_its_support }
import ./spans { Span, covered_by_at_least, depth }

// A job is felt from its start until the services above it have had `recovery` minutes to restart.
// A search can leave out any job that isn't felt in the period that it's about.
pub fn can_affect(job: Job, period: Span, recovery: Size) -> Bool {
  job.span.start < period.end and period.start - recovery < job.span.end
}

// Each minute in which the service is down is in exactly one of the spans, and no other is in any.
pub spec fn is_downtime(spans: [Span], catalog: Catalog, jobs: [Job], service: Size) -> Bool {
  every minute: Int {
    depth(spans, minute) == Int(is_down(catalog, jobs, service, minute))
  }
}

// Returns each service's downtime, in order of time. It's left empty outside the scope.
pub fn downtimes(catalog: Catalog, jobs: [Job], scope: [Bool]) -> List<List<Span>> {
  proved require includes_its_support(catalog, scope)
  claim result.size == catalog.services.size
  claim every service, spans in result {
    if scope[service] { is_downtime(spans, catalog, jobs, service) } else { spans.is_empty() }
  }

  maintenance = maintenance_spans(jobs, catalog.services.size)
  var down = List<List<Span>>()
  for service in 0..catalog.services.size {
    invariant down.size == service

    if not scope[service] {
      down.push([])
      continue
    }

    Service { needs, restart_minutes, .. } = catalog.services[service]
    stops = with_shortfalls(maintenance[service], needs, down)
    spans = with_restarts(stops, restart_minutes)
    proof next_layer_is_right(catalog, jobs, down, service, stops, spans)
    down.push(spans)
  }

  down
}

fn maintenance_spans(jobs: [Job], service_count: Size) -> List<List<Span>> {
  claim result.size == service_count
  claim every service, spans in result {
    every minute: Int {
      (depth(spans, minute) > 0) == is_in_maintenance(jobs, service, minute)
    }
  }

  var maintenance = List.filled(service_count, List<Span>())
  for at, job in jobs {
    invariant every service, spans in maintenance {
      every minute: Int {
        (depth(spans, minute) > 0) == is_in_maintenance(jobs[..at], service, minute)
      }
    }

    spec before = maintenance
    for done, target in job.services {
      invariant every service, spans in maintenance {
        every minute: Int {
          (depth(spans, minute) > 0)
            == (depth(before[service], minute) > 0
              or (job.services[..done].has(service) and job.span.start <= minute < job.span.end))
        }
      }

      maintenance[target].push(job.span)
    }
  }

  maintenance
}

pub spec fn is_listed(down: [List<Span>], service: Size, minute: Int) -> Bool {
  service < down.size and depth(down[service], minute) > 0
}

pub spec fn is_short(need: Need, down: [List<Span>], minute: Int) -> Bool {
  need.members.size - need.members.count(member => is_listed(down, member, minute)) < need.at_least
}

// Otherwise two windows on one member would count as two members.
spec fn lists_members_once(down: [List<Span>], need: Need) -> Bool {
  every member in need.members {
    member < down.size and every minute: Int { depth(down[member], minute) <= 1 }
  }
}

pub fn with_shortfalls(maintenance: [Span], needs: [Need], down: [List<Span>]) -> List<Span> {
  proved require every need in needs { lists_members_once(down, need) }
  claim every minute: Int {
    (depth(result, minute) > 0)
      == (depth(maintenance, minute) > 0 or any need in needs { is_short(need, down, minute) })
  }

  var stops = copy maintenance
  for need in needs { stops.append(shortfalls(need, down)) }

  stops
}

// Returns the minutes in which more members are down than the group can spare.
fn shortfalls(need: Need, down: [List<Span>]) -> List<Span> {
  proved require lists_members_once(down, need)
  claim every minute: Int { (depth(result, minute) > 0) == is_short(need, down, minute) }

  var losses = List<Span>()
  for at, member in need.members {
    invariant every minute: Int {
      depth(losses, minute) == need.members[..at].count(each => is_listed(down, each, minute))
    }

    losses.extend(down[member])
  }

  spares = need.members.size - need.at_least
  covered_by_at_least(spares + 1, losses)
}

fn with_restarts(stops: [Span], restart_minutes: Size) -> List<Span> {
  claim every minute: Int {
    depth(result, minute) == Int(any earlier: Int {
      minute - restart_minutes <= earlier <= minute and depth(stops, earlier) > 0
    })
  }

  extended = stops.map(stop => Span { start: stop.start, end: stop.end + restart_minutes })
  prove every minute: Int {
    (depth(extended, minute) > 0) == any earlier: Int {
      minute - restart_minutes <= earlier <= minute and depth(stops, earlier) > 0
    }
  } by {
    if extended.find_where(span => span.start <= minute < span.end) is some(at) {
      prove depth(stops, min(minute, stops[at].end - 1)) > 0
    }
  }

  covered_by_at_least(1, extended)
}

// ## Lemmas

proof fn unlisted_members_work(
  catalog: Catalog,
  jobs: [Job],
  down: [List<Span>],
  service: Size,
  members: [Size],
  minute: Int,
) {
  require every member in members {
    member < service and is_listed(down, member, minute) == is_down(catalog, jobs, member, minute)
  }

  claim working(catalog, jobs, service, members, minute)
    == members.size - members.count(member => is_listed(down, member, minute))

  if members.size > 0 {
    unlisted_members_work(catalog, jobs, down, service, members[..members.size - 1], minute)
  }
}

proof fn next_layer_is_right(
  catalog: Catalog,
  jobs: [Job],
  down: [List<Span>],
  service: Size,
  stops: [Span],
  spans: [Span],
) {
  require service == down.size, service < catalog.services.size

  needs = catalog.services[service].needs
  restart_minutes = catalog.services[service].restart_minutes

  require every need in needs {
    every member in need.members {
      member < service and is_downtime(down[member], catalog, jobs, member)
    }
  }

  require every minute: Int {
    (depth(stops, minute) > 0)
      == (is_in_maintenance(jobs, service, minute)
        or any need in needs { is_short(need, down, minute) })
  }

  require every minute: Int {
    depth(spans, minute) == Int(any earlier: Int {
      minute - restart_minutes <= earlier <= minute and depth(stops, earlier) > 0
    })
  }

  claim is_downtime(spans, catalog, jobs, service)

  prove every need in needs {
    every minute: Int {
      is_short(need, down, minute) == is_unmet(catalog, jobs, service, need, minute)
    }
  } by {
    unlisted_members_work(catalog, jobs, down, service, need.members, minute)
  }

  prove every minute: Int {
    (depth(stops, minute) > 0) == is_stopped(catalog, jobs, service, minute)
  }
}
