// What it means for a service to be down, minute by minute. These definitions never run. The rest
// of core/ works on whole spans, and is proved to agree with them.
import ./catalog { Catalog, Need }
import ./spans { Span }

// The work in one window, which takes these services down for the whole span.
pub data Job { id: Int, services: List<Size>, span: Span }

pub spec fn is_in_maintenance(jobs: [Job], service: Size, minute: Int) -> Bool {
  any job in jobs {
    job.services.has(service) and job.span.start <= minute < job.span.end
  }
}

// Counts the members that aren't down, for any reason.
pub spec fn working(
  catalog: Catalog,
  jobs: [Job],
  service: Size,
  members: [Size],
  minute: Int,
) -> Int {
  decreases (service, 0, members.size)

  // Every member comes before its service. Saying so here shows that the recursion ends.
  last = members.last() else return 0
  is_last_down = last < service and is_down(catalog, jobs, last, minute)
  working(catalog, jobs, service, members[..members.size - 1], minute) + Int(not is_last_down)
}

pub spec fn is_unmet(
  catalog: Catalog,
  jobs: [Job],
  service: Size,
  need: Need,
  minute: Int,
) -> Bool {
  decreases (service, 1, 0)

  working(catalog, jobs, service, need.members, minute) < need.at_least
}

pub spec fn is_stopped(catalog: Catalog, jobs: [Job], service: Size, minute: Int) -> Bool {
  decreases (service, 2, 0)

  service < catalog.services.size
    and (is_in_maintenance(jobs, service, minute) or any need in catalog.services[service].needs {
      is_unmet(catalog, jobs, service, need, minute)
    })
}

// A service is down while it's stopped, and then for as long as it takes to restart.
pub spec fn is_down(catalog: Catalog, jobs: [Job], service: Size, minute: Int) -> Bool {
  decreases (service, 3, 0)

  service < catalog.services.size and any earlier: Int {
    minute - catalog.services[service].restart_minutes <= earlier <= minute
      and is_stopped(catalog, jobs, service, earlier)
  }
}

// No protected service is down at `from`, or at any minute after it.
pub spec fn is_safe(catalog: Catalog, jobs: [Job], from: Int) -> Bool {
  every service in 0..catalog.services.size {
    every minute: Int {
      if catalog.services[service].protected and minute >= from {
        not is_down(catalog, jobs, service, minute)
      }
    }
  }
}

// It's the same work, for as long, and it starts no earlier.
pub spec fn is_delayed(later: Job, job: Job) -> Bool {
  later.services == job.services
    and later.span.start >= job.span.start
    and later.span.end - later.span.start == job.span.end - job.span.start
}
