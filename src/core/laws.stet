// Facts that follow from rules.stet, which let the searches skip most of the calendar.
import ./catalog { Catalog }
import ./downtime { includes_its_support }
import ./rules { Job, is_down, is_in_maintenance, is_stopped, is_unmet, working }

// From the minute `first` to `last`, `more` takes down all that `fewer` does in this scope.
pub spec fn has_same_work(more: [Job], fewer: [Job], scope: [Bool], first: Int, last: Int) -> Bool {
  every service in 0..scope.size {
    every minute: Int {
      if scope[service] and first <= minute <= last and is_in_maintenance(fewer, service, minute) {
        is_in_maintenance(more, service, minute)
      }
    }
  }
}

// More work never brings a service up, and only recent work on its support can take it down.
pub proof fn same_work_same_outage(
  catalog: Catalog,
  more: [Job],
  fewer: [Job],
  scope: [Bool],
  first: Int,
  last: Int,
  service: Size,
  minute: Int,
) {
  require includes_its_support(catalog, scope), service < scope.size, scope[service]
  require has_same_work(more, fewer, scope, first, last)
  require first + catalog.recovery[service] <= minute <= last
  decreases service
  claim if is_down(catalog, fewer, service, minute) { is_down(catalog, more, service, minute) }

  needs = catalog.services[service].needs
  since = minute - catalog.services[service].restart_minutes
  prove every earlier: Int {
    if since <= earlier <= minute and is_stopped(catalog, fewer, service, earlier) {
      is_stopped(catalog, more, service, earlier)
    }
  } by {
    prove every need in needs {
      if is_unmet(catalog, fewer, service, need, earlier) {
        is_unmet(catalog, more, service, need, earlier)
      }
    } by {
      prove every member in need.members {
        if is_down(catalog, fewer, member, earlier) { is_down(catalog, more, member, earlier) }
      } by {
        same_work_same_outage(catalog, more, fewer, scope, first, last, member, earlier)
      }

      no_more_working(catalog, service, need.members, fewer, earlier, more, earlier)
    }
  }
}

proof fn no_more_working(
  catalog: Catalog,
  service: Size,
  members: [Size],
  jobs: [Job],
  minute: Int,
  other_jobs: [Job],
  other_minute: Int,
) {
  require every member in members {
    if is_down(catalog, jobs, member, minute) { is_down(catalog, other_jobs, member, other_minute) }
  }

  claim working(catalog, other_jobs, service, members, other_minute)
    <= working(catalog, jobs, service, members, minute)

  if members.size > 0 {
    no_more_working(
      catalog,
      service,
      members[..members.size - 1],
      jobs,
      minute,
      other_jobs,
      other_minute,
    )
  }
}
