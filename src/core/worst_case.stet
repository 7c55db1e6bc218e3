// What some jobs would take down if they all ran at once. That's far quicker to work out than
// downtime, and a service that would stay up even then is never down.
import ./catalog { Catalog }
import ./downtime { includes_its_support }
import ./rules { Job, is_down, is_stopped, is_unmet, working }

spec fn is_never_down(catalog: Catalog, jobs: [Job], service: Size) -> Bool {
  every minute: Int { not is_down(catalog, jobs, service, minute) }
}

// The jobs come in two parts, so that a caller can leave some out without copying the rest.
pub fn could_take_down(
  catalog: Catalog,
  first: [Job],
  second: [Job],
  scope: [Bool],
  service: Size,
) -> Bool {
  proved require includes_its_support(catalog, scope) and service < scope.size and scope[service]
  claim result or is_never_down(catalog, first + second, service)

  var may_fall = List.filled(scope.size, false)
  mark_targets(edit may_fall, first)
  mark_targets(edit may_fall, second)

  spec jobs = first + second
  for at in 0..service + 1 {
    invariant may_fall.size == scope.size and has_targets(may_fall, jobs)
    invariant every below in 0..at {
      if scope[below] and not may_fall[below] { is_never_down(catalog, jobs, below) }
    }

    if not scope[at] or may_fall[at] { continue }
    if catalog.services[at].needs.any(need => standing(need.members, may_fall) < need.at_least) {
      may_fall[at] = true
    } else {
      proof stays_up(catalog, jobs, may_fall, at)
    }
  }

  may_fall[service]
}

spec fn has_targets(flags: [Bool], jobs: [Job]) -> Bool {
  every job in jobs {
    every target in job.services { target < flags.size and flags[target] }
  }
}

fn mark_targets(edit flags: List<Bool>, jobs: [Job]) {
  claim flags.size == old flags.size and has_targets(flags, jobs)
  claim every at, was_set in old flags { flags[at] or not was_set }

  for job in jobs {
    for target in job.services { flags[target] = true }
  }
}

fn standing(members: [Size], may_fall: [Bool]) -> Int {
  members.count(member => member < may_fall.size and not may_fall[member])
}

proof fn stays_up(catalog: Catalog, jobs: [Job], may_fall: [Bool], service: Size) {
  require service < may_fall.size, may_fall.size == catalog.services.size
  require has_targets(may_fall, jobs), not may_fall[service]
  require every need in catalog.services[service].needs {
    standing(need.members, may_fall) >= need.at_least
      and every member in need.members { may_fall[member] or is_never_down(catalog, jobs, member) }
  }

  claim is_never_down(catalog, jobs, service)

  prove every minute: Int { not is_stopped(catalog, jobs, service, minute) } by {
    prove every need in catalog.services[service].needs {
      not is_unmet(catalog, jobs, service, need, minute)
    } by {
      standing_members_work(catalog, jobs, may_fall, service, need.members, minute)
    }
  }
}

proof fn standing_members_work(
  catalog: Catalog,
  jobs: [Job],
  may_fall: [Bool],
  service: Size,
  members: [Size],
  minute: Int,
) {
  require every member in members {
    member < may_fall.size and (may_fall[member] or not is_down(catalog, jobs, member, minute))
  }

  claim working(catalog, jobs, service, members, minute)
    >= members.count(member => member < may_fall.size and not may_fall[member])

  if members.size > 0 {
    standing_members_work(catalog, jobs, may_fall, service, members[..members.size - 1], minute)
  }
}
