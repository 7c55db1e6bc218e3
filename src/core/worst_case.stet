// What some jobs would take down if all that could still be felt at some minute ran at once. That's
// far quicker to work out than downtime, and a service that would be up even then really is.
import ./catalog { Catalog, Need }
import ./rules { Job, is_down, is_stopped }
import ./scopes { includes_its_support }

// ## How long a stop is felt

pub spec fn bounds_restarts(restarts: [Int], catalog: Catalog, scope: [Bool]) -> Bool {
  bounds_restarts_from(0, restarts, catalog, scope)
}

spec fn bounds_restarts_from(first: Int, restarts: [Int], catalog: Catalog, scope: [Bool]) -> Bool {
  restarts.size == catalog.services.size
    and scope.size == restarts.size
    and every at, service in catalog.services {
      restarts[at] >= service.restart_minutes
        and if at >= first and scope[at] {
          members_outlast(restarts[at], service.needs, restarts, catalog)
        }
    }
}

spec fn members_outlast(minutes: Int, needs: [Need], restarts: [Int], catalog: Catalog) -> Bool {
  every need in needs {
    every member in need.members {
      member < min(restarts.size, catalog.services.size)
        and restarts[member] >= catalog.services[member].restart_minutes + minutes
    }
  }
}

// Returns the longest chain of restarts in the scope that begins with each service's own.
pub fn restarts_above(catalog: Catalog, scope: [Bool]) -> List<Int> {
  require scope.size == catalog.services.size
  claim bounds_restarts(result, catalog, scope)

  var restarts = catalog.services.map(service => Int(service.restart_minutes))
  for at in reverse 0..scope.size {
    invariant bounds_restarts_from(at, restarts, catalog, scope)

    minutes = restarts[at]
    if scope[at] {
      pass_down(minutes, catalog.services[at].needs, edit restarts, catalog)
    }
  }

  restarts
}

fn pass_down(minutes: Int, needs: [Need], edit restarts: List<Int>, catalog: Catalog) {
  claim restarts.size == old restarts.size and members_outlast(minutes, needs, restarts, catalog)
  claim every at, before in old restarts {
    restarts[at] == before or (restarts[at] > before and any need in needs { need.members.has(at) })
  }

  for need in needs {
    for member in need.members {
      restarts[member] = max(restarts[member], catalog.services[member].restart_minutes + minutes)
    }
  }
}

// ## What could be down

// The jobs come in two parts, so that a caller can leave some out without copying the rest.
pub fn could_take_down(
  catalog: Catalog,
  first: [Job],
  second: [Job],
  scope: [Bool],
  restarts: [Int],
  service: Size,
  minute: Int,
) -> Bool {
  proved require includes_its_support(catalog, scope) and service < scope.size and scope[service]
  proved require bounds_restarts(restarts, catalog, scope)
  claim result or not is_down(catalog, first + second, service, minute)

  var may_fall = List.filled(scope.size, false)
  mark_targets(edit may_fall, first, restarts, minute)
  mark_targets(edit may_fall, second, restarts, minute)

  spec jobs = first + second
  for at in 0..service + 1 {
    invariant may_fall.size == scope.size and has_targets(may_fall, jobs, restarts, minute)
    invariant every below in 0..at {
      if scope[below] and not may_fall[below] {
        runs_from(catalog, jobs, below, minute - restarts[below])
      }
    }

    if not scope[at] or may_fall[at] { continue }
    if catalog.services[at].needs.any(need => standing(need.members, may_fall) < need.at_least) {
      may_fall[at] = true
    } else {
      proof keeps_running(catalog, jobs, may_fall, at, minute - restarts[at])
    }
  }

  may_fall[service]
}

spec fn runs_from(catalog: Catalog, jobs: [Job], service: Size, from: Int) -> Bool {
  every minute: Int {
    if minute >= from { not is_stopped(catalog, jobs, service, minute) }
  }
}

spec fn has_targets(flags: [Bool], jobs: [Job], restarts: [Int], minute: Int) -> Bool {
  every job in jobs {
    every target in job.services {
      target < min(flags.size, restarts.size)
        and (flags[target] or job.span.end + restarts[target] <= minute)
    }
  }
}

fn mark_targets(edit flags: List<Bool>, jobs: [Job], restarts: [Int], minute: Int) {
  require flags.size == restarts.size
  claim flags.size == old flags.size and has_targets(flags, jobs, restarts, minute)
  claim every at, was_set in old flags { flags[at] or not was_set }

  for job in jobs {
    for target in job.services {
      if minute < job.span.end + restarts[target] { flags[target] = true }
    }
  }
}

fn standing(members: [Size], may_fall: [Bool]) -> Int {
  members.count(member => member < may_fall.size and not may_fall[member])
}

// ## Lemmas

proof fn keeps_running(catalog: Catalog, jobs: [Job], may_fall: [Bool], service: Size, from: Int) {
  require service < may_fall.size, may_fall.size == catalog.services.size
  require every job in jobs { job.span.end <= from or not job.services.has(service) }
  require every need in catalog.services[service].needs {
    standing(need.members, may_fall) >= need.at_least and every member in need.members {
      may_fall[member]
        or runs_from(catalog, jobs, member, from - catalog.services[member].restart_minutes)
    }
  }

  claim runs_from(catalog, jobs, service, from)

  prove every minute: Int {
    if minute >= from { not is_stopped(catalog, jobs, service, minute) }
  }
}
