// Works out when each service is back: the first minute, from a given one on, in which it's up.
import ./catalog { Catalog }
import ./downtime { downtimes, with_support }
import ./laws { same_work_same_outage }
import ./rules { Job, is_down }
import ./spans { first_gap }

pub spec fn is_down_until(
  catalog: Catalog,
  jobs: [Job],
  service: Size,
  from: Int,
  until: Int,
) -> Bool {
  from <= until and every minute: Int {
    if from <= minute < until { is_down(catalog, jobs, service, minute) }
  }
}

pub spec fn is_back_at(catalog: Catalog, jobs: [Job], service: Size, from: Int, back: Int) -> Bool {
  is_down_until(catalog, jobs, service, from, back) and not is_down(catalog, jobs, service, back)
}

// Returns the minute at which each service is back.
//
// Every service's downtime for the whole calendar may not fit in memory. So each round only looks
// at the services that aren't back yet, up to a horizon that at least doubles.
pub fn comebacks(catalog: Catalog, jobs: [Job], from: Int) -> List<Int> {
  claim result.size == catalog.services.size
  claim every service, back in result { is_back_at(catalog, jobs, service, from, back) }

  var earliest = List.filled(catalog.services.size, from), horizon = from - 1
  while earliest.filter(back => back > horizon).min() is some(next) {
    // A comeback is certain once every job that starts by then has been counted.
    invariant earliest.size == catalog.services.size and every service, back in earliest {
      back >= from and (back > horizon or is_back_at(catalog, jobs, service, from, back))
    }

    scope = with_support(catalog, earliest.map(back => back > horizon))
    horizon = max(next, horizon + (horizon - from))
    found = comebacks_by(catalog, jobs, scope, from, horizon)
    earliest = List.filled_by(scope.size, at => if scope[at] { found[at] } else { earliest[at] })
  }

  earliest
}

// Only counts the jobs that start by the horizon, so a minute after that may be too early.
fn comebacks_by(
  catalog: Catalog,
  jobs: [Job],
  scope: [Bool],
  from: Int,
  horizon: Int,
) -> List<Int> {
  proved require downtime.includes_its_support(catalog, scope)
  claim result.size == catalog.services.size
  claim every service, back in result {
    back >= from
      and if scope[service] and back <= horizon { is_back_at(catalog, jobs, service, from, back) }
  }

  begun = jobs.filter(job => job.span.start <= horizon)
  prove every service in 0..scope.size {
    every minute: Int {
      if scope[service] and minute <= horizon {
        is_down(catalog, begun, service, minute) == is_down(catalog, jobs, service, minute)
      }
    }
  } by {
    long_ago = minute - catalog.longest_recovery
    same_work_same_outage(catalog, jobs, begun, scope, long_ago, minute, service, minute)
    same_work_same_outage(catalog, begun, jobs, scope, long_ago, minute, service, minute)
  }

  downtimes(catalog, begun, scope).map(spans => first_gap(spans, from))
}
