// Facts that follow from rules.stet, which let the searches skip most of the calendar.
import ./catalog { Catalog }
import ./rules { Job, is_delayed, is_down, is_in_maintenance, is_safe, is_stopped, is_unmet }
import ./scopes { includes_its_support }

// From the minute `start` until `end`, `more` takes down all that `fewer` does in this scope.
pub spec fn has_same_work(more: [Job], fewer: [Job], scope: [Bool], start: Int, end: Int) -> Bool {
  every service in 0..scope.size {
    every minute: Int {
      if scope[service] and start <= minute < end and is_in_maintenance(fewer, service, minute) {
        is_in_maintenance(more, service, minute)
      }
    }
  }
}

// More work never brings a service up, and only recent work on its support can take it down.
pub proof fn same_work_same_outage(
  catalog: Catalog,
  more: [Job],
  fewer: [Job],
  scope: [Bool],
  start: Int,
  end: Int,
  service: Size,
  minute: Int,
) {
  require includes_its_support(catalog, scope), service < scope.size, scope[service]
  require has_same_work(more, fewer, scope, start, end)
  require start + catalog.recovery[service] <= minute < end
  decreases (service, 1)
  claim if is_down(catalog, fewer, service, minute) { is_down(catalog, more, service, minute) }

  since = minute - catalog.services[service].restart_minutes
  prove every earlier: Int {
    if since <= earlier <= minute and is_stopped(catalog, fewer, service, earlier) {
      is_stopped(catalog, more, service, earlier)
    }
  } by {
    same_work_same_stop(catalog, more, fewer, scope, start, end, service, earlier)
  }
}

proof fn same_work_same_stop(
  catalog: Catalog,
  more: [Job],
  fewer: [Job],
  scope: [Bool],
  start: Int,
  end: Int,
  service: Size,
  minute: Int,
) {
  require includes_its_support(catalog, scope), service < scope.size, scope[service]
  require has_same_work(more, fewer, scope, start, end)
  require start + catalog.recovery[service] - catalog.services[service].restart_minutes <= minute
  require minute < end, Int.min_value() <= minute <= Int.max_value()
  decreases (service, 0)
  claim if is_stopped(catalog, fewer, service, minute) {
    is_stopped(catalog, more, service, minute)
  }

  prove every need in catalog.services[service].needs {
    if is_unmet(catalog, fewer, service, need, minute) {
      is_unmet(catalog, more, service, need, minute)
    }
  } by {
    prove every member in need.members {
      if is_down(catalog, fewer, member, minute) { is_down(catalog, more, member, minute) }
    } by {
      same_work_same_outage(catalog, more, fewer, scope, start, end, member, minute)
    }
  }
}

pub proof fn more_work_keeps_outages(catalog: Catalog, more: [Job], fewer: [Job]) {
  require every job in fewer {
    any same in more { same.services == job.services and same.span == job.span }
  }

  claim every service in 0..catalog.services.size {
    every minute: Int {
      if is_down(catalog, fewer, service, minute) { is_down(catalog, more, service, minute) }
    }
  } by {
    scope = catalog.services.map(_ => true)
    long_ago = minute - catalog.longest_recovery
    same_work_same_outage(catalog, more, fewer, scope, long_ago, minute + 1, service, minute)
  }
}

// One more job can't cure an outage.
pub proof fn safe_without_job(catalog: Catalog, others: [Job], job: Job, from: Int) {
  claim if is_safe(catalog, others + [job], from) { is_safe(catalog, others, from) }

  more_work_keeps_outages(catalog, others + [job], others)
}

// No Span includes the last minute that an Int can hold, but a search loses nothing by that.
pub proof fn nothing_goes_down_last(catalog: Catalog, jobs: [Job]) {
  last = Int.max_value()
  claim every service in 0..catalog.services.size {
    if is_down(catalog, jobs, service, last) { is_down(catalog, jobs, service, last - 1) }
  } by {
    downtime_begins_with_a_job(catalog, jobs, service, last)
  }
}

proof fn downtime_begins_with_a_job(catalog: Catalog, jobs: [Job], service: Size, minute: Int) {
  require Int.min_value() < minute, every job in jobs { job.span.start != minute }
  require is_down(catalog, jobs, service, minute)
  decreases service
  claim is_down(catalog, jobs, service, minute - 1)

  prove every need in catalog.services[service].needs {
    if is_unmet(catalog, jobs, service, need, minute) {
      is_unmet(catalog, jobs, service, need, minute - 1)
    }
  } by {
    prove every member in need.members {
      if is_down(catalog, jobs, member, minute) { is_down(catalog, jobs, member, minute - 1) }
    } by {
      downtime_begins_with_a_job(catalog, jobs, member, minute)
    }
  }

  prove if is_stopped(catalog, jobs, service, minute) {
    is_stopped(catalog, jobs, service, minute - 1)
  }
}

// What a job takes down by itself goes down just the same if the job is put off.
pub proof fn downtime_moves_with_job(
  catalog: Catalog,
  others: [Job],
  job: Job,
  later: Job,
  service: Size,
  minute: Int,
) {
  delay = later.span.start - job.span.start

  require is_delayed(later, job), minute + delay <= Int.max_value()
  require is_down(catalog, [job], service, minute)
  decreases service

  claim is_down(catalog, others + [later], service, minute + delay)

  prove every stop: Int {
    if stop <= minute and is_stopped(catalog, [job], service, stop) {
      is_stopped(catalog, others + [later], service, stop + delay)
    }
  } by {
    prove every need in catalog.services[service].needs {
      if is_unmet(catalog, [job], service, need, stop) {
        is_unmet(catalog, others + [later], service, need, stop + delay)
      }
    } by {
      prove every member in need.members {
        if is_down(catalog, [job], member, stop) {
          is_down(catalog, others + [later], member, stop + delay)
        }
      } by {
        downtime_moves_with_job(catalog, others, job, later, member, stop)
      }
    }
  }
}

// Whatever is down at some minute from `start` until `end` is still down at `end`.
pub spec fn nothing_recovers(
  catalog: Catalog,
  jobs: [Job],
  scope: [Bool],
  start: Int,
  end: Int,
) -> Bool {
  every service in 0..scope.size {
    every minute: Int {
      if scope[service] and start <= minute < end and is_down(catalog, jobs, service, minute) {
        is_down(catalog, jobs, service, end)
      }
    }
  }
}

// Putting a job off doesn't cure an outage, unless something recovers in the meantime.
pub proof fn delay_keeps_outage(
  catalog: Catalog,
  others: [Job],
  job: Job,
  later: Job,
  scope: [Bool],
  service: Size,
  minute: Int,
) {
  require includes_its_support(catalog, scope), service < scope.size, scope[service]
  require is_delayed(later, job), job.span.start <= minute <= Int.max_value()
  require nothing_recovers(catalog, others, scope, job.span.start, later.span.start)
  require is_down(catalog, others + [job], service, minute)
  decreases service
  claim is_down(catalog, others + [later], service, max(minute, later.span.start))

  then = max(minute, later.span.start)
  long_ago = minute - catalog.longest_recovery
  since = minute - catalog.services[service].restart_minutes
  if is_down(catalog, others, service, minute) {
    same_work_same_outage(
      catalog,
      others + [later],
      others,
      scope,
      long_ago,
      then + 1,
      service,
      then,
    )
  } else {
    // The job has a part in whatever stopped the service, so that stop moves along with it.
    prove every stop: Int {
      if since <= stop <= minute and is_stopped(catalog, others + [job], service, stop) {
        is_stopped(catalog, others + [later], service, max(stop, later.span.start))
      }
    } by {
      if stop < job.span.start {
        same_work_same_stop(
          catalog,
          others,
          others + [job],
          scope,
          long_ago,
          stop + 1,
          service,
          stop,
        )
      }

      moved = max(stop, later.span.start)
      prove every need in catalog.services[service].needs {
        if is_unmet(catalog, others + [job], service, need, stop) {
          is_unmet(catalog, others + [later], service, need, moved)
        }
      } by {
        prove every member in need.members {
          if is_down(catalog, others + [job], member, stop) {
            is_down(catalog, others + [later], member, moved)
          }
        } by {
          delay_keeps_outage(catalog, others, job, later, scope, member, stop)
        }
      }
    }
  }
}
