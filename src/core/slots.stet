// Finds the first time at which a job can be done safely.
import ./blame { responsible_jobs }
import ./catalog { Catalog }
import ./downtime { can_affect, downtimes }
import ./laws { delay_keeps_outage, nothing_recovers, same_work_same_outage }
import ./limits { Limits }
import ./rules { Job, is_delayed, is_down, is_safe }
import ./safety { find_outage }
import ./scopes { has_all_protected, includes_its_support, protected_scope, support_of }
import ./spans { Span, is_before, is_shifted }
import ./surveys { Survey }

// Every start from the job's own until `limit` causes an outage. With no limit, all of them do.
spec fn clashes_until(catalog: Catalog, approved: [Job], job: Job, limit: Int?) -> Bool {
  every later: Job {
    if is_delayed(later, job) and is_before(later.span.start, limit) {
      not is_safe(catalog, approved + [later], later.span.start)
    }
  }
}

// Every start from the job's own until `end` is outside the limits, or causes an outage.
pub spec fn nothing_fits_until(
  catalog: Catalog,
  approved: [Job],
  job: Job,
  limits: Limits,
  end: Int?,
) -> Bool {
  every later: Job {
    if is_delayed(later, job) and is_before(later.span.start, end) and limits.allow(later.span) {
      not is_safe(catalog, approved + [later], later.span.start)
    }
  }
}

// Returns the job's own span if that's safe and within the limits, or else the first later one that
// is. It's none if there will never be one, as when the job causes an outage by itself.
pub fn next_safe_slot(catalog: Catalog, approved: [Job], job: Job, limits: Limits) -> Span? {
  claim if result is some(span) { limits.allow(span) }
  claim if result is some(span) {
    is_delayed(Job { ..job, span }, job) and adds_no_outage(catalog, approved, Job { ..job, span })
  }

  claim nothing_fits_until(catalog, approved, job, limits, result?.start)

  scope = protected_scope(catalog)
  var survey = try Survey.of(catalog, job)
  var span = job.span, last_at_risk: Size? = none
  loop {
    // Every start that has been skipped is outside the limits, or would cause an outage.
    invariant nothing_fits_until(catalog, approved, job, limits, span.start)
    invariant is_shifted(span, job.span) and survey.is_sound(catalog, approved, job)

    span = try limits.first_fit(span)
    if survey.next_start(span.start) == span.start {
      moved = Job { ..copy job, span }

      // The service that ruled out the last start usually rules out this one, and is quick to
      // check.
      repeat = if last_at_risk is some(service) {
        first_clash(catalog, approved, support_of(catalog, service), moved)
      } else {
        none
      }

      clash = repeat else first_clash(catalog, approved, scope, moved) else return span
      last_at_risk = clash.service
      survey.learn(catalog, approved, job, span.start, clash.minute)
      if survey.next_start(span.start) == span.start {
        span = span.moved_to(try next_chance(catalog, approved, moved, clash))
      }
    }

    span = span.moved_to(survey.next_start(span.start))
  }
}

// Moves a job whose start has passed to the next minute.
pub fn soonest(job: Job, now: Int) -> Job {
  claim is_delayed(result, job)
  claim if job.span.start >= now { result == job } else { result.span.start == now + 1 }

  start = if job.span.start < now { now + 1 } else { job.span.start }
  Job { ..job, span: Span { start, end: start + job.span.minutes() } }
}

// Only looks at the jobs that are near this one.
pub fn is_harmless(catalog: Catalog, approved: [Job], job: Job) -> Bool {
  claim if result { adds_no_outage(catalog, approved, job) }
  claim every same: Job {
    if not result and same.services == job.services and same.span == job.span {
      not is_safe(catalog, approved + [same], job.span.start)
    }
  } by {
    laws.more_work_keeps_outages(catalog, approved + [same], approved + [job])
  }

  first_clash(catalog, approved, protected_scope(catalog), job) is none
}

// A protected service is only ever down with the job if it would have been without it.
pub spec fn adds_no_outage(catalog: Catalog, approved: [Job], job: Job) -> Bool {
  every service in 0..catalog.services.size {
    every minute: Int {
      if catalog.services[service].protected
          and is_down(catalog, approved + [job], service, minute) {
        is_down(catalog, approved, service, minute)
      }
    }
  }
}

// A protected service that's down at this minute, given the job and those that are near it.
data Clash { service: Size, minute: Int, nearby: List<Job> }

spec fn is_clash(clash: Clash, catalog: Catalog, approved: [Job], job: Job) -> Bool {
  clash.service < catalog.services.size
    and catalog.services[clash.service].protected
    and clash.minute >= job.span.start
    and every other in clash.nearby { other == job or approved.has(other) }
    and is_down(catalog, clash.nearby, clash.service, clash.minute)
}

// Only looks at the protected services that are in the scope.
fn first_clash(catalog: Catalog, approved: [Job], scope: [Bool], job: Job) -> Clash? {
  proved require includes_its_support(catalog, scope)
  claim if result is some(clash) { is_clash(clash, catalog, approved, job) }
  claim if result is none and has_all_protected(catalog, scope) {
    adds_no_outage(catalog, approved, job)
  }

  // This runs a minute past the last that the job can affect. That minute only shows beside a saved
  // clash, where it decides which slot a request that's too late is offered.
  recovery = catalog.longest_recovery
  period = Span { start: job.span.start, end: job.span.end + recovery + 1 }
  var nearby = approved.filter(other => can_affect(other, period, recovery))
  nearby.push(job)

  (service, minute) = find_outage(catalog, nearby, scope, job.span.start) else {
    proof if has_all_protected(catalog, scope) {
      nearby_jobs_decide(catalog, approved, nearby, scope, job)
    }

    return none
  }

  proof laws.more_work_keeps_outages(catalog, approved + [job], nearby)
  Clash { service, minute, nearby }
}

// Returns the first start that might avoid this clash.
fn next_chance(catalog: Catalog, approved: [Job], job: Job, clash: Clash) -> Int? {
  proved require is_clash(clash, catalog, approved, job)
  claim if result is some(start) { start > job.span.start }
  claim clashes_until(catalog, approved, job, result)

  Clash { service, minute, nearby } = clash
  support = support_of(catalog, service)
  (culprits, _) = responsible_jobs(catalog, nearby, support, service, minute)
  others = culprits.filter(other => other != job)
  proof laws.more_work_keeps_outages(catalog, others + [job], culprits)
  recovery = next_recovery(catalog, others, support, job.span.start)
  prove every later: Job {
    if is_delayed(later, job) and is_before(later.span.start, recovery) {
      not is_safe(catalog, approved + [later], later.span.start)
    }
  } by {
    then = max(minute, later.span.start)
    long_ago = then - catalog.longest_recovery
    delay_keeps_outage(catalog, others, job, later, support, service, minute)
    same_work_same_outage(
      catalog,
      approved + [later],
      others + [later],
      support,
      long_ago,
      then + 1,
      service,
      then,
    )
  }

  recovery
}

// Returns the first minute after `from` at which something in the scope comes back up.
fn next_recovery(catalog: Catalog, jobs: [Job], scope: [Bool], from: Int) -> Int? {
  proved require includes_its_support(catalog, scope)
  claim if result is some(minute) { minute > from }
  claim every end: Int {
    if is_before(end, result) { nothing_recovers(catalog, jobs, scope, from, end) }
  }

  down = downtimes(catalog, jobs, scope)
  var next: Int? = none
  for spans in down {
    for span in spans {
      if span.end > from { next = min(span.end, next else span.end) }
    }
  }

  prove every spans in down {
    every span in spans {
      if span.end > from { not is_before(span.end, next) }
    }
  }

  next
}

// A job can't affect any minute before it starts, or after everything has had time to restart.
proof fn nearby_jobs_decide(
  catalog: Catalog,
  approved: [Job],
  nearby: [Job],
  scope: [Bool],
  job: Job,
) {
  reach = catalog.longest_recovery
  all = approved + [job]

  require includes_its_support(catalog, scope)
  require has_all_protected(catalog, scope)
  require laws.has_same_work(nearby, all, scope, job.span.start - reach, job.span.end + reach)
  require is_safe(catalog, nearby, job.span.start)

  claim adds_no_outage(catalog, approved, job)

  prove every service in 0..catalog.services.size {
    every minute: Int {
      if catalog.services[service].protected and is_down(catalog, all, service, minute) {
        is_down(catalog, approved, service, minute)
      }
    }
  } by {
    if job.span.start <= minute < job.span.end + reach {
      same_work_same_outage(
        catalog,
        nearby,
        all,
        scope,
        minute - reach,
        minute + 1,
        service,
        minute,
      )
    } else {
      same_work_same_outage(
        catalog,
        approved,
        all,
        scope,
        minute - reach,
        minute + 1,
        service,
        minute,
      )
    }
  }
}
