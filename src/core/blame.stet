// Finds the combination of jobs that's responsible for an outage.
import ./catalog { Catalog }
import ./downtime { downtimes, includes_its_support, with_support }
import ./laws { same_work_same_outage }
import ./rules { Job, is_down }
import ./spans { Span, depth }

// The culprits are among the jobs, take the service down together, and wouldn't if any one of them
// were left out.
pub spec fn is_responsible(
  culprits: [Job],
  catalog: Catalog,
  jobs: [Job],
  service: Size,
  minute: Int,
) -> Bool {
  every job in culprits { jobs.has(job) }
    and is_down(catalog, culprits, service, minute)
    and every at in 0..culprits.size { not is_down(catalog, culprits.without(at), service, minute) }
}

pub fn support_of(catalog: Catalog, service: Size) -> List<Bool> {
  claim includes_its_support(catalog, result) and service < result.size and result[service]

  var wanted = List.filled(catalog.services.size, false)
  wanted[service] = true
  with_support(catalog, wanted)
}

// If several combinations would each be enough, this returns one of them.
pub fn responsible_jobs(
  catalog: Catalog,
  jobs: [Job],
  scope: [Bool],
  service: Size,
  minute: Int,
) -> List<Job> {
  proved require includes_its_support(catalog, scope) and service < scope.size and scope[service]
  proved require is_down(catalog, jobs, service, minute)
  claim is_responsible(result, catalog, jobs, service, minute)

  since = minute - catalog.recovery[service]
  var suspects = jobs.filter(job => {
    job.span.start <= minute and since < job.span.end and job.services.any(target => scope[target])
  })

  proof same_work_same_outage(catalog, suspects, jobs, scope, since, minute, service, minute)

  // There may be thousands of bystanders, so try leaving out a whole batch of suspects at a time.
  var needed = 0, batch = suspects.size / 2
  while needed < suspects.size {
    // The suspects still cause the outage.
    invariant is_down(catalog, suspects, service, minute)

    // Each of the first `needed` has a part in it.
    invariant every at in 0..needed { not is_down(catalog, suspects.without(at), service, minute) }

    batch = batch.clamp(1, suspects.size - needed)
    others = suspects[..needed] + suspects[needed + batch..]
    if downtime_at(catalog, others, scope, service, minute) is none {
      if batch == 1 { needed += 1 } else { batch /= 2 }
    } else {
      prove every at in 0..needed { not is_down(catalog, others.without(at), service, minute) } by {
        same_work_same_outage(
          catalog,
          suspects.without(at),
          others.without(at),
          scope,
          since,
          minute,
          service,
          minute,
        )
      }

      suspects = others
      batch *= 2
    }
  }

  suspects
}

// Returns the stretch of the service's downtime that includes this minute, or none if it's up.
pub fn downtime_at(
  catalog: Catalog,
  jobs: [Job],
  scope: [Bool],
  service: Size,
  minute: Int,
) -> Span? {
  proved require includes_its_support(catalog, scope) and service < scope.size and scope[service]
  claim (result is not none) == is_down(catalog, jobs, service, minute)
  claim if result is some(span) {
    span.start <= minute < span.end and every other: Int {
      if span.start <= other < span.end { is_down(catalog, jobs, service, other) }
    }
  }

  down = downtimes(catalog, jobs, scope)

  down[service].first_where(span => span.start <= minute < span.end)
}
