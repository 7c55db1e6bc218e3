// Finds the combination of jobs that's responsible for an outage.
import ./catalog { Catalog }
import ./downtime { can_affect, downtimes }
import ./laws { same_work_same_outage }
import ./rules { Job, is_down }
import ./scopes { includes_its_support }
import ./spans { Span }
import ./worst_case { bounds_restarts, could_take_down, restarts_above }

// The culprits are among the jobs, take the service down together, and wouldn't if any one of them
// were left out.
pub spec fn is_responsible(
  culprits: [Job],
  catalog: Catalog,
  jobs: [Job],
  service: Size,
  minute: Int,
) -> Bool {
  every job in culprits { jobs.has(job) }
    and is_down(catalog, culprits, service, minute)
    and every at in 0..culprits.size { not is_down(catalog, culprits.without(at), service, minute) }
}

// A quick trial supposes that all recent jobs ran at once. So it can wrongly say that they cause an
// outage, but never wrongly that they don't.
pub type Trials = quick | exact

// If several combinations would each be enough, this returns one of them, and how it was found.
pub fn responsible_jobs(
  catalog: Catalog,
  jobs: [Job],
  scope: [Bool],
  service: Size,
  minute: Int,
) -> (List<Job>, Trials) {
  proved require includes_its_support(catalog, scope) and service < scope.size and scope[service]
  proved require is_down(catalog, jobs, service, minute)
  claim is_responsible(result.0, catalog, jobs, service, minute)

  // This is about one service, so only its own support and restarts count.
  (period, recovery) = (Span { start: minute, end: minute + 1 }, catalog.recovery[service])
  nearby = jobs.filter(job => {
    can_affect(job, period, recovery) and job.services.any(target => scope[target])
  })

  // Those that last longest are kept, so that a long outage needs few combinations.
  restarts = restarts_above(catalog, scope)
  suspects = nearby.sorted_by(job => felt_until(job, restarts))
  spec since = minute - recovery
  proof same_work_same_outage(catalog, suspects, jobs, scope, since, period.end, service, minute)

  guess = without_bystanders(:quick, catalog, suspects, scope, restarts, service, minute)
  if downtime_at(catalog, guess, scope, service, minute) is not none { return (guess, :quick) }
  (without_bystanders(:exact, catalog, suspects, scope, restarts, service, minute), :exact)
}

fn felt_until(job: Job, restarts: [Int]) -> Int {
  var longest = 0
  for target in job.services { longest = max(longest, restarts[target]) }
  job.span.end + longest
}

// Leaves out each job that the trials say the outage doesn't need, starting from the first.
fn without_bystanders(
  trials: Trials,
  catalog: Catalog,
  jobs: [Job],
  scope: [Bool],
  restarts: [Int],
  service: Size,
  minute: Int,
) -> List<Job> {
  proved require bounds_restarts(restarts, catalog, scope)
  proved require includes_its_support(catalog, scope) and service < scope.size and scope[service]
  proved require is_down(catalog, jobs, service, minute)
  claim every job in result { jobs.has(job) }
  claim trials == :quick or is_down(catalog, result, service, minute)
  claim every at in 0..result.size { not is_down(catalog, result.without(at), service, minute) }

  // There may be thousands of bystanders, so try leaving out a whole batch of suspects at a time.
  var suspects = copy jobs, needed = 0, batch = jobs.size / 2
  while needed < suspects.size {
    // With exact trials, the suspects still cause the outage.
    invariant trials == :quick or is_down(catalog, suspects, service, minute)

    // Each of the first `needed` has a part in the outage.
    invariant every at in 0..needed { not is_down(catalog, suspects.without(at), service, minute) }

    batch = batch.clamp(1, suspects.size - needed)
    (kept, untried) = (suspects[..needed], suspects[needed + batch..])
    are_enough = could_take_down(catalog, kept, untried, scope, restarts, service, minute)
      and (trials == :quick
        or downtime_at(catalog, kept + untried, scope, service, minute) is not none)
    if not are_enough {
      if batch == 1 { needed += 1 } else { batch /= 2 }
    } else {
      spec others = kept + untried
      prove every at in 0..needed { not is_down(catalog, others.without(at), service, minute) } by {
        same_work_same_outage(
          catalog,
          suspects.without(at),
          others.without(at),
          scope,
          minute - catalog.recovery[service],
          minute + 1,
          service,
          minute,
        )
      }

      suspects.remove_range(needed, needed + batch)
      batch *= 2
    }
  }

  suspects
}

// Returns the stretch of the service's downtime that includes this minute, or none if it's up.
pub fn downtime_at(
  catalog: Catalog,
  jobs: [Job],
  scope: [Bool],
  service: Size,
  minute: Int,
) -> Span? {
  proved require includes_its_support(catalog, scope) and service < scope.size and scope[service]
  claim (result is not none) == is_down(catalog, jobs, service, minute)
  claim if result is some(span) {
    span.start <= minute < span.end and every other: Int {
      if span.start <= other < span.end { is_down(catalog, jobs, service, other) }
    }
  }

  down = downtimes(catalog, jobs, scope)

  down[service].first_where(span => span.start <= minute < span.end)
}
