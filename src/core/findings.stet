// Remembers the large combinations of jobs that have been blamed. It takes a trial for each job to
// show that none is a bystander, and a thousand services on one cluster can share those trials.
import ./blame { is_responsible, responsible_jobs }
import ./catalog { Catalog }
import ./downtime { downtimes, includes_its_support, protected_scope, with_support }
import ./rules { Job, is_down }
import ./spans { Span, covered_by_at_least, depth, includes }

pub type Culprits = Frozen<List<Job>>

// When the culprits take a service down, and when they'd do so even without one of them.
data Finding { culprits: Culprits, caused: List<Span>, caused_by_fewer: List<Span> }

pub type Findings { by_service: List<List<Finding>> }

pub fn Findings.new(catalog: Catalog) -> Findings {
  Findings { by_service: List.filled(catalog.services.size, List<Finding>()) }
}

spec fn Finding.is_sound(self, catalog: Catalog, jobs: [Job], service: Size) -> Bool {
  every minute: Int {
    if depth(@caused, minute) > 0 and depth(@caused_by_fewer, minute) == 0 {
      is_responsible(@culprits, catalog, jobs, service, minute)
    }
  }
}

pub spec fn Findings.are_sound(self, catalog: Catalog, jobs: [Job]) -> Bool {
  every service, known in @by_service {
    every finding in known { finding.is_sound(catalog, jobs, service) }
  }
}

// Returns a combination that's responsible for the service being down at this minute.
pub fn Findings.blame(
  edit self,
  catalog: Catalog,
  jobs: [Job],
  scope: [Bool],
  service: Size,
  minute: Int,
) -> Culprits {
  proved require includes_its_support(catalog, scope) and service < scope.size and scope[service]
  proved require is_down(catalog, jobs, service, minute) and @are_sound(catalog, jobs)
  claim is_responsible(result, catalog, jobs, service, minute) and @are_sound(catalog, jobs)

  for finding in @by_service[service] {
    if includes(finding.caused, minute) and not includes(finding.caused_by_fewer, minute) {
      return finding.culprits
    }
  }

  culprits = Frozen.of(responsible_jobs(catalog, jobs, scope, service, minute))
  if culprits.size >= worth_remembering { @remember(catalog, jobs, culprits) }
  culprits
}

// A smaller combination is quicker to find again than to try on every service.
const worth_remembering = 10

fn Findings.remember(edit self, catalog: Catalog, jobs: [Job], culprits: Culprits) {
  proved require @are_sound(catalog, jobs) and every job in culprits { jobs.has(job) }
  claim @are_sound(catalog, jobs)

  down = downtimes(catalog, culprits, protected_scope(catalog))
  is_hit =
    List.filled_by(down.size, at => catalog.services[at].protected and not down[at].is_empty())
  if is_hit.count(hit => hit) < 2 { return }  // There's nobody to share the trials with.

  by_fewer = downtimes_without_one(catalog, culprits, with_support(catalog, is_hit))
  for service, caused in down {
    if is_hit[service] {
      @by_service[service].push(Finding { culprits, caused, caused_by_fewer: by_fewer[service] })
    }
  }
}

// Returns the minutes in which each service is down even if some one of the jobs is left out.
fn downtimes_without_one(catalog: Catalog, jobs: [Job], scope: [Bool]) -> List<List<Span>> {
  proved require includes_its_support(catalog, scope)
  claim result.size == scope.size
  claim every service, spans in result {
    if scope[service] { covers_trials(spans, catalog, jobs, service, jobs.size) }
  }

  var all = List.filled(scope.size, List<Span>())
  for at in 0..jobs.size {
    // Each service has its downtime from all of the trials so far.
    invariant all.size == scope.size and every service, spans in all {
      if scope[service] { covers_trials(spans, catalog, jobs, service, at) }
    }

    down = downtimes(catalog, jobs[..at] + jobs[at + 1..], scope)
    for service, spans in down {
      if spans.is_empty() { continue }
      all[service].extend(spans)
      all[service] = covered_by_at_least(1, all[service])
    }
  }

  all
}

// The spans have every minute in which the service is down without one of the first `count` jobs.
spec fn covers_trials(
  spans: [Span],
  catalog: Catalog,
  jobs: [Job],
  service: Size,
  count: Int,
) -> Bool {
  every at in 0..min(count, jobs.size) {
    every minute: Int {
      if is_down(catalog, jobs.without(at), service, minute) { depth(spans, minute) > 0 }
    }
  }
}
