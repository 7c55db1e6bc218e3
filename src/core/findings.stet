// Remembers the large combinations of jobs that have been blamed. It takes a trial for each job to
// show that none is a bystander, and a thousand services on one cluster can share those trials.
import ./blame { Trials, is_responsible, responsible_jobs }
import ./catalog { Catalog }
import ./downtime { downtimes }
import ./rules { Job, is_down }
import ./scopes { includes_its_support, protected_scope, with_support }
import ./spans { Span, covered_by_at_least, depth, includes }

pub type Culprits = Frozen<List<Job>>

// When the culprits take a service down, and when they'd do so even without one of them.
data Finding { culprits: Culprits, caused: List<Span>, caused_by_fewer: List<Span> }

pub type Findings {
  by_service: List<List<Finding>>,
  unshared: Int = 0,  // How many large combinations have been found since one was last shared.
}

pub fn Findings.new(catalog: Catalog) -> Findings {
  Findings { by_service: List.filled(catalog.services.size, List<Finding>()) }
}

spec fn Finding.is_sound(self, catalog: Catalog, jobs: [Job], service: Size) -> Bool {
  every minute: Int {
    if depth(@caused, minute) > 0 and depth(@caused_by_fewer, minute) == 0 {
      is_responsible(@culprits, catalog, jobs, service, minute)
    }
  }
}

pub spec fn Findings.are_sound(self, catalog: Catalog, jobs: [Job]) -> Bool {
  every service, known in @by_service {
    every finding in known { finding.is_sound(catalog, jobs, service) }
  }
}

// Returns a combination that's responsible for the service being down at this minute.
pub fn Findings.blame(
  edit self,
  catalog: Catalog,
  jobs: [Job],
  scope: [Bool],
  service: Size,
  minute: Int,
) -> Culprits {
  proved require includes_its_support(catalog, scope) and service < scope.size and scope[service]
  proved require is_down(catalog, jobs, service, minute) and @are_sound(catalog, jobs)
  claim is_responsible(result, catalog, jobs, service, minute) and @are_sound(catalog, jobs)

  for finding in @by_service[service] {
    if includes(finding.caused, minute) and not includes(finding.caused_by_fewer, minute) {
      return finding.culprits
    }
  }

  (found, trials) = responsible_jobs(catalog, jobs, scope, service, minute)
  culprits = Frozen.of(found)
  if culprits.size >= worth_remembering {
    // Looking for sharers takes a trial of every service, so do it less often while it's in vain.
    @unshared += 1
    if @unshared < 10 or @unshared % 10 == 0 {
      @remember(catalog, jobs, culprits, minute, worth_sharing(trials))
    }
  }

  culprits
}

// A smaller combination is quicker to find again than to try on every service.
const worth_remembering = 10

// Sharing takes exact trials, so it only pays among this many services.
table worth_sharing(found_by: Trials) -> Int {
  :quick => 20
  :exact => 2
}

fn Findings.remember(
  edit self,
  catalog: Catalog,
  jobs: [Job],
  culprits: Culprits,
  minute: Int,
  fewest_sharers: Int,
) {
  proved require @are_sound(catalog, jobs) and every job in culprits { jobs.has(job) }
  claim @are_sound(catalog, jobs)

  down = downtimes(catalog, culprits, protected_scope(catalog))
  is_hit =
    List.filled_by(down.size, at => catalog.services[at].protected and not down[at].is_empty())
  (sharers, by_fewer) =
    share_trials(catalog, culprits, is_hit, down, minute, fewest_sharers) else return
  @unshared = 0
  for service, caused in down {
    if sharers[service] {
      @by_service[service].push(Finding { culprits, caused, caused_by_fewer: by_fewer[service] })
    }
  }
}

// Returns the services that share the trials, and the minutes in which each is down even if some
// one of the jobs is left out. It's none as soon as too few of them may need all the jobs.
fn share_trials(
  catalog: Catalog,
  jobs: [Job],
  wanted: [Bool],
  caused: [List<Span>],
  minute: Int,
  fewest_sharers: Int,
) -> (List<Bool>, List<List<Span>>)? {
  require wanted.size == catalog.services.size
  claim if result is some((sharers, all)) {
    sharers.size == wanted.size and all.size == wanted.size and every service, spans in all {
      if sharers[service] {
        wanted[service] and covers_trials(spans, catalog, jobs, service, jobs.size)
      }
    }
  }

  var sharers = copy wanted, all = List.filled(wanted.size, List<Span>())
  for at in 0..jobs.size {
    // Each sharer has its downtime from all of the trials so far.
    invariant sharers.size == wanted.size
      and all.size == wanted.size
      and every service, spans in all {
        if sharers[service] {
          wanted[service] and covers_trials(spans, catalog, jobs, service, at)
        }
      }

    if sharers.count(shares => shares) < fewest_sharers { return none }
    down = downtimes(catalog, jobs[..at] + jobs[at + 1..], with_support(catalog, sharers))
    add_to_each(edit all, down)
    sharers = List.filled_by(
      down.size,
      service => sharers[service] and may_need_all(caused[service], down[service], minute),
    )
  }

  (sharers, all)
}

// A service that goes down without one of the jobs probably needs a smaller combination of its own,
// unless that job makes the difference at the minute for which they were blamed.
fn may_need_all(caused: [Span], caused_by_fewer: [Span], minute: Int) -> Bool {
  caused_by_fewer.is_empty() or (includes(caused, minute) and not includes(caused_by_fewer, minute))
}

fn add_to_each(edit all: List<List<Span>>, more: [List<Span>]) {
  require more.size == all.size
  claim all.size == more.size and every service, spans in all {
    every minute: Int {
      (depth(spans, minute) > 0)
        == (depth((old all)[service], minute) + depth(more[service], minute) > 0)
    }
  }

  for service, spans in more {
    if spans.is_empty() { continue }
    all[service].extend(spans)
    all[service] = covered_by_at_least(1, all[service])
  }
}

// The spans have every minute in which the service is down without one of the first `count` jobs.
spec fn covers_trials(
  spans: [Span],
  catalog: Catalog,
  jobs: [Job],
  service: Size,
  count: Int,
) -> Bool {
  every at in 0..min(count, jobs.size) {
    every minute: Int {
      if is_down(catalog, jobs.without(at), service, minute) { depth(spans, minute) > 0 }
    }
  }
}
