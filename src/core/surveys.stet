// Rules out many starts for a job at once, so that a search needn't try every gap in the calendar.
//
// Wherever it starts, a job keeps the same services down for as long. So a start is ruled out if
// they'd be down in a minute when the approved jobs can't spare them. That misses an outage which
// needs the restart of something that the jobs only stop together, so other starts may clash too.
import ./catalog { Catalog }
import ./downtime { can_affect, downtimes, is_short, with_shortfalls }
import ./laws
import ./rules { Job, is_delayed, is_down, is_safe }
import ./scopes { includes_its_support, scope_around }
import ./slices { Slices }
import ./spans { Span, covered_by_at_least, depth, first_gap }

pub type Survey {
  scope: List<Bool>,
  minutes_down: List<Int>,          // For each service, because of the job alone.
  horizons: Map<Int, Int> = Map(),  // How far each of those lengths has been surveyed.
  ruled_out: List<Span> = [],
}

pub spec fn Survey.is_sound(self, catalog: Catalog, approved: [Job], job: Job) -> Bool {
  includes_its_support(catalog, @scope)
    and @minutes_down.size == catalog.services.size
    and every service, length in @minutes_down {
      keeps_down(catalog, approved, job, service, length)
    }
    and all_clash(@ruled_out, catalog, approved, job)
}

// However late the job starts, the service is then down for this many minutes.
spec fn keeps_down(
  catalog: Catalog,
  approved: [Job],
  job: Job,
  service: Size,
  length: Int,
) -> Bool {
  every later: Job, minute: Int {
    if is_delayed(later, job) and later.span.start <= minute < later.span.start + length {
      is_down(catalog, approved + [later], service, minute)
    }
  }
}

spec fn all_clash(starts: [Span], catalog: Catalog, approved: [Job], job: Job) -> Bool {
  every later: Job {
    if is_delayed(later, job) and depth(starts, later.span.start) > 0 {
      not is_safe(catalog, approved + [later], later.span.start)
    }
  }
}

// Returns none if the job causes an outage by itself.
pub fn Survey.of(catalog: Catalog, job: Job) -> Survey? {
  claim every approved: List<Job> {
    if result is some(survey) { survey.is_sound(catalog, approved, job) }
  }

  claim every approved: List<Job>, later: Job {
    if result is none and is_delayed(later, job) {
      not is_safe(catalog, approved + [later], later.span.start)
    }
  }

  scope = scope_around(catalog, job)
  origin = job.span.start
  minutes_down = downtimes(catalog, [job], scope).map(spans => first_gap(spans, origin) - origin)
  prove every approved: List<Job> {
    every service, length in minutes_down { keeps_down(catalog, approved, job, service, length) }
  } by {
    prove every later: Job, minute: Int {
      if is_delayed(later, job) and later.span.start <= minute < later.span.start + length {
        is_down(catalog, approved + [later], service, minute)
      }
    } by {
      laws.downtime_moves_with_job(
        catalog,
        approved,
        job,
        later,
        service,
        minute - later.span.start + origin,
      )
    }
  }

  for at, service in catalog.services {
    if service.protected and minutes_down[at] > 0 {
      prove every approved: List<Job>, later: Job {
        if is_delayed(later, job) { is_down(catalog, approved + [later], at, later.span.start) }
      }

      return none
    }
  }

  Survey { scope, minutes_down }
}

// Returns the first start from this one on that hasn't been ruled out.
pub fn Survey.next_start(self, from: Int) -> Int {
  claim result >= from
  claim every catalog: Catalog, approved: List<Job>, job: Job, later: Job {
    if @is_sound(catalog, approved, job)
        and is_delayed(later, job)
        and from <= later.span.start < result {
      not is_safe(catalog, approved + [later], later.span.start)
    }
  }

  first_gap(@ruled_out, from)
}

// This start caused an outage at this minute. Rules out the later ones that would do the same.
pub fn Survey.learn(
  edit self,
  catalog: Catalog,
  approved: [Job],
  job: Job,
  start: Int,
  minute: Int,
) {
  proved require @is_sound(catalog, approved, job)
  claim @is_sound(catalog, approved, job)

  length = @minutes_down.filter(minutes => minutes > minute - start).min() else return
  if @horizons.get(length) is some(horizon) and start + length <= horizon { return }

  // Looking further as the search goes on keeps the cost in step with the distance to the slot.
  ahead = Span { start: minute, end: start + 4 * (start - job.span.start + length) }
  period = Slices.of(catalog, approved, @scope, ahead).starting_at(catalog, minute)
  found = @clashing_starts(catalog, approved, job, length, period)
  @ruled_out = covered_by_at_least(1, @ruled_out + found)
  @horizons[length] = period.end
}

// Only goes by the services that the job keeps down for this length, or longer.
fn Survey.clashing_starts(
  self,
  catalog: Catalog,
  approved: [Job],
  job: Job,
  length: Int,
  period: Span,
) -> List<Span> {
  require length > 0
  proved require @is_sound(catalog, approved, job)
  claim all_clash(result, catalog, approved, job)

  taken = @minutes_down.map(minutes => minutes >= length)
  var starts = List<Span>()
  for service, spans in losses(catalog, approved, @scope, taken, period) {
    if not catalog.services[service].protected { continue }
    for span in spans {
      prove every later: Job {
        if is_delayed(later, job) and span.start - length < later.span.start < span.end {
          not is_safe(catalog, approved + [later], later.span.start)
        }
      } by {
        minute = max(span.start, later.span.start)
        prove depth(spans, minute) > 0 and are_down(taken, catalog, approved + [later], minute)
      }

      starts.push(Span { start: span.start - length + 1, end: span.end })
    }
  }

  starts
}

spec fn are_down(taken: [Bool], catalog: Catalog, jobs: [Job], minute: Int) -> Bool {
  every service, is_taken in taken {
    if is_taken { is_down(catalog, jobs, service, minute) }
  }
}

// In each of these minutes, a job that has the `taken` services down has this one down too.
spec fn is_loss(
  spans: [Span],
  catalog: Catalog,
  approved: [Job],
  taken: [Bool],
  service: Size,
) -> Bool {
  every job: Job, minute: Int {
    if depth(spans, minute) > 0 and are_down(taken, catalog, approved + [job], minute) {
      is_down(catalog, approved + [job], service, minute)
    }
  }
}

// Returns the minutes in which each service can't do without the `taken` ones.
fn losses(
  catalog: Catalog,
  approved: [Job],
  scope: [Bool],
  taken: [Bool],
  period: Span,
) -> List<List<Span>> {
  proved require includes_its_support(catalog, scope)
  claim result.size == catalog.services.size
  claim every service, spans in result { is_loss(spans, catalog, approved, taken, service) }

  nearby = approved.filter(job => can_affect(job, period, catalog.longest_recovery))
  down = downtimes(catalog, nearby, scope)
  var lost = List<List<Span>>()
  for at in 0..catalog.services.size {
    invariant lost.size == at
    invariant every spans in lost {
      every minute: Int { depth(spans, minute) <= 1 }
    }

    if not scope[at] {
      lost.push([])
    } else if taken[at] {
      lost.push([period])
    } else {
      spans = covered_by_at_least(1, with_shortfalls(down[at], catalog.services[at].needs, lost))
      proof next_layer_is_lost(catalog, approved, nearby, taken, lost, spans)
      lost.push(spans)
    }
  }

  lost
}

// ## Lemmas

proof fn next_layer_is_lost(
  catalog: Catalog,
  approved: [Job],
  nearby: [Job],
  taken: [Bool],
  lost: [List<Span>],
  spans: [Span],
) {
  require lost.size < catalog.services.size, every job in nearby { approved.has(job) }

  service = lost.size
  needs = catalog.services[service].needs

  require every below, known in lost { is_loss(known, catalog, approved, taken, below) }
  require every minute: Int {
    if depth(spans, minute) > 0 {
      is_down(catalog, nearby, service, minute)
        or any need in needs { is_short(need, lost, minute) }
    }
  }

  claim is_loss(spans, catalog, approved, taken, service)

  prove every job: Job, minute: Int {
    if depth(spans, minute) > 0 and are_down(taken, catalog, approved + [job], minute) {
      is_down(catalog, approved + [job], service, minute)
    }
  } by {
    laws.more_work_keeps_outages(catalog, approved + [job], nearby)
    prove every need in needs {
      if is_short(need, lost, minute) {
        rules.is_stopped(catalog, approved + [job], service, minute)
      }
    }
  }
}
