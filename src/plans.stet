// Decides which of several requests are approved, and when.
import ./calendar { Calendar, is_job_for }
import ./core/laws
import ./core/permits { Permits, is_in_reach, is_permitted }
import ./core/rules { Job, is_delayed, is_safe }
import ./core/slots { is_harmless, next_safe_slot, soonest }
import ./minutes
import ./row_rules
import ./windows { Window }

// A request, and the approved window that it becomes.
pub data Placement { request: Window, window: Window }

type Round = as_it_stands | moved

// ## What a plan has to do

// It keeps rule 9, it isn't too late, and it's permitted.
spec fn is_allowed(window: Window, request: Window, permits: Permits, now: Int) -> Bool {
  row_rules.is_placement(window, request)
    and minutes.of(window.starts_at) >= now
    and row_rules.is_permitted(window, permits.catalog, permits.bans)
}

// The calendar has gained just these placements, which are all allowed, and it has no outage.
pub spec fn is_sound(
  placements: [Placement],
  requests: [Window],
  permits: Permits,
  before: Calendar,
  after: Calendar,
) -> Bool {
  is_extension(after, before)
    and after.windows == before.windows + placements.map(each => each.window)
    and is_safe(after.catalog, after.jobs, after.now)
    and every each in placements {
      requests.has(each.request) and is_allowed(each.window, each.request, permits, after.now)
    }
}

spec fn is_extension(after: Calendar, before: Calendar) -> Bool {
  identical(after.catalog, before.catalog)
    and after.now == before.now
    and after.since == before.since
    and every job in before.jobs { after.jobs.has(job) }
}

spec fn is_placed(request: Window, placements: [Placement]) -> Bool {
  any each in placements { each.request == request }
}

// In this round, the request could have the time of `later` if nothing else were going on.
spec fn is_option(later: Job, request: Window, round: Round, permits: Permits, now: Int) -> Bool {
  (own_start, start) = (minutes.of(request.starts_at), later.span.start)
  first = if own_start < now { now + 1 } else { own_start }
  start >= first
    and is_permitted(permits.catalog, permits.bans, request.services, later.span)
    and match round {
      :as_it_stands => start == own_start
      :moved => request.latest_end is some(latest)
        and later.span.end <= minutes.of(latest)
        and is_in_reach(permits.catalog, request.services, first, start)
    }
}

// Each of the request's options would cause an outage.
spec fn is_stuck(request: Window, round: Round, permits: Permits, calendar: Calendar) -> Bool {
  any job: Job {
    is_job_for(job, request, calendar.catalog) and every later: Job {
      if is_delayed(later, job) and is_option(later, request, round, permits, calendar.now) {
        not is_safe(calendar.catalog, calendar.jobs + [later], calendar.now)
      }
    }
  }
}

// ## Making one

// Approves each request that fits as it stands, and then moves those that may be moved. They're
// added to the calendar, but nothing is saved. It calls `pause` before each one that it tries.
pub fn place<E>(
  edit calendar: Calendar,
  permits: Permits,
  requests: [Window],
  pause: fn() fails E,
) -> List<Placement> {
  proved require is_safe(calendar.catalog, calendar.jobs, calendar.now)
  proved require every request in requests { request.status == :requested }
  claim if succeeds { is_sound(result, requests, permits, old calendar, calendar) }

  // No request is left unplaced that would still fit.
  claim if succeeds {
    every request in requests {
      is_placed(request, result)
        or (is_stuck(request, :as_it_stands, permits, calendar)
          and is_stuck(request, :moved, permits, calendar))
    }
  }

  (kept, remaining) = run_round(:as_it_stands, edit calendar, permits, requests, pause)
  spec halfway = calendar
  (moved, _) = run_round(:moved, edit calendar, permits, remaining, pause)
  prove every request in remaining { is_stuck(request, :as_it_stands, permits, calendar) } by {
    stays_stuck(request, :as_it_stands, permits, halfway, calendar)
  }

  kept + moved
}

// Returns the placements, and the requests that remain.
fn run_round<E>(
  round: Round,
  edit calendar: Calendar,
  permits: Permits,
  requests: [Window],
  pause: fn() fails E,
) -> (List<Placement>, List<Window>) {
  proved require is_safe(calendar.catalog, calendar.jobs, calendar.now)
  proved require every request in requests { request.status == :requested }
  claim if succeeds {
    is_sound(result.0, requests, permits, old calendar, calendar)
      and every request in requests { is_placed(request, result.0) or result.1.has(request) }
      and every left in result.1 {
        requests.has(left) and is_stuck(left, round, permits, calendar)
      }
  }

  var placements = List<Placement>(), remaining = List<Window>()
  for request in requests {
    // The plan is sound so far, and no later placement makes room for a request that was left.
    invariant is_sound(placements, requests, permits, old calendar, calendar)
    invariant every left in remaining {
      requests.has(left) and is_stuck(left, round, permits, calendar)
    }

    pause()
    found = match round {
      :as_it_stands => as_it_stands(calendar, permits, request)
      :moved => at_next_slot(calendar, permits, request)
    }

    if found is some(window) {
      spec before = calendar
      calendar.add(window)
      placements.push(Placement { request, window })
      prove every left in remaining { is_stuck(left, round, permits, calendar) } by {
        stays_stuck(left, round, permits, before, calendar)
      }
    } else {
      remaining.push(request)
    }
  }

  (placements, remaining)
}

fn as_it_stands(calendar: Calendar, permits: Permits, request: Window) -> Window? {
  proved require is_safe(calendar.catalog, calendar.jobs, calendar.now),
    request.status == :requested
  claim if result is some(window) {
    is_allowed(window, request, permits, calendar.now)
      and is_safe(calendar.catalog, calendar.jobs + [calendar.job_for(window)], calendar.now)
  }

  claim if result is none { is_stuck(request, :as_it_stands, permits, calendar) }

  job = calendar.job_for(request)
  if job.span.start < calendar.now or not permits.allow(request.services, job.span) { return none }
  if not is_harmless(calendar.catalog, calendar.jobs, job) { return none }
  Window { ..request, status: :approved }
}

fn at_next_slot(calendar: Calendar, permits: Permits, request: Window) -> Window? {
  proved require is_safe(calendar.catalog, calendar.jobs, calendar.now),
    request.status == :requested
  claim if result is some(window) {
    is_allowed(window, request, permits, calendar.now)
      and is_safe(calendar.catalog, calendar.jobs + [calendar.job_for(window)], calendar.now)
  }

  claim if result is none { is_stuck(request, :moved, permits, calendar) }

  job = soonest(calendar.job_for(request), calendar.now)
  latest_end = minutes.of(try request.latest_end)
  var limits = permits.limits(request.services, job.span.start)
  spec usual = limits
  limits.last_start = min(limits.last_start, latest_end - job.span.minutes())
  prove every later: Job {
    if is_delayed(later, job) and is_option(later, request, :moved, permits, calendar.now) {
      usual.allow(later.span) and limits.allow(later.span)
    }
  }

  slot = try next_safe_slot(calendar.catalog, calendar.jobs, job, limits)
  Window {
    ..request,
    status: :approved,
    starts_at: minutes.timestamp(slot.start),
    ends_at: minutes.timestamp(slot.end),
  }
}

// More work never makes room for a request.
proof fn stays_stuck(
  request: Window,
  round: Round,
  permits: Permits,
  before: Calendar,
  after: Calendar,
) {
  require is_stuck(request, round, permits, before), is_extension(after, before)
  claim is_stuck(request, round, permits, after)

  prove every later: Job {
    if is_safe(after.catalog, after.jobs + [later], after.now) {
      is_safe(before.catalog, before.jobs + [later], before.now)
    }
  } by {
    laws.more_work_keeps_outages(before.catalog, after.jobs + [later], before.jobs + [later])
  }
}
