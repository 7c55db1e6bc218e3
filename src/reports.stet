// What change managers are told: the services at risk, the windows responsible and the next safe
// slot. These can take a while, so call them outside a transaction, in `request.compute`.
import json { Json }
import time { Timestamp }
import ./calendar { Calendar }
import ./core/catalog { Catalog }
import ./core/laws
import ./core/limits { Limits }
import ./core/permits { Permits, is_permitted }
import ./core/risks { Risk, risks_in }
import ./core/rules { Job, is_delayed, is_safe }
import ./core/slots { adds_no_outage, nothing_fits_until, next_safe_slot, soonest }
import ./core/spans { Span }
import ./minutes { is_time_of }
import ./windows { Window }

pub data Outage { starts_at: Timestamp, ends_at: Timestamp, responsible_windows: List<Int> }
pub data ServiceAtRisk { service: Text, outage_minutes: Int, outages: List<Outage> }

// `windows` has the details of each one that's responsible for an outage.
pub data Clashes { at_risk: List<ServiceAtRisk> = [], windows: List<Window> = [] }
pub Clashes is Json

// The entry has the risk's service, total, times and windows.
spec fn describes(entry: ServiceAtRisk, risk: Risk, catalog: Catalog) -> Bool {
  risk.service < catalog.services.size
    and entry.service == catalog.services[risk.service].name
    and entry.outage_minutes == risk.minutes
    and entry.outages.size == risk.outages.size
    and every at, outage in risk.outages {
      shown = entry.outages[at]
      is_time_of(shown.starts_at, outage.span.start)
        and is_time_of(shown.ends_at, outage.span.end)
        and is_permutation(shown.responsible_windows, outage.culprits.map(job => job.id))
    }
}

// There's an entry for each risk, and no other.
spec fn lists(entries: [ServiceAtRisk], found: [Risk], catalog: Catalog) -> Bool {
  entries.size == found.size
    and every risk in found {
      any entry in entries { describes(entry, risk, catalog) }
    }
    and every entry in entries {
      any risk in found { describes(entry, risk, catalog) }
    }
}

pub fn clashes(calendar: Calendar, period: Span) -> Clashes {
  claim lists(result.at_risk, risks_in(calendar.catalog, calendar.jobs, period), calendar.catalog)
  claim if period.end == Int.max_value() {
    result.at_risk.is_empty() == is_safe(calendar.catalog, calendar.jobs, period.start)
  }

  risks = risks_in(calendar.catalog, calendar.jobs, period)
  at_risk = risks.map(risk => describe(calendar, risk)).sorted_by(each => each.service[..])
  var blamed = Set<Int>()
  for service in at_risk {
    for outage in service.outages { blamed.extend(outage.responsible_windows) }
  }

  windows = calendar.windows.filter(window => blamed.has(window.id.value))
  Clashes { at_risk, windows: windows.sorted_by(window => window.id.value) }
}

fn describe(calendar: Calendar, risk: Risk) -> ServiceAtRisk {
  claim describes(result, risk, calendar.catalog)

  ServiceAtRisk {
    service: calendar.catalog.services[risk.service].name,
    outage_minutes: risk.minutes,
    outages: risk.outages.map(outage => Outage {
      starts_at: minutes.timestamp(outage.span.start),
      ends_at: minutes.timestamp(outage.span.end),
      responsible_windows: outage.culprits.map(job => job.id).sorted(),
    }),
  }
}

pub type Verdict = safe | not_permitted | clash | blocked | too_late
pub data Slot { starts_at: Timestamp, ends_at: Timestamp }

pub data Assessment {
  verdict: Verdict,
  at_risk: List<ServiceAtRisk> = [],
  windows: List<Window> = [],
  outside_hours: List<Text>,
  freezes: List<Int>,
  next_safe_slot: Slot? = none,
}

pub Assessment is Json { writes_null = true }

// The slot is the first one from the job's own start on that's within the limits and adds no
// outage. With no slot, there's no such start.
spec fn is_first_slot(
  offered: Slot?,
  catalog: Catalog,
  approved: [Job],
  job: Job,
  limits: Limits,
) -> Bool {
  shown = offered else return nothing_fits_until(catalog, approved, job, limits, none)
  any moved: Job {
    is_time_of(shown.starts_at, moved.span.start)
      and is_time_of(shown.ends_at, moved.span.end)
      and is_delayed(moved, job)
      and limits.allow(moved.span)
      and adds_no_outage(catalog, approved, moved)
      and nothing_fits_until(catalog, approved, job, limits, moved.span.start)
  }
}

// Says what would happen if the window went ahead, along with the approved ones in the calendar.
pub fn assess(calendar: Calendar, permits: Permits, window: Window) -> Assessment {
  spec wanted = calendar.job_for(window)
  spec has_saved_clash = not is_safe(calendar.catalog, calendar.jobs, calendar.now)

  // For a request, this is just when `Calendar.can_approve` passes.
  claim (result.verdict is :safe | :not_permitted)
    == if window.status == :approved {
      not has_saved_clash
    } else {
      wanted.span.start >= calendar.now
        and is_safe(calendar.catalog, calendar.jobs + [wanted], calendar.now)
    }

  claim if result.verdict is :safe | :not_permitted {
    (result.verdict == :safe)
      == (window.status == :approved
        or is_permitted(permits.catalog, permits.bans, window.services, wanted.span))
  }

  claim result.outside_hours == permits.outside_hours(window.services, wanted.span)
  claim result.freezes == permits.broken_bans(window.services, wanted.span)

  claim (result.verdict == :too_late)
    == (window.status != :approved and minutes.of(window.starts_at) < calendar.now)

  claim (result.verdict == :blocked) == (result.verdict != :too_late and has_saved_clash)
  claim (result.verdict is :clash | :blocked) == not result.at_risk.is_empty()

  // A harmless window is never called a clash.
  claim if result.verdict == :clash { not adds_no_outage(calendar.catalog, calendar.jobs, wanted) }

  claim if window.status != :approved and result.verdict is :safe | :not_permitted | :clash {
    found = risks_in(calendar.catalog, calendar.jobs + [wanted], calendar.future())
    lists(result.at_risk, found, calendar.catalog)
  }

  claim if window.status == :approved or result.verdict == :blocked {
    found = risks_in(calendar.catalog, calendar.jobs, calendar.future())
    lists(result.at_risk, found, calendar.catalog)
  }

  claim if result.verdict == :blocked { result.next_safe_slot is none }
  claim if window.status != :approved and result.verdict != :blocked {
    from = soonest(wanted, calendar.now)
    limits = permits.limits(window.services, from.span.start)
    is_first_slot(result.next_safe_slot, calendar.catalog, calendar.jobs, from, limits)
  }

  job = calendar.job_for(window)
  outside_hours = permits.outside_hours(window.services, job.span)
  freezes = permits.broken_bans(window.services, job.span)
  first_try = soonest(job, calendar.now)
  limits = permits.limits(window.services, first_try.span.start)
  if window.status != :approved and job.span.start < calendar.now {
    next_safe_slot = find_slot(calendar.catalog, calendar.jobs, first_try, limits)
    return Assessment { verdict: :too_late, outside_hours, freezes, next_safe_slot }
  }

  // No route saves a clash, but another program's write or a restored backup could bring one in.
  saved = clashes(calendar, calendar.future())
  if not saved.at_risk.is_empty() {
    proof laws.safe_without_job(calendar.catalog, calendar.jobs, job, calendar.now)
    return Assessment {
      verdict: :blocked,
      at_risk: saved.at_risk,
      windows: saved.windows,
      outside_hours,
      freezes,
    }
  }

  if window.status == :approved {
    return Assessment { verdict: :safe, outside_hours, freezes, next_safe_slot: slot(job.span) }
  }

  var supposed = copy calendar
  supposed.add(window)
  Clashes { at_risk, windows } = clashes(supposed, calendar.future())
  verdict: Verdict = if not at_risk.is_empty() {
    :clash
  } else if permits.allow(window.services, job.span) {
    :safe
  } else {
    :not_permitted
  }

  next_safe_slot = find_slot(calendar.catalog, calendar.jobs, job, limits)
  Assessment { verdict, at_risk, windows, outside_hours, freezes, next_safe_slot }
}

fn find_slot(catalog: Catalog, approved: [Job], job: Job, limits: Limits) -> Slot? {
  claim is_first_slot(result, catalog, approved, job, limits)

  next_safe_slot(catalog, approved, job, limits).map(span => slot(span))
}

fn slot(span: Span) -> Slot {
  Slot { starts_at: minutes.timestamp(span.start), ends_at: minutes.timestamp(span.end) }
}
