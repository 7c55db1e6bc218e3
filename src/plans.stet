// Decides which of several requests are approved, and when.
import ./calendar { Calendar }
import ./core/permits { Permits }
import ./core/slots { is_harmless, next_safe_slot, soonest }
import ./minutes
import ./windows { Window }

// A request, and the approved window that it becomes.
pub data Placement { request: Window, window: Window }

// Approves each request that fits as it stands, and then moves those that may be moved. They're
// added to the calendar, but nothing is saved. It calls `pause` before each one that it tries.
pub fn place<E>(
  edit calendar: Calendar,
  permits: Permits,
  requests: [Window],
  pause: fn() fails E,
) -> List<Placement> {
  var placements = List<Placement>(), remaining = List<Window>()
  for request in requests {
    pause()
    if as_it_stands(calendar, permits, request) is some(window) {
      calendar.add(window)
      placements.push(Placement { request, window })
    } else {
      remaining.push(request)
    }
  }

  for request in remaining {
    pause()
    if at_next_slot(calendar, permits, request) is some(window) {
      calendar.add(window)
      placements.push(Placement { request, window })
    }
  }

  placements
}

fn as_it_stands(calendar: Calendar, permits: Permits, request: Window) -> Window? {
  job = calendar.job_for(request)
  fits = job.span.start >= calendar.now
    and permits.allow(request.services, job.span)
    and is_harmless(calendar.catalog, calendar.jobs, job)
  if fits { Window { ..request, status: :approved } } else { none }
}

fn at_next_slot(calendar: Calendar, permits: Permits, request: Window) -> Window? {
  latest_end = minutes.of(try request.latest_end)
  job = soonest(calendar.job_for(request), calendar.now)
  var limits = permits.limits(request.services, job.span.start)
  limits.last_start = min(limits.last_start, latest_end - job.span.minutes())
  slot = try next_safe_slot(calendar.catalog, calendar.jobs, job, limits)
  Window {
    ..request,
    status: :approved,
    starts_at: minutes.timestamp(slot.start),
    ends_at: minutes.timestamp(slot.end),
  }
}
