// Rules 1, 7, 8 and 9, stated of the saved rows: services by name, and windows by their times.
// These definitions never run. The lemmas show that core/, with its layers and jobs, agrees.
import time { Timestamp }
import ./core/catalog { Catalog, Definition, Name, is_layering, is_same_service }
import ./core/comebacks
import ./core/permits { Ban }
import ./core/rules { Job }
import ./core/spans { Span }
import ./minutes
import ./windows { Window }

pub spec fn approved_in(table: [Window]) -> [Window] {
  table.filter(window => window.status == :approved)
}

// Rule 1. From the minute `now` on, the approved windows never take a protected service down.
pub spec fn is_outage_free(services: [Definition], table: [Window], now: Int) -> Bool {
  stays_up(services, approved_in(table), now)
}

// No protected service is down from `from` on, if all of these windows go ahead.
pub spec fn stays_up(services: [Definition], windows: [Window], from: Int) -> Bool {
  every service in services {
    every minute: Int, layers: Int {
      if service.protected and minute >= from {
        not is_down(services, windows, service.name, minute, layers)
      }
    }
  }
}

// Rule 7. No service is back sooner for the change from `before` to `after`, given the approved
// windows.
pub spec fn brings_none_back_sooner(
  before: [Definition],
  after: [Definition],
  table: [Window],
  now: Int,
) -> Bool {
  approved = approved_in(table)
  every service in before {
    not is_back_sooner(before, after, approved, service.name, now)
  }
}

// There's a minute by which the service is back with the change, and wouldn't be without it.
// Nothing says that a deleted service is down, so it's back at once.
pub spec fn is_back_sooner(
  before: [Definition],
  after: [Definition],
  windows: [Window],
  name: Str,
  now: Int,
) -> Bool {
  any last: Int {
    stays_down(before, windows, name, now, last) and not stays_down(after, windows, name, now, last)
  }
}

// It's the first minute from `now` on in which the service is up.
pub spec fn is_back_at(
  services: [Definition],
  windows: [Window],
  name: Str,
  now: Int,
  back: Int,
) -> Bool {
  every last: Int {
    stays_down(services, windows, name, now, last) == (last < back)
  }
}

pub spec fn stays_down(
  services: [Definition],
  windows: [Window],
  name: Str,
  first: Int,
  last: Int,
) -> Bool {
  every minute: Int {
    if first <= minute <= last {
      any layers: Int { is_down(services, windows, name, minute, layers) }
    }
  }
}

// A service is down while it's stopped, and then for as long as it takes to restart. This only
// follows what it needs through so many `layers`, and the rule is about any number of those.
pub spec fn is_down(
  services: [Definition],
  windows: [Window],
  name: Str,
  minute: Int,
  layers: Int,
) -> Bool {
  decreases (layers, 0, 0)

  layers > 0 and any service in services {
    service.name == name and any earlier: Int {
      minute - service.restart_minutes <= earlier <= minute
        and is_stopped(services, windows, service, earlier, layers - 1)
    }
  }
}

pub spec fn is_stopped(
  services: [Definition],
  windows: [Window],
  service: Definition,
  minute: Int,
  layers: Int,
) -> Bool {
  decreases (layers, 2, 0)

  is_in_maintenance(windows, service.name, minute) or any group in service.needs {
    working(services, windows, group.members, minute, layers)
      < (group.at_least else group.members.size)
  }
}

// Counts the members that aren't down, for any reason.
pub spec fn working(
  services: [Definition],
  windows: [Window],
  members: [Name],
  minute: Int,
  layers: Int,
) -> Int {
  decreases (layers, 1, members.size)

  last = members.last() else return 0
  working(services, windows, members[..members.size - 1], minute, layers)
    + Int(not is_down(services, windows, last, minute, layers))
}

pub spec fn is_in_maintenance(windows: [Window], name: Str, minute: Int) -> Bool {
  any window in windows {
    window.services.has(name)
      and minutes.of(window.starts_at) <= minute < minutes.of(window.ends_at)
  }
}

// These are the table's approved windows, less any that ended by the time `since`.
pub spec fn is_recent_part(loaded: [Window], table: [Window], since: Timestamp) -> Bool {
  every window in loaded { window.status == :approved and table.has(window) }
    and every window in table {
      if window.status == :approved and window.ends_at > since { loaded.has(window) }
    }
}

// Rule 8. Each of the approved windows that hasn't begun by the minute `now` is permitted.
pub spec fn permits_coming_work(
  catalog: Catalog,
  bans: [Ban],
  approved: [Window],
  now: Int,
) -> Bool {
  every window in approved {
    if minutes.of(window.starts_at) > now { is_permitted(window, catalog, bans) }
  }
}

// All of its minutes are within its services' hours, and outside the freezes that cover them.
pub spec fn is_permitted(window: Window, catalog: Catalog, bans: [Ban]) -> Bool {
  (start, end) = (minutes.of(window.starts_at), minutes.of(window.ends_at))
  start < end and permits.is_permitted(catalog, bans, window.services, Span { start, end })
}

// Rule 9. It's the same request, but approved. If it has moved, then it's later, it's as long, and
// it ends by its `latest_end`.
pub spec fn is_placement(window: Window, request: Window) -> Bool {
  delay = minutes.of(window.starts_at) - minutes.of(request.starts_at)
  unmoved = Window { ..request, status: :approved }
  request.status == :requested
    and (window == unmoved
      or (window == Window { ..unmoved, starts_at: window.starts_at, ends_at: window.ends_at }
        and delay >= 0
        and minutes.of(window.ends_at) == minutes.of(request.ends_at) + delay
        and request.latest_end is some(latest)
        and minutes.of(window.ends_at) <= minutes.of(latest)))
}

// ## Taking things away

// It's the same work, it ends no later, and it hasn't gained an approval.
pub spec fn is_reduction(reduced: Window, window: Window) -> Bool {
  reduced.services == window.services
    and reduced.starts_at == window.starts_at
    and minutes.of(reduced.ends_at) <= minutes.of(window.ends_at)
    and (reduced.status != :approved or window.status == :approved)
}

// Once rule 1 holds, it goes on holding as time passes, services are deleted, requests are added,
// and windows are withdrawn or cut short.
pub proof fn less_stays_outage_free(
  services: [Definition],
  table: [Window],
  now: Int,
  later_services: [Definition],
  later_table: [Window],
  later: Int,
) {
  require is_outage_free(services, table, now), later >= now
  require every service in later_services { services.has(service) }
  require every reduced in later_table {
    reduced.status != :approved or any window in table { is_reduction(reduced, window) }
  }

  claim is_outage_free(later_services, later_table, later)

  more = approved_in(table)
  fewer = approved_in(later_table)
  prove every service in later_services {
    every minute: Int, layers: Int {
      if is_down(later_services, fewer, service.name, minute, layers) {
        is_down(services, more, service.name, minute, layers)
      }
    }
  } by {
    more_keeps_it_down(later_services, fewer, services, more, service.name, minute, layers)
  }
}

// Whatever is down is still down once a service has been added.
pub proof fn adding_brings_none_back_sooner(before: [Definition], after: [Definition], now: Int) {
  require every service in before { after.has(service) }
  claim every table: List<Window> { brings_none_back_sooner(before, after, table, now) } by {
    approved = approved_in(table)
    prove every service in before {
      every minute: Int, layers: Int {
        if is_down(before, approved, service.name, minute, layers) {
          is_down(after, approved, service.name, minute, layers)
        }
      }
    } by {
      more_keeps_it_down(before, approved, after, approved, service.name, minute, layers)
    }
  }
}

spec fn is_covered(fewer: [Window], more: [Window]) -> Bool {
  every reduced in fewer {
    any window in more { is_reduction(reduced, window) }
  }
}

proof fn more_keeps_it_down(
  some_services: [Definition],
  fewer: [Window],
  services: [Definition],
  more: [Window],
  name: Str,
  minute: Int,
  layers: Int,
) {
  require is_covered(fewer, more), every service in some_services { services.has(service) }
  decreases (layers, 0, 0)
  claim if is_down(some_services, fewer, name, minute, layers) {
    is_down(services, more, name, minute, layers)
  }

  if layers > 0 {
    prove every service in some_services {
      every earlier: Int {
        if is_stopped(some_services, fewer, service, earlier, layers - 1) {
          is_stopped(services, more, service, earlier, layers - 1)
        }
      }
    } by {
      prove every group in service.needs {
        working(services, more, group.members, earlier, layers - 1)
          <= working(some_services, fewer, group.members, earlier, layers - 1)
      } by {
        no_more_working(some_services, fewer, services, more, group.members, earlier, layers - 1)
      }
    }
  }
}

proof fn no_more_working(
  some_services: [Definition],
  fewer: [Window],
  services: [Definition],
  more: [Window],
  members: [Name],
  minute: Int,
  layers: Int,
) {
  require is_covered(fewer, more), every service in some_services { services.has(service) }
  decreases (layers, 1, members.size)
  claim working(services, more, members, minute, layers)
    <= working(some_services, fewer, members, minute, layers)

  if members.last() is some(last) {
    more_keeps_it_down(some_services, fewer, services, more, last, minute, layers)
    no_more_working(
      some_services,
      fewer,
      services,
      more,
      members[..members.size - 1],
      minute,
      layers,
    )
  }
}

// ## The layers agree

// From the minute `first` on, the jobs take down just the services that the windows do.
pub spec fn is_same_work(catalog: Catalog, jobs: [Job], windows: [Window], first: Int) -> Bool {
  every at, service in catalog.services {
    every minute: Int {
      if minute >= first {
        rules.is_in_maintenance(jobs, at, minute)
          == is_in_maintenance(windows, service.name, minute)
      }
    }
  }
}

// Work that ended before the slowest chain of restarts could have begun makes no difference.
pub proof fn layers_decide(
  catalog: Catalog,
  jobs: [Job],
  services: [Definition],
  windows: [Window],
  from: Int,
) {
  first = from - catalog.longest_recovery

  require is_layering(catalog, services), is_same_work(catalog, jobs, windows, first)

  claim rules.is_safe(catalog, jobs, from) == stays_up(services, windows, from)

  prove every at, service in catalog.services {
    every minute: Int, layers: Int {
      if minute >= from {
        agrees(
          is_down(services, windows, service.name, minute, layers),
          rules.is_down(catalog, jobs, at, minute),
          layers > at,
        )
      }
    }
  } by {
    down_in_both(catalog, jobs, services, windows, first, at, minute, layers)
  }

  // A service only needs those before it, so this many layers are enough.
  prove every at, service in catalog.services {
    every minute: Int {
      if minute >= from and rules.is_down(catalog, jobs, at, minute) {
        is_down(services, windows, service.name, minute, at + 1)
      }
    }
  }
}

pub proof fn same_comeback(
  catalog: Catalog,
  jobs: [Job],
  services: [Definition],
  windows: [Window],
  at: Size,
  from: Int,
  back: Int,
) {
  first = from - catalog.longest_recovery

  require is_layering(catalog, services), is_same_work(catalog, jobs, windows, first)
  require at < catalog.services.size, comebacks.is_back_at(catalog, jobs, at, from, back)
  require Int.min_value() <= back <= Int.max_value()

  name = catalog.services[at].name
  claim is_back_at(services, windows, name, from, back)

  prove every layers: Int { not is_down(services, windows, name, back, layers) } by {
    down_in_both(catalog, jobs, services, windows, first, at, back, layers)
  }

  prove every minute: Int {
    if from <= minute < back { is_down(services, windows, name, minute, at + 1) }
  } by {
    down_in_both(catalog, jobs, services, windows, first, at, minute, at + 1)
  }
}

pub proof fn comebacks_decide(
  before: [Definition],
  after: [Definition],
  windows: [Window],
  name: Str,
  now: Int,
  was: Int,
  will_be: Int,
) {
  require is_back_at(before, windows, name, now, was),
    is_back_at(after, windows, name, now, will_be)
  require Int.min_value() <= will_be <= Int.max_value()
  claim is_back_sooner(before, after, windows, name, now) == (will_be < was)
}

// Too few layers can only miss an outage.
spec fn agrees(by_name: Bool, by_position: Bool, has_all_layers: Bool) -> Bool {
  if has_all_layers { by_name == by_position } else { not by_name or by_position }
}

proof fn down_in_both(
  catalog: Catalog,
  jobs: [Job],
  services: [Definition],
  windows: [Window],
  first: Int,
  at: Size,
  minute: Int,
  layers: Int,
) {
  require is_layering(catalog, services), is_same_work(catalog, jobs, windows, first)
  require at < catalog.services.size, first + catalog.recovery[at] <= minute
  decreases (at, 2, 0)
  claim agrees(
    is_down(services, windows, catalog.services[at].name, minute, layers),
    rules.is_down(catalog, jobs, at, minute),
    layers > at,
  )

  layer = catalog.services[at]

  prove every service in services {
    every earlier: Int {
      if service.name == layer.name and minute - layer.restart_minutes <= earlier {
        agrees(
          is_stopped(services, windows, service, earlier, layers - 1),
          rules.is_stopped(catalog, jobs, at, earlier),
          layers > at,
        )
      }
    }
  } by {
    stopped_in_both(catalog, jobs, services, windows, first, at, service, earlier, layers - 1)
  }
}

proof fn stopped_in_both(
  catalog: Catalog,
  jobs: [Job],
  services: [Definition],
  windows: [Window],
  first: Int,
  at: Size,
  service: Definition,
  minute: Int,
  layers: Int,
) {
  require is_layering(catalog, services), is_same_work(catalog, jobs, windows, first)
  require at < catalog.services.size
  require is_same_service(catalog.services[at], service, catalog.services)
  require first + catalog.recovery[at] - service.restart_minutes <= minute
  require Int.min_value() <= minute <= Int.max_value()
  decreases (at, 1, 0)
  claim agrees(
    is_stopped(services, windows, service, minute, layers),
    rules.is_stopped(catalog, jobs, at, minute),
    layers >= at,
  )

  prove every number, need in catalog.services[at].needs {
    group = service.needs[number]
    agrees(
      working(services, windows, group.members, minute, layers) < need.at_least,
      rules.is_unmet(catalog, jobs, at, need, minute),
      layers >= at,
    )
  } by {
    names = service.needs[number].members
    working_in_both(
      catalog, jobs, services, windows, first, at, need.members, names, minute, layers,
    )
  }
}

proof fn working_in_both(
  catalog: Catalog,
  jobs: [Job],
  services: [Definition],
  windows: [Window],
  first: Int,
  at: Size,
  members: [Size],
  names: [Name],
  minute: Int,
  layers: Int,
) {
  require is_layering(catalog, services), is_same_work(catalog, jobs, windows, first)
  require at < catalog.services.size, members.size == names.size
  require every number, member in members {
    member < at
      and catalog.services[member].name == names[number]
      and first + catalog.recovery[member] <= minute
  }

  decreases (at, 0, members.size)

  by_name = working(services, windows, names, minute, layers)
  by_position = rules.working(catalog, jobs, at, members, minute)
  claim by_name >= by_position and (layers < at or by_name == by_position)

  if members.last() is some(last) {
    rest = members.size - 1
    down_in_both(catalog, jobs, services, windows, first, last, minute, layers)
    working_in_both(
      catalog,
      jobs,
      services,
      windows,
      first,
      at,
      members[..rest],
      names[..rest],
      minute,
      layers,
    )
  }
}
