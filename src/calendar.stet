// The stored windows that still matter, in core/'s terms.
import time { Timestamp }
import server/db { Tx }
import ./access { User }
import ./core/catalog { Catalog, Definition, Name, is_layering }
import ./core/comebacks { comebacks }
import ./core/laws
import ./core/rules { Job, is_safe }
import ./core/safety { keeps_protected_up }
import ./core/spans { Span, span_from }
import ./inventory
import ./minutes
import ./row_rules { approved_in, is_back_at, is_back_sooner, is_recent_part, is_outage_free }
import ./windows { Window }

// There's a job for each window, in the same order. Windows that had ended by `since` are left out.
pub type Calendar {
  pub readonly catalog: Catalog,
  pub readonly now: Int,
  pub readonly since: Timestamp,
  pub readonly windows: List<Window> = [],
  pub readonly jobs: List<Job> = [],
}
  claim minutes.of(@since) <= max(@now - @catalog.longest_recovery, minutes.first_minute)
  claim @jobs.size == @windows.size
  claim every at, job in @jobs { is_job_for(job, @windows[at], @catalog) }

// The job has the window's id and minutes, and exactly those services that the window names.
pub spec fn is_job_for(job: Job, window: Window, catalog: Catalog) -> Bool {
  job.id == window.id.value
    and job.span.start == minutes.of(window.starts_at)
    and job.span.end == minutes.of(window.ends_at)
    and every at, service in catalog.services {
      job.services.has(at) == window.services.has(service.name)
    }
}

pub fn Calendar.load_saved(user: User, edit tx: Tx) -> Calendar {
  catalog = inventory.saved_catalog(inventory.load_all(user, edit tx))
  Calendar.load(user, edit tx, catalog)
}

// Loads the approved windows, including any that ended so lately that a service may be restarting.
// If the catalog is to replace a `former` one, that goes for its services too.
pub fn Calendar.load(
  user: User,
  edit tx: Tx,
  take catalog: Catalog,
  former: Catalog? = none,
) -> Calendar {
  claim if succeeds {
    identical(result.catalog, old catalog)
      and last minutes.now returned now
      and last windows.load_approved(_, _, since) returned loaded
      and result.now == now
      and result.since == since
      and identical(result.windows, loaded)
  }

  claim if succeeds { windows.load_approved called }
  claim if succeeds { minutes.of(result.since) <= result.now }
  claim if succeeds and former is some(other) { result.reaches_back_for(other) }

  now = minutes.now()
  since = minutes.timestamp(now - max(catalog.longest_recovery, former?.longest_recovery else 0))
  approved = windows.load_approved(user, edit tx, since)
  var calendar = Calendar { catalog, now, since }
  for window in take approved { calendar.add(window) }
  calendar
}

// No window that was left out could still have one of this catalog's services down.
pub spec fn Calendar.reaches_back_for(self, catalog: Catalog) -> Bool {
  minutes.of(@since) <= max(@now - catalog.longest_recovery, minutes.first_minute)
}

// It's what would be loaded if these were all of the saved services and windows.
pub spec fn Calendar.shows(self, services: [Definition], table: [Window]) -> Bool {
  is_layering(@catalog, services) and is_recent_part(@windows, table, @since)
}

pub fn Calendar.is_safe(self) -> Bool {
  claim result == is_safe(@catalog, @jobs, @now)
  claim every services: List<Definition>, table: List<Window> {
    if @shows(services, table) { result == is_outage_free(services, table, @now) }
  } by {
    recent_windows_decide(self, @jobs, @windows, services, table)
  }

  keeps_protected_up(@catalog, @jobs, @now)
}

pub fn Calendar.can_approve(self, window: Window) -> Bool {
  claim result
    == (window.span().start >= @now and is_safe(@catalog, @jobs + [@job_for(window)], @now))

  // Nothing is approved while the approved windows have a clash.
  claim if result { is_safe(@catalog, @jobs, @now) } by {
    laws.safe_without_job(@catalog, @jobs, @job_for(window), @now)
  }

  spec approved = Window { ..window, status: :approved }
  claim every services: List<Definition>, table: List<Window> {
    if @shows(services, table) {
      result
        == (minutes.of(window.starts_at) >= @now
          and is_outage_free(services, table + [approved], @now))
    }
  } by {
    jobs = @jobs + [@job_for(window)]
    recent_windows_decide(self, jobs, @windows + [approved], services, table + [approved])
  }

  var all = copy @jobs
  all.push(@job_for(window))
  window.span().start >= @now and keeps_protected_up(@catalog, all, @now)
}

// Returns the services that are back sooner than they were with the former catalog, sorted by name.
pub fn Calendar.back_sooner(self, former: Catalog) -> List<Name> {
  proved require @reaches_back_for(former)
  claim every before: List<Definition>, after: List<Definition>, table: List<Window> {
    if is_layering(former, before) and @shows(after, table) {
      approved = approved_in(table)
      every service in before {
        result.has(service.name) == is_back_sooner(before, after, approved, service.name, @now)
      }
    }
  }

  claim every name in result { former.position(name) is not none }

  names = former.services.map(service => service.name)
  (was, will_be) = (@back_at(former, names), @back_at(@catalog, names))
  var sooner = List<Name>()
  for at, name in names {
    invariant every listed in sooner { names[..at].has(listed) }
    invariant every done in 0..at { sooner.has(names[done]) == (will_be[done] < was[done]) }

    if will_be[at] < was[at] { sooner.push(name) }
  }

  prove every before: List<Definition>, after: List<Definition>, table: List<Window> {
    every at, name in names {
      if is_layering(former, before) and @shows(after, table) {
        (will_be[at] < was[at]) == is_back_sooner(before, after, approved_in(table), name, @now)
      }
    }
  } by {
    row_rules.comebacks_decide(before, after, approved_in(table), name, @now, was[at], will_be[at])
  }

  sooner.sorted()
}

// Returns the minute at which each of these services is back, if this is the catalog.
fn Calendar.back_at(self, catalog: Catalog, names: [Name]) -> List<Int> {
  proved require @reaches_back_for(catalog)
  claim result.size == names.size
  claim every services: List<Definition>, table: List<Window> {
    if is_layering(catalog, services) and is_recent_part(@windows, table, @since) {
      every at, name in names {
        is_back_at(services, approved_in(table), name, @now, result[at])
      }
    }
  }

  jobs = @windows.map(window => job_in(catalog, window))
  back = comebacks(catalog, jobs, @now)
  prove every services: List<Definition>, table: List<Window> {
    every at, service in catalog.services {
      if is_layering(catalog, services) and is_recent_part(@windows, table, @since) {
        is_back_at(services, approved_in(table), service.name, @now, back[at])
      }
    }
  } by {
    recent_work_is_loaded(self, catalog, jobs, @windows, table)
    row_rules.same_comeback(catalog, jobs, services, approved_in(table), at, @now, back[at])
  }

  names.map(name => if catalog.position(name) is some(at) { back[at] } else { @now })
}

// Supposes that every request which could affect the period goes ahead, apart from those that it's
// too late to approve.
pub fn Calendar.add_requests(edit self, user: User, edit tx: Tx, period: Span) {
  now = minutes.timestamp(@now)
  since = minutes.timestamp(max(@now, period.start - @catalog.longest_recovery))
  until = minutes.timestamp(min(period.end, minutes.last_minute))
  requested = tx.all<Window>("""
    select * from {access.windows(user)}
    where status = 'requested' and ends_at > {since} and starts_at >= {now} and starts_at < {until}
    order by id
    """)
  for window in take requested { @add(window) }
}

// Supposes that these windows had been loaded instead. Nothing is saved.
pub fn Calendar.with_windows(self, take windows: List<Window>) -> Calendar {
  claim identical(result.windows, old windows)
  claim identical(result.catalog, @catalog) and result.now == @now and result.since == @since

  var calendar = Calendar { catalog: @catalog, now: @now, since: @since }
  for window in take windows { calendar.add(window) }
  calendar
}

// Supposes that the window goes ahead. Nothing is saved.
pub fn Calendar.add(edit self, take window: Window) {
  claim @windows == old @windows + [old window] and @jobs == old @jobs + [@job_for(old window)]
  claim identical(@catalog, old @catalog) and @now == old @now and @since == old @since

  job = @job_for(window)
  @windows.push(window)
  @jobs.push(job)
}

pub fn Calendar.job_for(self, window: Window) -> Job {
  claim is_job_for(result, window, @catalog)

  job_in(@catalog, window)
}

// A name that isn't in the catalog is a deleted service's, which nothing can need.
fn job_in(catalog: Catalog, window: Window) -> Job {
  claim is_job_for(result, window, catalog)

  services = window.services.filter_map(name => catalog.position(name))
  Job { id: window.id.value, services, span: window.span() }
}

pub fn Calendar.future(self) -> Span { span_from(@now) }

// The calendar has the windows that were loaded, and then some that are about to be saved.
pub proof fn Calendar.additions_are_outage_free(self, loaded: [Window], added: [Window]) {
  require is_safe(@catalog, @jobs, @now), @windows == loaded + added
  require every window in added { window.status == :approved }
  claim every services: List<Definition>, table: List<Window> {
    if is_layering(@catalog, services) and is_recent_part(loaded, table, @since) {
      is_outage_free(services, table + added, @now)
    }
  } by {
    recent_windows_decide(self, @jobs, @windows, services, table + added)
  }
}

// The windows that were left unloaded can't matter from now on, whatever they are.
proof fn recent_windows_decide(
  calendar: Calendar,
  jobs: [Job],
  loaded: [Window],
  services: [Definition],
  table: [Window],
) {
  catalog = calendar.catalog

  require is_layering(catalog, services), is_recent_part(loaded, table, calendar.since)
  require jobs.size == loaded.size, every at, job in jobs { is_job_for(job, loaded[at], catalog) }

  claim is_safe(catalog, jobs, calendar.now) == is_outage_free(services, table, calendar.now)

  recent_work_is_loaded(calendar, catalog, jobs, loaded, table)
  row_rules.layers_decide(catalog, jobs, services, approved_in(table), calendar.now)
}

proof fn recent_work_is_loaded(
  calendar: Calendar,
  catalog: Catalog,
  jobs: [Job],
  loaded: [Window],
  table: [Window],
) {
  require calendar.reaches_back_for(catalog), is_recent_part(loaded, table, calendar.since)
  require jobs.size == loaded.size, every at, job in jobs { is_job_for(job, loaded[at], catalog) }

  approved = approved_in(table)
  first = calendar.now - catalog.longest_recovery
  claim row_rules.is_same_work(catalog, jobs, approved, first)

  prove every window in approved {
    if max(first, minutes.of(window.starts_at)) < minutes.of(window.ends_at) { loaded.has(window) }
  }
}
