// What each saved row becomes when a service is renamed. renaming.stet has the route.
import json
import ./calendar { Calendar }
import ./core/catalog { Definition, Group, Name, is_layering }
import ./core/rules { is_safe }
import ./freezes { Freeze }
import ./inventory { Service }
import ./minutes
import ./row_rules { approved_in, is_down, is_recent_part, is_stopped, is_outage_free, working }
import ./windows { Window }

pub data Rename { from: Name, to: Name } where from != to

// ## What a rename has to do

spec fn Rename.is_new_name(self, after: Name, before: Name) -> Bool {
  if before == @from { after == @to } else { after == before }
}

// It's the same service, with the same groups, apart from the one name.
pub spec fn Rename.is_same_service(self, after: Definition, before: Definition) -> Bool {
  @is_new_name(after.name, before.name)
    and after.protected == before.protected
    and after.restart_minutes == before.restart_minutes
    and after.hours == before.hours
    and after.needs.size == before.needs.size
    and every at, group in after.needs { @is_same_group(group, before.needs[at]) }
}

spec fn Rename.is_same_group(self, after: Group, before: Group) -> Bool {
  after.at_least == before.at_least and @has_same_members(after.members, before.members)
}

spec fn Rename.has_same_members(self, after: [Name], before: [Name]) -> Bool {
  after.size == before.size and every at, member in after { @is_new_name(member, before[at]) }
}

// It has the new name instead of the old, and the same others.
spec fn Rename.is_same_list(self, after: [Text], before: [Text]) -> Bool {
  not after.has(@from)
    and after.has(@to) == (before.has(@from) or before.has(@to))
    and every name: Text {
      name == @from or name == @to or after.has(name) == before.has(name)
    }
}

// It takes the same services down, for the same time. It only gains the renamed one if it's open,
// and already had the new name.
pub spec fn Rename.is_same_work(self, after: Window, before: Window, now: Int) -> Bool {
  (names, former) = (after.services, before.services)
  after == Window { ..before, services: names, former_names: after.former_names }
    and not names.has(@from)
    and names.has(@to) == (former.has(@from) or (former.has(@to) and not before.is_over(now)))
    and every name: Name {
      name == @from or name == @to or names.has(name) == former.has(name)
    }
}

pub spec fn Rename.has_same_windows(self, after: [Window], before: [Window], now: Int) -> Bool {
  after.size == before.size and every at, window in before { @is_same_work(after[at], window, now) }
}

// ## Doing it

pub fn Rename.services(self, all: [Service]) -> List<Service> { all.map(each => @service(each)) }
pub fn Rename.freezes(self, all: [Freeze]) -> List<Freeze> { all.map(each => @freeze(each)) }

pub fn Rename.service(self, service: Service) -> Service {
  claim result.owner_id == service.owner_id
  claim @is_same_service(result.definition(), service.definition())

  needs = service.needs.value.map(group => @group(group))
  Service { ..service, name: @name(service.name), needs: json.AsText(needs) }
}

// Every member is a recorded service, so none has the new name already.
fn Rename.group(self, group: Group) -> Group {
  claim @is_same_group(result, group)

  if not group.members.has(@from) { return group }
  Group { ..group, members: group.members.map(member => @name(member)) }
}

fn Rename.name(self, name: Name) -> Name {
  if name == @from { @to } else { name }
}

pub fn Rename.freeze(self, freeze: Freeze) -> Freeze {
  claim result == Freeze { ..freeze, services: result.services }
  claim if freeze.services is some(before) {
    result.services is some(after) and @is_same_list(after, before)
  } else {
    result.services is none
  }

  Freeze { ..freeze, services: freeze.services.map(names => @list(names)) }
}

// A window that's over goes on showing the names that it had.
pub fn Rename.window(self, window: Window, now: Int) -> Window {
  claim @is_same_work(result, window, now)
  claim result.services == @follow(window, now).services
  claim result.shown_names()
    == if window.is_over(now) { window.shown_names() } else { result.services }

  followed = @follow(window, now)
  if window.is_over(now) { followed } else { Window { ..followed, former_names: none } }
}

// Stands for a deleted service whose name another has taken. No service can be called this.
const nameless: Str = ""

// Changes what the window takes down, but not what it shows. Even one that's over follows the
// service, which may still be restarting from it. But if it's over and was for a deleted service,
// it mustn't take down the one that gets that name.
pub fn Rename.follow(self, window: Window, now: Int) -> Window {
  claim @is_same_work(result, window, now) and result.shown_names() == window.shown_names()

  names = if window.is_over(now) {
    substitute(window.services, @to, nameless)
  } else {
    window.services
  }

  Window { ..window, services: @list(names), former_names: window.shown_names() }
}

pub fn Rename.follow_all(self, all: [Window], now: Int) -> List<Window> {
  claim @has_same_windows(result, all, now)
  claim every at, window in all { result[at] == @follow(window, now) }

  all.map(window => @follow(window, now))
}

// A list may have the new name already, from a deleted service, and mustn't get it twice.
fn Rename.list(self, names: [Text]) -> List<Text> {
  claim @is_same_list(result, names)
  claim result.count_of(@to) == names.count_of(if names.has(@from) { @from } else { @to })

  if not names.has(@from) { return names }
  substitute(names.filter(name => name != @to), @from, @to)
}

fn substitute(names: [Text], from: Str, to: Str) -> List<Text> {
  names.map(name => if name == from { Text(to) } else { name })
}

// ## No downtime is lost or made up

// The services and the windows that go ahead.
pub spec data Estate { services: List<Definition>, windows: List<Window> }

// Nothing had the new name, and each row has been renamed.
pub spec fn Rename.is_same_estate(self, after: Estate, before: Estate, now: Int) -> Bool {
  after.services.size == before.services.size
    and @has_same_windows(after.windows, before.windows, now)
    and every at, service in before.services {
      @is_same_service(after.services[at], service)
        and service.name != @to
        and every group in service.needs { not group.members.has(@to) }
    }
}

// Whatever was down still is. Nothing else is, unless an open window already had the new name.
pub spec fn Rename.agrees(
  self,
  is_down_after: Bool,
  was_down: Bool,
  before: Estate,
  now: Int,
) -> Bool {
  if was_down { is_down_after } else { not is_down_after or @adopts_work(before, now) }
}

spec fn Rename.adopts_work(self, before: Estate, now: Int) -> Bool {
  any window in before.windows { window.services.has(@to) and not window.is_over(now) }
}

// Rule 2. This goes for every minute, so it includes restarts from windows that have ended.
pub proof fn Rename.keeps_downtime(
  self,
  after: Estate,
  before: Estate,
  now: Int,
  name: Name,
  minute: Int,
  layers: Int,
) {
  require @is_same_estate(after, before, now), name != @to
  decreases (layers, 0, 0)
  claim @agrees(
    is_down(after.services, after.windows, @name(name), minute, layers),
    is_down(before.services, before.windows, name, minute, layers),
    before,
    now,
  )

  if layers > 0 {
    prove every at, service in before.services {
      every earlier: Int {
        @agrees(
          is_stopped(after.services, after.windows, after.services[at], earlier, layers - 1),
          is_stopped(before.services, before.windows, service, earlier, layers - 1),
          before,
          now,
        )
      }
    } by {
      @keeps_stops(after, before, now, at, earlier, layers - 1)
    }
  }
}

proof fn Rename.keeps_stops(
  self,
  after: Estate,
  before: Estate,
  now: Int,
  at: Int,
  minute: Int,
  layers: Int,
) {
  require @is_same_estate(after, before, now), 0 <= at < before.services.size
  decreases (layers, 2, 0)
  claim @agrees(
    is_stopped(after.services, after.windows, after.services[at], minute, layers),
    is_stopped(before.services, before.windows, before.services[at], minute, layers),
    before,
    now,
  )

  prove every number, group in before.services[at].needs {
    renamed = after.services[at].needs[number]
    @agrees(
      working(after.services, after.windows, renamed.members, minute, layers)
        < (renamed.at_least else renamed.members.size),
      working(before.services, before.windows, group.members, minute, layers)
        < (group.at_least else group.members.size),
      before,
      now,
    )
  } by {
    members = after.services[at].needs[number].members
    @keeps_spares(after, before, now, members, group.members, minute, layers)
  }
}

proof fn Rename.keeps_spares(
  self,
  after: Estate,
  before: Estate,
  now: Int,
  renamed: [Name],
  members: [Name],
  minute: Int,
  layers: Int,
) {
  require @is_same_estate(after, before, now), @has_same_members(renamed, members)
  require not members.has(@to)
  decreases (layers, 1, members.size)

  will_work = working(after.services, after.windows, renamed, minute, layers)
  worked = working(before.services, before.windows, members, minute, layers)
  claim will_work == worked or (will_work < worked and @adopts_work(before, now))

  if members.last() is some(last) {
    rest = members.size - 1
    @keeps_downtime(after, before, now, last, minute, layers)
    @keeps_spares(after, before, now, renamed[..rest], members[..rest], minute, layers)
  }
}

// ## The windows that weren't loaded can't matter

// The calendar has the windows that were loaded, once they've followed the service.
pub proof fn Rename.loaded_windows_decide(self, calendar: Calendar, loaded: [Window]) {
  (catalog, jobs, now, since) = (calendar.catalog, calendar.jobs, calendar.now, calendar.since)

  require is_safe(catalog, jobs, now), @has_same_windows(calendar.windows, loaded, now)

  claim every services: List<Definition>, table: List<Window>, renamed: List<Window> {
    if is_layering(catalog, services)
        and is_recent_part(loaded, table, since)
        and @has_same_windows(renamed, table, now) {
      is_outage_free(services, renamed, now)
    }
  } by {
    @recent_work_is_loaded(calendar, loaded, table, renamed)
    row_rules.layers_decide(catalog, jobs, services, approved_in(renamed), now)
  }
}

proof fn Rename.recent_work_is_loaded(
  self,
  calendar: Calendar,
  loaded: [Window],
  table: [Window],
  renamed: [Window],
) {
  (catalog, jobs, now, since) = (calendar.catalog, calendar.jobs, calendar.now, calendar.since)

  require @has_same_windows(calendar.windows, loaded, now)
  require is_recent_part(loaded, table, since), @has_same_windows(renamed, table, now)

  approved = approved_in(renamed)
  first = now - catalog.longest_recovery
  claim row_rules.is_same_work(catalog, jobs, approved, first)

  prove every at, window in renamed {
    if window.status == :approved
        and max(first, minutes.of(window.starts_at)) < minutes.of(window.ends_at) {
      loaded.has(table[at]) and any other in calendar.windows { is_alike(other, window) }
    }
  }

  prove every name: Name, minute: Int {
    if minute >= first {
      row_rules.is_in_maintenance(approved, name, minute)
        == row_rules.is_in_maintenance(calendar.windows, name, minute)
    }
  }
}

spec fn is_alike(one: Window, other: Window) -> Bool {
  one.starts_at == other.starts_at
    and one.ends_at == other.ends_at
    and every name: Name { one.services.has(name) == other.services.has(name) }
}
