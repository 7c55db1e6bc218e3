// Says whether work is permitted, given its services' hours and the freezes. This goes by names,
// since a window or a freeze may name a service that has been deleted.
import ./catalog { Catalog }
import ./hours { Hours, Timetable, Zones }
import ./limits { Limits }
import ./scopes { includes_its_support, is_member_in, with_support }
import ./spans { Span }

// What a freeze rules out. With no services, that's work on any of them.
pub data Ban { id: Int, services: List<Text>?, span: Span }

// ## The rule

pub spec fn is_permitted(catalog: Catalog, bans: [Ban], names: [Text], span: Span) -> Bool {
  every name in names { is_in_hours(catalog, name, span) }
    and every ban in bans { not breaks(ban, catalog, names, span) }
}

pub spec fn is_in_hours(catalog: Catalog, name: Str, span: Span) -> Bool {
  if hours_of(catalog, name) is some(hours) { hours.allow(span) } else { true }
}

pub spec fn hours_of(catalog: Catalog, name: Str) -> Hours? {
  catalog.services[try catalog.position(name)].hours
}

pub spec fn breaks(ban: Ban, catalog: Catalog, names: [Text], span: Span) -> Bool {
  ban.span.overlaps(span) and any name in names { covers(ban, catalog, name) }
}

spec fn covers(ban: Ban, catalog: Catalog, name: Text) -> Bool {
  named = ban.services else return true
  if catalog.position(name) is some(at) { is_needed(catalog, named, at) } else { named.has(name) }
}

// It's one of the named services, or one of them needs it through any layers, if only as a spare.
spec fn is_needed(catalog: Catalog, named: [Text], service: Size) -> Bool {
  decreases max(catalog.services.size - service, 0)

  service < catalog.services.size
    and (named.has(catalog.services[service].name)
      or any above in service + 1..catalog.services.size {
        is_needed(catalog, named, above)
          and any need in catalog.services[above].needs { need.members.has(service) }
      })
}

// Where hours apply, a slot is only looked for up to 366 days after the first start that's tried.
pub spec fn is_in_reach(catalog: Catalog, names: [Text], first_start: Int, start: Int) -> Bool {
  start <= first_start + 366 * 24 * 60 or every name in names { hours_of(catalog, name) is none }
}

// ## Checking it

// There's a timetable for each service that has hours, and a scope for each ban that names some.
pub type Permits {
  pub readonly catalog: Catalog,
  pub readonly bans: List<Ban>,
  timetables: List<Timetable?>,
  scopes: List<List<Bool>>,
}
  claim @timetables.size == @catalog.services.size
    and every at, timetable in @timetables { timetable?.hours == @catalog.services[at].hours }
  claim @scopes.size == @bans.size
    and every at, ban in @bans { is_scope_of(@scopes[at], ban, @catalog) }

spec fn is_scope_of(scope: [Bool], ban: Ban, catalog: Catalog) -> Bool {
  named = ban.services else return true
  scope.size == catalog.services.size
    and every service in 0..scope.size { scope[service] == is_needed(catalog, named, service) }
}

pub fn Permits.of(catalog: Catalog, bans: [Ban]) -> Permits {
  claim identical(result.catalog, catalog) and result.bans == bans

  var zones = Zones(), timetables = List<Timetable?>()
  for service in catalog.services {
    timetables.push(if service.hours is some(hours) { zones.timetable(hours) } else { none })
  }

  Permits { catalog, bans, timetables, scopes: bans.map(ban => scope_of(ban, catalog)) }
}

fn scope_of(ban: Ban, catalog: Catalog) -> List<Bool> {
  claim is_scope_of(result, ban, catalog)

  named = ban.services else return []
  wanted = Set.of(named)
  scope = with_support(catalog, catalog.services.map(service => wanted.has(service.name)))
  prove every service in 0..scope.size { scope[service] == is_needed(catalog, named, service) } by {
    support_is_needed(catalog, named, scope, service)
  }

  scope
}

pub fn Permits.allow(self, names: [Text], span: Span) -> Bool {
  claim result == is_permitted(@catalog, @bans, names, span)

  @outside_hours(names, span).is_empty() and @broken_bans(names, span).is_empty()
}

// Returns the services whose hours don't allow all of the span, sorted by name.
pub fn Permits.outside_hours(self, names: [Text], span: Span) -> List<Text> {
  claim every name in result { names.has(name) and not is_in_hours(@catalog, name, span) }
  claim every name in names { result.has(name) or is_in_hours(@catalog, name, span) }

  names.filter(name => not @is_in_hours(name, span)).sorted()
}

fn Permits.is_in_hours(self, name: Str, span: Span) -> Bool {
  claim result == is_in_hours(@catalog, name, span)

  at = @catalog.position(name) else return true
  if @timetables[at] is some(timetable) { timetable.allows(span) } else { true }
}

// Returns their ids, sorted.
pub fn Permits.broken_bans(self, names: [Text], span: Span) -> List<Int> {
  claim every id in result {
    any ban in @bans { ban.id == id and breaks(ban, @catalog, names, span) }
  }

  claim every ban in @bans { result.has(ban.id) or not breaks(ban, @catalog, names, span) }

  var ids = List<Int>()
  for number, ban in @bans {
    if ban.span.overlaps(span) and @ban_applies(number, names) { ids.push(ban.id) }
  }

  ids.sorted()
}

const search_minutes = 366 * 24 * 60

// Returns the limits on a slot for work on these services.
pub fn Permits.limits(self, names: [Text], first_start: Int) -> Limits {
  claim every span: Span {
    result.allow(span)
      == (is_permitted(@catalog, @bans, names, span)
        and is_in_reach(@catalog, names, first_start, span.start))
  }

  var limits = Limits { timetables: names.filter_map(name => @timetable(name)) }
  if not limits.timetables.is_empty() { limits.last_start = first_start + search_minutes }
  for number, ban in @bans {
    if @ban_applies(number, names) { limits.frozen.push(ban.span) }
  }

  limits
}

fn Permits.timetable(self, name: Str) -> Timetable? {
  claim result?.hours == hours_of(@catalog, name)

  @timetables[try @catalog.position(name)]
}

fn Permits.ban_applies(self, number: Size, names: [Text]) -> Bool {
  require number < @bans.size
  claim result == any name in names { covers(@bans[number], @catalog, name) }

  named = @bans[number].services else return not names.is_empty()
  names.any(name => if @catalog.position(name) is some(at) {
    @scopes[number][at]
  } else {
    named.has(name)
  })
}

proof fn support_is_needed(catalog: Catalog, named: [Text], scope: [Bool], service: Size) {
  require includes_its_support(catalog, scope), service < scope.size
  require every at, each in catalog.services {
    scope[at] == (named.has(each.name) or is_member_in(catalog, scope, at))
  }

  decreases scope.size - service
  claim scope[service] == is_needed(catalog, named, service)

  prove every above in service + 1..scope.size {
    scope[above] == is_needed(catalog, named, above)
  } by {
    support_is_needed(catalog, named, scope, above)
  }
}
