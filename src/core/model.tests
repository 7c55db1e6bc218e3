// Small generated estates, and a slow simulation of them that calls none of the code. It goes by
// names and countdown timers, where the code goes by layers and spans.
import tzdata
import zone { Zone }
import ./catalog { Catalog, Definition, Group, Name }
import ./hours { Hours }
import ./rules { Job }
import ./spans { Span }

pub data Work { id: Int, services: List<Name>, start: Int, end: Int }

pub fn work(id: Int, service: Name, start: Int, end: Int) -> Work {
  Work { id, services: [service], start, end }
}

pub fn Work.moved_to(self, start: Int) -> Work {
  Work { ..self, start, end: start + @end - @start }
}

pub fn Work.job(self, catalog: Catalog) -> Job {
  services = @services.map(name => catalog.position(name) else panic("no such service"))
  Job { id: @id, services, span: Span { start: @start, end: @end } }
}

// Returns the services that are down in each minute, until all of them have recovered, and for at
// least 100 minutes.
pub fn run(definitions: [Definition], plan: [Work]) -> List<Set<Text>> {
  last_end = plan.map(work => work.end).max() else 0
  horizon = max(100, last_end + definitions.sum(service => service.restart_minutes))
  var history = List<Set<Text>>(), timers = List.filled(definitions.size, 0)
  for minute in 0..horizon {
    var stopped = Set<Text>(), down = Set<Text>()
    for _ in definitions {  // Each round spreads failures by at least one layer.
      for at, service in definitions {
        is_worked_on =
          plan.any(work => work.start <= minute < work.end and work.services.has(service.name))
        is_supported = service.needs.all(group => {
          group.members.count(name => not down.has(name))
            >= (group.at_least else group.members.size)
        })

        if is_worked_on or not is_supported { stopped.add(service.name) }
        if stopped.has(service.name) or timers[at] > 0 { down.add(service.name) }
      }
    }

    for at, service in definitions {
      timers[at] = if stopped.has(service.name) { service.restart_minutes } else { timers[at] - 1 }
    }

    history.push(down)
  }

  history
}

type Few = Int where 0 <= it <= 5
type Start = Int where 0 <= it <= 30

data GroupSeed { members: [Few; 3], at_least: Few }
data ServiceSeed { protected: Bool, restart_minutes: Few, need: GroupSeed, second_need: GroupSeed? }
data WorkSeed { service: Few, second_service: Few?, start: Start, length: Few }

// Three servers, and three services that each need some of those before them.
pub data Estate { server_restarts: [Few; 3], services: [ServiceSeed; 3], works: [WorkSeed; 6] }

pub fn name(number: Int) -> Name { "s{number}" }

fn GroupSeed.group(self, below: Int) -> Group {
  var members = List<Name>()
  for at, member in @members { members.push_unique(name((member + at) % below)) }
  Group { members, at_least: 1 + @at_least % members.size }
}

pub fn Estate.definitions(self) -> List<Definition> {
  var definitions = List<Definition>()
  for at, restart_minutes in @server_restarts {
    definitions.push(Definition { name: name(at), protected: false, restart_minutes, needs: [] })
  }

  for seed in @services {
    number = definitions.size
    var needs: List<Group> = [seed.need.group(number)]
    if seed.second_need is some(second) { needs.push(second.group(number)) }
    protected = seed.protected or number == 5
    definitions.push(Definition {
      name: name(number),
      protected,
      restart_minutes: seed.restart_minutes,
      needs,
    })
  }

  definitions.reversed()
}

pub fn Estate.plan(self) -> List<Work> {
  var plan = List<Work>()
  for id, seed in @works {
    var services: List<Name> = [name((seed.service + id) % 3)]
    if seed.second_service is some(second) { services.push(name(second)) }
    plan.push(Work { id, services, start: seed.start, end: seed.start + 1 + 2 * seed.length })
  }

  plan
}

// Has an entry for each protected service that's down at `from` or later.
pub fn outage_minutes(definitions: [Definition], plan: [Work], from: Int = 0) -> Map<Text, Int> {
  var totals = Map<Text, Int>()
  for minute, down in run(definitions, plan) {
    for service in definitions {
      if minute >= from and service.protected and down.has(service.name) {
        totals.increment(service.name)
      }
    }
  }

  totals
}

pub fn is_harmless(definitions: [Definition], plan: [Work], from: Int = 0) -> Bool {
  outage_minutes(definitions, plan, from).is_empty()
}

pub fn first_safe_start(
  definitions: [Definition],
  approved: [Work],
  wanted: Work,
  from: Int = 0,
) -> Int? {
  if not is_harmless(definitions, [wanted]) { return none }
  for start in wanted.start..1000 {
    var plan = copy approved
    plan.push(Work { ..wanted, start, end: start + wanted.end - wanted.start })
    if is_harmless(definitions, plan, from) { return start }
  }

  panic("harmless work fits after all the rest")
}

// The first minute from `now` on in which the service is up.
pub fn back_at(history: [Set<Text>], service: Str, now: Int) -> Int {
  var minute = now
  while minute < history.size and history[minute].has(service) { minute += 1 }
  minute
}

pub fn back_sooner(
  before: [Definition],
  after: [Definition],
  plan: [Work],
  now: Int,
) -> List<Name> {
  (was, would_be) = (run(before, plan), run(after, plan))
  names = before.map(service => service.name).sorted()
  names.filter(each => back_at(would_be, each, now) < back_at(was, each, now))
}

// ## Hours

pub fn clocks_of(hours: Hours) -> Zone { tzdata.load(hours.zone) else panic("no such zone") }

// Looks at the local calendar and clock. The minute is counted from 1970.
pub fn is_within(hours: Hours, clocks: Zone, minute: Int) -> Bool {
  wall = clocks.to_local(Moment.from_seconds(60 * minute))
  (today, time) = (wall.date.weekday() - 1, wall.time.ms_since_midnight() / 60_000)
  hours.weekly.any(period => {
    is_overnight = period.until.minute <= period.from.minute
    is_before_end = time < period.until.minute
    if Int(period.day) == today {
      time >= period.from.minute and (is_overnight or is_before_end)
    } else {
      Int(period.day) == (today + 6) % 7 and is_overnight and is_before_end
    }
  })
}

// ## Freezes

pub data Freeze { id: Int, services: List<Name>?, start: Int, end: Int }

pub fn Freeze.covers(self, definitions: [Definition], work: Work) -> Bool {
  var covered = Set.of(@services else return true)
  for _ in definitions {  // Each round goes down by at least one layer.
    for service in definitions {
      if covered.has(service.name) {
        covered.extend(service.needs.flat_map(group => group.members))
      }
    }
  }

  work.services.any(each => covered.has(each))
}
