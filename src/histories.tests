// Whole histories of calls, in which the server has to agree with the simulation after every step.
import keys
import random
import server/scenarios
import ./core/catalog { Definition, Group, Name }
import ./core/hours { Hours, Period, TimeOfDay }
import ./core/model { Estate }
import ./core/samples { all_of, any_of, business, system }
import ./office { Office }
import ./scene { with_server }

with scenarios
with Keys, keys.KeyChecks = scene.test_keys()

// An estate has s0 to s5, so s6 is unknown until a step records it.
const name_count = 7

fn some_service(edit rng: random.Rng) -> Name {
  model.name(if rng.below(4) == 0 { rng.below(name_count) } else { rng.below(3) })
}

// These are less likely to be needed by another.
fn some_upper_service(edit rng: random.Rng) -> Name {
  model.name(name_count - 1 - rng.below(1 + rng.below(name_count)))
}

// Its members are mostly in lower layers, so that only some changes make a cycle.
fn some_definition(edit rng: random.Rng) -> Definition {
  number = rng.below(name_count)
  below = if rng.below(5) == 0 { name_count } else { number }
  var needs = List<Group>()
  for _ in 0..min(rng.below(3), below) {
    var members = List<Name>()
    for _ in 0..3 { members.push_unique(model.name(rng.below(below))) }
    at_least = rng.below(members.size + 1)
    needs.push(if at_least == 0 { all_of(members) } else { any_of(at_least, members) })
  }

  protected = rng.below(10) < number
  Definition { name: model.name(number), protected, restart_minutes: rng.below(6), needs }
}

fn request_some_work(edit office: Office, edit rng: random.Rng) {
  var services: List<Name> = [some_service(edit rng)]
  if rng.below(5) == 0 { services.push(some_service(edit rng)) }
  office.request(services, delay: rng.below(10) - 1, length: 1 + rng.below(10))
}

fn take_step(edit office: Office, edit rng: random.Rng) {
  count = office.window_count()
  if count == 0 { return request_some_work(edit office, edit rng) }
  recent = count - 1 - rng.below(min(count, 4))
  match rng.below(23) {
    0..=4 => {
      request_some_work(edit office, edit rng)
      office.approve(office.window_count() - 1)
    }
    5 => request_some_work(edit office, edit rng)
    6 => office.approve(rng.below(count))
    7 => office.withdraw(recent, if rng.below(2) == 0 { "cancel" } else { "reject" })
    8 | 9 => office.finish(recent)
    10 => office.list_clashes()
    11 => office.list_clashes((rng.below(8) - 3, rng.below(16) - 1))
    12..=14 => office.record(some_definition(edit rng))
    15 => office.delete(some_upper_service(edit rng))
    16 | 17 => office.record(some_definition(edit rng), by: :owner)
    18 => office.delete(some_upper_service(edit rng), by: :owner)
    else => office.pass(1 + rng.below(6))
  }
}

// The steps come from a seed, since a generated list is seldom long enough to fill a calendar.
test "a generated history agrees with the simulation" (estate: Estate, seed: u64) {
  set_time_limit(120s)
  with_server(() => {
    var office = Office(), rng = random.new(seed)
    for _, service in reverse estate.definitions() { office.record(service, by: :owner) }
    for _ in 0..46 {
      take_step(edit office, edit rng)
      office.check_saved()
    }
  })
}

// Nothing starts out protected, so that all of the work is approved, and every layer goes down.
test "an owner's changes during work agree with the simulation" (estate: Estate, seed: u64) {
  set_time_limit(120s)
  with_server(() => {
    var office = Office(), rng = random.new(seed)
    for _, service in reverse estate.definitions() {
      office.record(Definition { ..service, protected: false }, by: :owner)
    }

    for at, work in estate.plan() {
      office.request(work.services, delay: work.start, length: work.end - work.start)
      office.approve(at)
    }

    for _ in 0..20 {
      service = copy rng.choice(office.services) else break
      match rng.below(5) {
        0 | 1 => office.record(Definition { ..service, restart_minutes: rng.below(6) }, by: :owner)
        2 | 3 => office.record(some_definition(edit rng), by: :owner)
        else => office.delete(some_upper_service(edit rng), by: :owner)
      }

      office.check_saved()
      office.pass(rng.below(4))
    }
  })
}

test "a history in which another program saves clashes agrees with the simulation" (
  estate: Estate,
  seed: u64,
) {
  set_time_limit(120s)
  with_server(() => {
    var office = Office(), rng = random.new(seed)
    for _, service in reverse estate.definitions() { office.record(service, by: :owner) }
    office.request([model.name(0)], delay: 5, length: 10)
    for _ in 0..20 {
      if rng.below(4) == 0 {
        request_some_work(edit office, edit rng)
        office.force_approval(office.window_count() - 1)
      }

      was_blocked = office.is_blocked()
      take_step(edit office, edit rng)
      _ = office.assess(rng.below(office.window_count()))
      if was_blocked { office.check_rows() } else { office.check_saved() }
    }
  })
}

// A scene begins on a Monday, when it's 14:45 in Kathmandu.
fn some_hours(edit rng: random.Rng) -> Hours {
  weekly = List.filled_by(1 + rng.below(6), _ => {
    from = 14 * 60 + 35 + rng.below(60)
    Period {
      day: :mon,
      from: TimeOfDay { minute: from },
      until: TimeOfDay { minute: from + rng.below(25) },
    }
  })

  Hours { zone: "Asia/Kathmandu", weekly }
}

fn schedule_some_work(edit office: Office, edit rng: random.Rng) {
  var places = List<Size>()
  for _ in 0..1 + rng.below(4) {
    slack = if rng.below(4) == 0 { none } else { some(rng.below(60)) }
    services = List.filled_by(1 + rng.below(5) / 4, _ => model.name(rng.below(3)))
    office.request(services, delay: rng.below(10), length: 1 + rng.below(8), slack: slack)
    places.push_unique(Size.of(office.window_count() - 1) else return)
  }

  places.push_unique(rng.below(office.window_count()))
  rng.shuffle(edit places)
  office.pass(rng.below(3))
  office.schedule(places, preview: rng.below(4) == 0)
  _ = office.assess(places[0])
}

fn take_planning_step(edit office: Office, edit rng: random.Rng) {
  match rng.below(14) {
    0..=2 => schedule_some_work(edit office, edit rng)
    3 | 4 => {
      service = copy rng.choice(office.services) else return
      office.record(Definition { ..service, hours: some_hours(edit rng) }, by: :owner)
    }
    5 | 6 => office.freeze([some_upper_service(edit rng)], rng.below(30) - 5, 1 + rng.below(10))
    7 => office.freeze(none, rng.below(30) - 5, 1 + rng.below(10))
    8 => office.lift_last_freeze()
    else => take_step(edit office, edit rng)
  }
}

test "a history of hours, freezes and scheduling agrees with the simulation" (
  estate: Estate,
  seed: u64,
) {
  set_time_limit(120s)
  with_server(() => {
    var office = Office(), rng = random.new(seed)
    for _, service in reverse estate.definitions() {
      hours = if rng.below(3) == 0 { some(some_hours(edit rng)) } else { none }
      office.record(Definition { ..service, hours }, by: :owner)
    }

    for _ in 0..30 {
      take_planning_step(edit office, edit rng)
      office.check_saved()
      expect office.is_all_permitted()
    }

    // Then another program approves windows, whether or not they clash or are permitted.
    for _ in 0..min(office.window_count(), 5) {
      office.force_approval(rng.below(office.window_count()))
      take_planning_step(edit office, edit rng)
      office.check_rows()
    }
  })
}

test "a service is never deleted while a request for it could still be scheduled" (seed: u64) {
  set_time_limit(120s)
  with_server(() => {
    var office = Office(), rng = random.new(seed)
    names = List.filled_by(3, number => model.name(number))
    for name in names { office.record(system(name), by: :owner) }
    for at in 0..5 {
      services = List.filled_by(1 + rng.below(2), _ => model.name(rng.below(3)))
      slack = if rng.below(4) == 0 { none } else { some(rng.below(8)) }
      office.request(services, delay: rng.below(4), length: 1 + rng.below(3), slack: slack)
      if rng.below(4) == 0 { office.approve(at) }
      if rng.below(4) == 0 { office.withdraw(at, "cancel") }
    }

    for _ in 0..14 {
      for name in names {
        office.delete(name, if rng.below(2) == 0 { :owner } else { :admin })
      }

      office.pass(1)
    }

    expect office.services.is_empty()
  })
}

fn some_free_name(office: Office, edit rng: random.Rng) -> Name? {
  names = List.filled_by(name_count, number => model.name(number))
  free = names.filter(name => not office.services.any(service => service.name == name))
  rng.choice(free)
}

// The new name is usually one that's free, and has often been used before.
fn rename_some_service(edit office: Office, edit rng: random.Rng) {
  free = if rng.below(5) == 0 { none } else { some_free_name(office, edit rng) }
  new_name = free else some_service(edit rng)
  office.rename(model.name(rng.below(name_count)), new_name)
}

// Deletes a service that a freeze, an ended window or a late request still names.
fn leave_a_name_behind(edit office: Office, edit rng: random.Rng) {
  name = some_free_name(office, edit rng) else return
  office.record(system(name, rng.below(6)))
  at = office.window_count()
  office.request([name], delay: 0, length: 2, slack: 30)
  match rng.below(4) {
    0 => office.approve(at)
    1 => office.withdraw(at, "cancel")
    2 => office.freeze([name], delay: 0, length: 20)
    else => {}
  }

  office.pass(2)
  office.delete(name)
  office.force_deletion(name)
  office.schedule([at], preview: false)
}

test "a history with renames agrees with the simulation" (estate: Estate, seed: u64) {
  set_time_limit(120s)
  with_server(() => {
    var office = Office(), rng = random.new(seed)
    for _, service in reverse estate.definitions() { office.record(service, by: :owner) }
    office.request([model.name(0)], delay: 5, length: 10)
    for _ in 0..30 {
      match rng.below(8) {
        0..=2 => rename_some_service(edit office, edit rng)
        3 => leave_a_name_behind(edit office, edit rng)
        4 | 5 => take_planning_step(edit office, edit rng)
        else => take_step(edit office, edit rng)
      }

      _ = office.assess(rng.below(office.window_count()))
      office.check_saved()
      expect office.is_all_permitted()
    }
  })
}

fn shop_office() -> Office {
  var office = Office()
  for at in [4, 3, 2, 1, 0] { office.record(samples.shop()[at]) }
  office
}

test "a window that has ended counts until the last layer has restarted, and no longer" {
  with_server(() => {
    var office = shop_office()
    office.request(["switch"], delay: 0, length: 1)
    office.approve(0)
    office.pass(15)
    office.request(["web-1"], delay: 0, length: 5)
    expect office.assess(1) == "clash"
    office.pass(1)
    office.request(["web-1"], delay: 0, length: 5)
    office.approve(2)

    // With one more minute to restart, the switch's old window matters again.
    office.record(system("switch", 11))
    expect office.services.has(system("switch", 10))
    office.check_saved()
  })
}

test "a service that's deleted and recorded again still has its restart to finish" {
  with_server(() => {
    var office = shop_office()
    office.record(system("cache", 10))
    office.request(["cache", "web-1"], delay: 0, length: 2)
    office.approve(0)
    office.pass(2)
    office.delete("cache")

    // The rest of that window still counts.
    office.request(["web-2"], delay: 0, length: 5)
    expect office.assess(1) == "clash"
    office.record(business("cache", 10))
    expect office.services.size == 5
    office.pass(10)
    office.record(business("cache", 10))
    expect office.services.size == 6
    office.check_saved()
  })
}

test "a withdrawn window is still in a freeze of everything once its service's name is taken" {
  with_server(() => {
    var office = shop_office()
    office.record(system("cache"))
    office.request(["cache"], delay: 5, length: 5)
    office.withdraw(0, "cancel")
    office.freeze(none, delay: 0, length: 20)
    office.delete("cache")
    office.rename("shop", "cache")
    expect office.assess(0) == "not_permitted"
  })
}

test "services that share a large combination of windows each get a responsible one" {
  set_time_limit(120s)
  with_server(() => {
    var office = Office()
    hosts = List.filled_by(11, number => model.name(number))
    for host in hosts { office.record(system(host)) }

    // The others go down with ten hosts, and the last with nine, so it mustn't blame all ten.
    for number in 0..each(0, 20) { office.record(business("w{number}", 2, [any_of(2, hosts)])) }
    office.record(business("x", 0, [any_of(2, hosts)]))
    office.record(business("y", 3, [any_of(2, hosts)]))
    office.record(business("z", 1, [any_of(3, hosts)]))
    for at, host in hosts { office.request([host], delay: 0, length: 20 - at) }
    office.list_clashes()
  })
}

test "every period shows the clashes in it, even those of requests that are only restarting" {
  set_time_limit(120s)
  with_server(() => {
    var office = shop_office()
    office.request(["switch"], delay: 1, length: 1)
    office.request(["web-1"], delay: 3, length: 20)
    for minute in 0..19 { office.list_clashes((minute, minute + 1)) }
  })
}
