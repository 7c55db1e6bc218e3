// System owners record their services, and what each of them needs.
import error
import json { Json }
import sql
import server/db { Page, Tx }
import server/http
import server/owned
import server/verbs { Verbs }
import ./access { Account, Manager, Services, SystemOwner, User }
import ./calendar { Calendar }
import ./conflicts
import ./core/catalog { Catalog, Definition, Group, Name }
import ./core/hours { Hours }
import ./failures
import ./freezes
import ./inputs { Nothing, Only }
import ./inventory {
  Service, definitions, definitions_with, definitions_without, load_all, saved_catalog,
}
import ./row_rules
import ./turns

pub fn add_routes(edit router: http.Router<Text>) {
  router.read("GET /services", list)
  router.read("GET /services/:name", show)
  router.write("PUT /services/:name", record)
  router.change("PUT /services/:name/owner", hand_over)
  router.change("DELETE /services/:name", delete)
}

fn list(user: User, paging: owned.Wanted<100>) -> Page<Service> {
  db.page<Service>(access.services(user), "name", paging.page())
}

fn show(user: User, name: Name) -> Service {
  error.found(db.find<Service>(access.services(user), name))
}

type RestartMinutes = Int where 0 <= it <= 7 * 24 * 60

// Only `hours` is optional, so that leaving a field out can't drop a need or a protection.
data Description is Json {
  protected: Bool,
  restart_minutes: RestartMinutes,
  needs: List<Group>,
  hours: Hours?,
}

type Outcome = added(Service) | replaced(Service) | refused(Calendar)

// Adds the service, or replaces its description.
fn record(
  by: SystemOwner,
  request: http.Request,
  name: Str,
  description: Only<Description>,
) -> http.Response {
  valid_name = checked_name(name)
  match db.transaction(tx => try_to_record(by, edit tx, valid_name, description.body)) {
    :added(service) => http.json(201, json.encode(service))
    :replaced(service) => http.json(200, json.encode(service))
    :refused(calendar) => conflicts.refuse_change(request, calendar)
  }
}

// The router would give 404 for a path that isn't a Name. Decoding it gives the type's own message,
// which `Name.of` doesn't.
fn checked_name(text: Str) -> Name {
  json.decode<Name>(json.quote(text)) catch e {
    fail error.with_field(error.new_with_cause(400, e.reason_as_sentence(), :invalid), "name")
  }
}

fn try_to_record(by: SystemOwner, edit tx: Tx, name: Name, description: Description) -> Outcome {
  claim if succeeds and result is :refused(calendar) { not calendar.is_safe() }

  // An owner who's told that their description was recorded can rely on all of it.
  claim if succeeds and result is :added(service) | :replaced(service) {
    save(_, _, _, service) returned _
      and service.name == name
      and service.protected == description.protected
      and service.restart_minutes == description.restart_minutes
      and service.needs.value == description.needs
      and service.hours?.value == description.hours
  }

  Description { protected, restart_minutes, needs, hours } = description
  turns.wait(by.caller, edit tx)
  services = load_all(by.caller, edit tx)
  existing = services.first_where(service => service.name == name)
  rows = if existing is some(before) {
    lifts_protection = before.protected and not protected
    access.services_to_change(by, before.owner_id, lifts_protection)
  } else {
    access.services_to_add(by)
  }

  owner_id = existing?.owner_id else access.account_id(by.caller)
  service = Service {
    name,
    owner_id,
    protected,
    restart_minutes,
    needs: json.AsText(needs),
    hours: hours.map(given => json.AsText(given)),
  }

  // Nothing needs a new service yet, so it can't bring another back sooner.
  former = if existing is none or access.may_correct_services(by) {
    none
  } else {
    some(saved_catalog(services))
  }

  catalog = checked_catalog(definitions_with(services, service))
  calendar = Calendar.load(by.caller, edit tx, catalog, former)
  if not calendar.is_safe() { return :refused(calendar) }
  if former is some(saved) { check_none_back_sooner(calendar, saved) }
  frozen = freezes.load(by.caller, edit tx, calendar.since)
  freezes.check_all_permitted(calendar, freezes.bans(frozen))
  proof if existing is none {
    row_rules.adding_brings_none_back_sooner(
      definitions(services),
      definitions_with(services, service),
      calendar.now,
    )
  }

  save(edit tx, rows, existing, service)
  if existing is none { :added(service) } else { :replaced(service) }
}

fn check_none_back_sooner(calendar: Calendar, former: Catalog) {
  proved require calendar.reaches_back_for(former)

  sooner = calendar.back_sooner(former)
  if not sooner.is_empty() {
    failure = error.conflict(
      "Only a change manager can make a service that's down count as working sooner.",
      code: "still_down",
    )
    fail failures.with_list(failure, "services", sooner)
  }
}

type Rows = sql.Writable<Services, sql.Everyone>

// main.stet says what has to be true of each call.
fn save(edit tx: Tx, rows: Rows, existing: Service?, service: Service) {
  if existing is some(before) { tx.save(rows, before, service) } else { tx.insert(rows, service) }
}

fn checked_catalog(changed: [Definition]) -> Catalog {
  Catalog.of(changed) catch flaw {
    fail match flaw {
      :unknown_service(name) => failures.unknown_service(name)
      :cycle(names) => failures.with_list(
        error.new(422, "A service can't need itself, through any layers.", code: "cycle"),
        "services",
        names,
      )
    }
  }
}

data NewOwner is Json { owner_id: Int }

fn hand_over(manager: Manager, edit tx: Tx, name: Name, sent: Only<NewOwner>) {
  new = sent.body
  turns.wait(manager.caller, edit tx)
  _ = error.found(tx.find<Service>(access.services(manager.caller), name))
  heir = tx.find<Account>(access.directory(manager.caller), new.owner_id)
  if not (heir is some(account) and account.may_own_services()) {
    failure =
      error.new(422, "must be the id of an owner, a manager or an admin", code: "not_an_owner")
    fail error.with_field(failure, "owner_id")
  }

  tx.must_change(
    "update {access.services_to_hand_over(manager)} set owner_id = {new.owner_id} where name = {name}"
  )
}

fn delete(by: SystemOwner, edit tx: Tx, name: Name, _: Nothing) {
  turns.wait(by.caller, edit tx)
  services = load_all(by.caller, edit tx)
  service = services.first_where(each => each.name == name) else fail error.not_found()
  rows = access.services_to_change(by, service.owner_id, lifts_protection: service.protected)

  dependents = services.filter(other => other.needs.value.any(group => group.members.has(name)))
  if not dependents.is_empty() {
    failure = error.conflict("Other services need this one.", code: "needed")
    fail failures.with_list(failure, "services", dependents.map(other => other.name))
  }

  // A request can be scheduled until its `latest_end`, even once its own time is over.
  open_window = tx.one<Int>("""
    select id from {access.windows(by.caller)}
    where status in ('requested', 'approved') and {name} = any(services)
      and {Clock.now()} < case status when 'requested' then coalesce(latest_end, ends_at) else ends_at end
    order by id limit 1
    """)
  if open_window is some(id) {
    fail error.conflict("Window {id} is for this service.", code: "has_window")
  }

  // Otherwise an owner could delete a service that's down, and record it again as one that's up.
  if not access.may_correct_services(by) {
    former = saved_catalog(services)
    rest = checked_catalog(definitions_without(services, name))
    check_none_back_sooner(Calendar.load(by.caller, edit tx, rest, former), former)
  }

  remove(edit tx, rows, service)
}

// main.stet says what has to be true of each call.
fn remove(edit tx: Tx, rows: Rows, service: Service) { tx.delete(rows, service) }
