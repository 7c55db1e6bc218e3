// Change managers freeze work for a time, on some services or on all of them.
import error
import json { Json }
import sql { Row }
import time { Timestamp }
import server/db { Page, Tx }
import server/http { Created }
import server/owned
import server/row
import server/row_ids { Id }
import server/verbs { Verbs }
import ./access { Freezes, Manager, User }
import ./calendar { Calendar }
import ./core/catalog { Catalog }
import ./core/permits { Ban, Permits }
import ./core/spans { Span }
import ./failures
import ./inputs { Nothing, Only }
import ./minutes { WholeMinute }
import ./row_rules { permits_coming_work }
import ./turns
import ./windows { Targets, Title, Window }

pub fn add_routes(edit router: http.Router<Text>) {
  router.read("GET /freezes", list)
  router.change("POST /freezes", add)
  router.change("DELETE /freezes/:id", lift)
}

pub data Freeze is Json, Row {
  id: Id<Freezes>,
  title: Text,
  services: List<Text>?,  // With none, it covers everything.
  starts_at: Timestamp,
  ends_at: Timestamp,
}

pub fn Freeze.ban(self) -> Ban {
  claim result.id == @id.value and result.services == @services
  claim result.span.start == minutes.of(@starts_at) and result.span.end == minutes.of(@ends_at)

  span = Span { start: minutes.of(@starts_at), end: minutes.of(@ends_at) }
  Ban { id: @id.value, services: @services, span }
}

pub fn bans(freezes: [Freeze]) -> List<Ban> {
  claim result.size == freezes.size and every at, freeze in freezes { result[at] == freeze.ban() }

  freezes.map(freeze => freeze.ban())
}

// Returns the freezes that end after this time.
pub fn load(user: User, edit tx: Tx, since: Timestamp) -> List<Freeze> {
  tx.all<Freeze>(
    "select * from {access.freezes(user)} where ends_at > {since} order by starts_at, id"
  )
}

// They're only right for work that starts at the time `since`, or later.
pub fn load_permits(user: User, edit tx: Tx, catalog: Catalog, since: Timestamp) -> Permits {
  Permits.of(catalog, bans(load(user, edit tx, since)))
}

// Fails with 409 unless every approved window that hasn't begun is permitted.
pub fn check_all_permitted(calendar: Calendar, frozen: [Ban]) {
  claim succeeds == permits_coming_work(calendar.catalog, frozen, calendar.windows, calendar.now)

  permits = Permits.of(calendar.catalog, frozen)
  var unpermitted = List<Window>()
  for at, window in calendar.windows {
    invariant unpermitted.is_empty()
      == permits_coming_work(calendar.catalog, frozen, calendar.windows[..at], calendar.now)

    span = window.span()
    if span.start > calendar.now and not permits.allow(window.services, span) {
      unpermitted.push(window)
    }
  }

  if not unpermitted.is_empty() {
    failure =
      error.conflict("Approved windows would no longer be permitted.", code: "not_permitted")
    fail failures.with_list(failure, "windows", unpermitted)
  }
}

fn list(user: User, paging: owned.Wanted<100>) -> Page<Freeze> {
  db.page<Freeze>(access.freezes(user), "id", paging.page())
}

data NewFreeze is Json {
  title: Title,
  services: Targets?,
  starts_at: WholeMinute,
  ends_at: WholeMinute,
}

fn add(manager: Manager, edit tx: Tx, new: Only<NewFreeze>) -> Created<Freeze> {
  NewFreeze { title, starts_at, ends_at, .. } = new.body
  error.check(starts_at < ends_at, "A freeze has to end after it starts.")
  turns.wait(manager.caller, edit tx)

  // It gets its real id when it's saved.
  var freeze = Freeze { id: Id<Freezes>(0), title, services: none, starts_at, ends_at }
  if new.body.services is some(names) {
    freeze.services = windows.known_services(manager.caller, edit tx, names)
  }

  calendar = Calendar.load_saved(manager.caller, edit tx)
  check_all_permitted(
    calendar,
    bans(load(manager.caller, edit tx, calendar.since)) + [freeze.ban()],
  )
  Created(insert(manager, edit tx, freeze))
}

// main.stet says what has to be true of each call.
fn insert(manager: Manager, edit tx: Tx, freeze: Freeze) -> Freeze {
  // A statement can't take an optional list, so none is sent as an empty one, and made null there.
  // That loses nothing, since `Targets` is never empty.
  names = freeze.services else []
  row.required(tx.execute_one<Freeze>("""
    insert into {access.freezes_to_change(manager)} (title, services, starts_at, ends_at)
    values ({freeze.title}, nullif({names}::text[], '\{}'), {freeze.starts_at}, {freeze.ends_at})
    returning *
    """))
}

// `must_change` fails with 404 if no row matches.
fn lift(manager: Manager, edit tx: Tx, id: Id<Freezes>, _: Nothing) {
  turns.wait(manager.caller, edit tx)
  tx.must_change("delete from {access.freezes_to_change(manager)} where id = {id}")
}
