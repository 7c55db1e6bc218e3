// Engineers request maintenance windows, and call them off.
import error
import format
import json { Json }
import sql { Row }
import time { Timestamp }
import server/db { Page, Tx }
import server/http { Created }
import server/owned
import server/row
import server/row_ids { Id }
import server/verbs { Verbs }
import ./access { User, Windows }
import ./core/catalog { Name }
import ./core/spans { Span }
import ./failures
import ./inputs { Nothing, Only }
import ./minutes { WholeMinute }
import ./turns

pub fn add_routes(edit router: http.Router<Text>) {
  router.read("GET /windows", list)
  router.query("GET /windows/:id", find)
  router.change("POST /windows", request)
  router.change("POST /windows/:id/cancel", cancel)
  router.change("POST /windows/:id/finish", finish)
}

pub type Status = requested | approved | rejected | canceled
pub Status is Json
pub Status is Row

pub data Window is Row {
  id: Id<Windows>,
  title: Text,
  services: List<Text>,       // What it takes down, by the names that they have now.
  former_names: List<Text>?,  // What it shows instead, if a rename came after it was over.
  starts_at: Timestamp,
  ends_at: Timestamp,
  latest_end: Timestamp?,  // Scheduling may move a request later, if it ends by then.
  status: Status,
  requested_by: Int,
  decided_by: Int?,  // Who last changed the status.
}

pub fn Window.shown_names(self) -> List<Text> { @former_names else @services }

data WindowView is Json {
  id: Id<Windows>,
  title: Text,
  services: List<Text>,
  starts_at: Timestamp,
  ends_at: Timestamp,
  latest_end: Timestamp?,
  status: Status,
  requested_by: Int,
  decided_by: Int?,
}

fn Window.view(self) -> WindowView {
  Window { id, title, starts_at, ends_at, latest_end, status, requested_by, decided_by, .. } = self
  services = @shown_names()
  WindowView {
    id,
    title,
    services,
    starts_at,
    ends_at,
    latest_end,
    status,
    requested_by,
    decided_by,
  }
}

// Every reply has the view. No request has a whole window, so none is read.
pub Window is Json {
  fn put_to(self, edit out: json.Out, levels: format.Levels) { @view().put_to(edit out, levels) }
  fn get_from<I: format.Reader of json.In>(edit _input: I, _: format.Levels) -> Window? { none }
}

pub fn Window.span(self) -> Span {
  Span { start: minutes.of(@starts_at), end: minutes.of(@ends_at) }
}

// It was withdrawn, or was approved and has ended. A request is never over, however late it is.
pub fn Window.is_over(self, now: Int) -> Bool {
  claim result != (@status == :requested or (@status == :approved and now < minutes.of(@ends_at)))

  match @status {
    :requested => false
    :approved => @span().end <= now
    :rejected | :canceled => true
  }
}

pub fn find(user: User, edit tx: Tx, id: Id<Windows>) -> Window {
  error.found(tx.find<Window>(access.windows(user), id))
}

// Returns them in the same order, and fails with 404 if any is unknown.
pub fn find_all(user: User, edit tx: Tx, ids: [Int]) -> List<Window> {
  found = tx.all<Window>("""
    select * from {access.windows(user)}
    where id = any({ids})
    order by array_position({ids}::bigint[], id)
    """)
  if found.size < ids.size { fail error.not_found() }
  found
}

// Returns the approved windows that end after this time.
pub fn load_approved(user: User, edit tx: Tx, since: Timestamp) -> List<Window> {
  tx.all<Window>("""
    select * from {access.windows(user)}
    where status = 'approved' and ends_at > {since}
    order by id
    """)
}

data Filter is http.Query {
  status: Status?,
  service: Name?,
  from: WholeMinute?,
  until: WholeMinute?,
}

fn list(user: User, filter: Filter, paging: owned.Wanted<100>) -> Page<Window> {
  var rows = access.windows(user)
  if filter.status is some(status) { rows = rows.where("status = {status}") }
  if filter.service is some(service) {
    rows = rows.where("{service} = any(coalesce(former_names, services))")
  }

  if filter.from is some(from) { rows = rows.where("ends_at > {from}") }
  if filter.until is some(until) { rows = rows.where("starts_at < {until}") }
  db.page<Window>(rows, "id", paging.page())
}

pub type Title = Text where 1 <= it.char_count() <= 200

pub type Targets = List<Name> where not it.is_empty(), "must list a service"

data NewWindow is Json {
  title: Title,
  services: Targets,
  starts_at: WholeMinute,
  ends_at: WholeMinute,
  latest_end: WholeMinute?,
}

fn request(user: User, edit tx: Tx, sent: Only<NewWindow>) -> Created<Window> {
  new = sent.body
  error.check(new.starts_at < new.ends_at, "A window has to end after it starts.")
  if new.latest_end is some(latest) {
    error.check(new.ends_at <= latest, "A window's latest_end can't be before its ends_at.")
  }

  turns.wait(user, edit tx)
  if minutes.of(new.starts_at) < minutes.now() {
    fail error.new(422, "A window can't start in the past.", code: "in_the_past")
  }

  services = known_services(user, edit tx, new.services)
  Created(row.required(tx.execute_one<Window>("""
    insert into {access.own_requests(user)}
      (title, services, starts_at, ends_at, latest_end, requested_by)
    values ({new.title}, {services}::text[], {new.starts_at}, {new.ends_at}, {new.latest_end},
      {access.account_id(user)})
    returning *
    """)))
}

// Returns each name once, and fails with 422 if one isn't a service's.
pub fn known_services(user: User, edit tx: Tx, names: Targets) -> List<Text> {
  services = Set.of(names).keys().map(name => Text(name))
  known =
    Set.of(tx.all<Text>("select name from {access.services(user)} where name = any({services})"))
  for name in services {
    if not known.has(name) { fail failures.unknown_service(name) }
  }

  services
}

fn cancel(user: User, edit tx: Tx, id: Id<Windows>, _: Nothing) -> Window {
  turns.wait(user, edit tx)
  window = find(user, edit tx, id)
  rows = access.windows_to_end(user, window.requested_by)
  window.check_withdrawal(minutes.now())
  canceled = Window { ..window, status: :canceled, decided_by: access.account_id(user) }
  save_reduced(edit tx, rows, window, canceled)
  canceled
}

// Ends a window early, at the end of this minute. Its services still get their time to restart.
fn finish(user: User, edit tx: Tx, id: Id<Windows>, _: Nothing) -> Window {
  turns.wait(user, edit tx)
  window = find(user, edit tx, id)
  rows = access.windows_to_end(user, window.requested_by)
  finished = Window { ..window, ends_at: minutes.timestamp(window.early_end(minutes.now())) }
  save_reduced(edit tx, rows, window, finished)
  finished
}

type Rows = sql.Writable<Windows, sql.Everyone>

// Saves a window that has been withdrawn or cut short. main.stet says what has to be true of each
// call.
pub fn save_reduced(edit tx: Tx, rows: Rows, window: Window, reduced: Window) {
  tx.save(rows, window, reduced)
}

fn Window.early_end(self, now: Int) -> Int {
  // A window never grows past what was approved.
  claim if succeeds {
    max(now, minutes.of(@starts_at)) < result <= minutes.of(@ends_at)
  }

  if @status != :approved or not (@span().start <= now < @span().end) {
    fail error.conflict("This window isn't under way.", code: "not_under_way")
  }

  now + 1
}

// Fails unless the window can still be canceled or rejected.
pub fn Window.check_withdrawal(self, now: Int) {
  // Its services may be down or restarting, so they mustn't be counted as spares again.
  claim if @status == :approved and minutes.of(@starts_at) <= now { fails }

  match @status {
    :requested => {}
    :approved => if @span().start <= now {
      fail error.conflict("This window has begun, so it can only be finished.", code: "has_begun")
    }
    :rejected | :canceled => fail @closed()
  }
}

pub fn Window.closed(self) -> error.Error {
  error.conflict("This window was {@status}.", code: "closed")
}
