// Sends calls to the real server, keeps plain lists of what it should have saved, and checks each
// reply against the simulation. Times are in minutes since the scene began.
import json
import time { Timestamp }
import server/scenarios { Reply, TestClient, wait }
import ./core/catalog { Definition, Name }
import ./core/model { Work }
import ./scene { act, admin, is_refused }

data Booking { work: Work, status: Text }

pub type Office {
  pub readonly services: List<Definition> = [],
  windows: List<Booking> = [],
  now: Int = 0,
  owner: TestClient,
  owned: Set<Text> = Set(),  // The other services are the admin's.
}

const scene_start = 1_803_891_600  // 2027-03-01T09:00:00Z

fn time_of(minute: Int) -> Text {
  Timestamp.of(Moment.from_seconds(scene_start + 60 * minute)).text()
}

fn minute_of(time: Str) -> Int { (Timestamp.parse(time).to_parts().0 - scene_start) / 60 }

pub fn Office.new() -> Office { Office { owner: scene.hire("olga", :owner) } }
pub fn Office.window_count(self) -> Size { @windows.size }
fn Office.has_service(self, name: Str) -> Bool { @services.any(service => service.name == name) }

fn Office.approved(self) -> List<Work> {
  @windows.filter(window => window.status == "approved").map(window => window.work)
}

pub fn Office.is_blocked(self) -> Bool { not model.is_harmless(@services, @approved(), @now) }

pub fn Office.pass(edit self, minutes: Int) {
  wait(1m * minutes)
  @now += minutes
}

// ## Windows
// They're known by their place in the list, from 0.

pub fn Office.request(edit self, services: List<Name>, delay: Int, length: Int) {
  (start, end) = (@now + delay, @now + delay + length)
  reply =
    scene.send_request(admin(), services.map(name => Text(name)), time_of(start), time_of(end))
  if delay < 0 {
    expect is_refused(reply, 422, "in_the_past")
  } else if not services.all(name => @has_service(name)) {
    expect is_refused(reply, 422, "unknown_service")
  } else {
    work = Work { id: reply.int_at("id"), services: Set.of(services).keys(), start, end }
    @windows.push(Booking { work, status: "requested" })
  }
}

// Returns the verdict.
pub fn Office.assess(self, at: Size) -> Text {
  reply = admin().get("/windows/{@windows[at].work.id}/assessment")
  expect reply.status() == 200
  @check_assessment(reply, @windows[at])
  reply.text_at("verdict")
}

pub fn Office.approve(edit self, at: Size) {
  verdict = @assess(at)
  window = copy @windows[at]
  reply = act(admin(), "approve", window.work.id)
  if window.status == "canceled" or window.status == "rejected" {
    expect is_refused(reply, 409, "closed")
  } else if verdict == "safe" or window.status == "approved" {
    expect reply.status() == 200
    @windows[at].status = "approved"
  } else {
    expect is_refused(reply, 409, verdict)
    @check_assessment(reply, window)
  }
}

pub fn Office.force_approval(edit self, at: Size) {
  scene.force_approval(@windows[at].work.id)
  @windows[at].status = "approved"
}

// The action is "cancel" or "reject".
pub fn Office.withdraw(edit self, at: Size, action: Str) {
  Booking { work, status } = copy @windows[at]
  reply = act(admin(), action, work.id)
  if status == "canceled" or status == "rejected" {
    expect is_refused(reply, 409, "closed")
  } else if status == "approved" and work.start <= @now {
    expect is_refused(reply, 409, "has_begun")
  } else {
    expect reply.status() == 200
    @windows[at].status = "{action}ed"
  }
}

pub fn Office.finish(edit self, at: Size) {
  Booking { work, status } = copy @windows[at]
  reply = act(admin(), "finish", work.id)
  if status == "approved" and work.start <= @now < work.end {
    expect reply.status() == 200
    @windows[at].work.end = @now + 1
  } else {
    expect is_refused(reply, 409, "not_under_way")
  }
}

// The period is in minutes from now. With none, the call doesn't give one.
pub fn Office.list_clashes(self, period: (Int, Int)? = none) {
  hopeful = @windows.filter(window => window.status == "requested" and window.work.start >= @now)
  plan = @approved() + hopeful.map(window => window.work)
  (first, last) = period else return @check_report(admin().get("/clashes"), @services, plan, @now)
  (from, until) = (@now + first, @now + last)
  reply = admin().get("/clashes?from={time_of(from)}&until={time_of(until)}")
  if max(from, @now) < until {
    @check_report(reply, @services, plan, max(from, @now), until)
  } else {
    expect reply.status() == 400
  }
}

// ## Services

fn needs(service: Definition, name: Str) -> Bool {
  service.needs.any(group => group.members.any(member => member == name))
}

// Each round takes away the services that need nothing that's left.
fn has_cycle(services: [Definition]) -> Bool {
  var left = copy services
  for _ in services {
    left = left.filter(service => left.any(other => needs(service, other.name)))
  }

  not left.is_empty()
}

pub type Caller = owner | admin

fn Office.client(self, by: Caller) -> TestClient {
  if by == :owner { @owner } else { admin() }
}

fn Office.is_forbidden(self, by: Caller, name: Str, stays_protected: Bool) -> Bool {
  service = @services.first_where(each => each.name == name) else return false
  by == :owner and (not @owned.has(name) or (service.protected and not stays_protected))
}

fn check_still_down(reply: Reply, names: List<Name>) {
  expect is_refused(reply, 409, "still_down") and reply.json_at("services") == json.encode(names)
}

pub fn Office.record(edit self, service: Definition, by: Caller = :admin) {
  groups = json.encode(service.needs)
  reply =
    scene.record(@client(by), service.name, service.restart_minutes, groups, service.protected)
  var changed = @services.filter(other => other.name != service.name)
  changed.push(service)
  members = service.needs.flat_map(group => group.members)
  sooner = model.back_sooner(@services, changed, @approved(), @now)
  if @is_forbidden(by, service.name, service.protected) {
    expect reply.status() == 403
  } else if members.any(name => name != service.name and not @has_service(name)) {
    expect is_refused(reply, 422, "unknown_service")
  } else if has_cycle(changed) {
    expect is_refused(reply, 422, "cycle")
  } else if not model.is_harmless(changed, @approved(), @now) {
    expect is_refused(reply, 409, "clash")
    @check_report(reply, changed, @approved(), @now)
  } else if by == :owner and not sooner.is_empty() {
    check_still_down(reply, sooner)
  } else {
    expect reply.status() == if @has_service(service.name) { 200 } else { 201 }
    if by == :owner { @owned.add(service.name) }
    @services = changed
  }
}

pub fn Office.delete(edit self, name: Name, by: Caller = :admin) {
  reply = @client(by).delete("/services/{name}")
  rest = @services.filter(other => other.name != name)
  sooner = model.back_sooner(@services, rest, @approved(), @now)
  open = @windows.filter(window => window.status == "requested" or window.status == "approved")
  if not @has_service(name) {
    expect reply.status() == 404
  } else if @is_forbidden(by, name, stays_protected: false) {
    expect reply.status() == 403
  } else if @services.any(other => needs(other, name)) {
    expect is_refused(reply, 409, "needed")
  } else if open.any(window => window.work.end > @now and window.work.services.has(name)) {
    expect is_refused(reply, 409, "has_window")
  } else if by == :owner and not sooner.is_empty() {
    check_still_down(reply, sooner)
  } else {
    expect reply.status() == 204
    @services = rest
    @owned.retain(other => other != name)
  }
}

// ## Checks

// The server has saved just what's in the lists, and that keeps every protected service up.
pub fn Office.check_saved(self) {
  @check_rows()
  expect not @is_blocked()
}

pub fn Office.check_rows(self) {
  services = admin().get("/services")
  expect services.int_at("items.size") == @services.size
  for at, service in @services.sorted_by(each => each.name[..]) {
    expect services.text_at("items.{at}.name") == service.name
    expect services.json_at("items.{at}.protected") == "{service.protected}"
    expect services.int_at("items.{at}.restart_minutes") == service.restart_minutes
    expect services.json_at("items.{at}.needs") == json.encode(service.needs)
  }

  windows = admin().get("/windows")
  expect windows.int_at("items.size") == @windows.size
  for at, window in @windows { check_window(windows, "items.{at}", window) }
}

fn check_window(reply: Reply, path: Str, window: Booking) {
  expect reply.int_at("{path}.id") == window.work.id
  expect reply.text_at("{path}.status") == window.status
  expect reply.json_at("{path}.services") == json.encode(window.work.services)
  expect reply.text_at("{path}.starts_at") == time_of(window.work.start)
  expect reply.text_at("{path}.ends_at") == time_of(window.work.end)
}

fn Office.check_assessment(self, reply: Reply, window: Booking) {
  var wanted = copy window.work, plan = @approved()
  length = wanted.end - wanted.start
  if window.status != "approved" and wanted.start < @now {
    expect reply.text_at("verdict") == "too_late"
    expect reply.json_at("at_risk") == "[]" and reply.json_at("windows") == "[]"
    wanted = Work { ..wanted, start: @now + 1, end: @now + 1 + length }
    if @is_blocked() { return @check_slot_adds_no_outage(reply, wanted) }
  } else if @is_blocked() {
    expect reply.text_at("verdict") == "blocked" and reply.json_at("next_safe_slot") == "null"
    return @check_report(reply, @services, plan, @now)
  } else {
    plan.push_unique(wanted)
    is_safe = model.is_harmless(@services, plan, @now)
    expect reply.text_at("verdict") == if is_safe { "safe" } else { "clash" }
    @check_report(reply, @services, plan, @now)
  }

  slot = if window.status == "approved" {
    some(wanted.start)
  } else {
    model.first_safe_start(@services, @approved(), wanted, @now)
  }

  if slot is some(start) {
    expect reply.text_at("next_safe_slot.starts_at") == time_of(start)
    expect reply.text_at("next_safe_slot.ends_at") == time_of(start + length)
  } else {
    expect reply.json_at("next_safe_slot") == "null"
  }
}

// No start is safe beside a saved clash, but a request that's too late is still offered one.
fn Office.check_slot_adds_no_outage(self, reply: Reply, wanted: Work) {
  has_slot = reply.json_at("next_safe_slot") != "null"
  expect has_slot == model.is_harmless(@services, [wanted])
  if not has_slot { return }

  start = minute_of(reply.text_at("next_safe_slot.starts_at"))
  end = minute_of(reply.text_at("next_safe_slot.ends_at"))
  expect start >= wanted.start and end - start == wanted.end - wanted.start
  expect model.outage_minutes(@services, @approved() + [Work { ..wanted, start, end }])
    == model.outage_minutes(@services, @approved())
}

fn minutes_down(services: [Definition], plan: [Work], name: Str) -> List<Int> {
  history = model.run(services, plan)
  var minutes = List<Int>()
  for minute, down in history {
    if down.has(name) { minutes.push(minute) }
  }

  minutes
}

// Checks a reply's `at_risk` and `windows`.
fn Office.check_report(
  self,
  reply: Reply,
  services: [Definition],
  plan: [Work],
  from: Int,
  until: Int = Int.max_value(),
) {
  var listed = 0, blamed = Set<Int>()
  for service in services.filter(each => each.protected).sorted_by(each => each.name[..]) {
    down = minutes_down(services, plan, service.name).filter(minute => from <= minute < until)
    if down.is_empty() { continue }
    risk = json.parse(reply.json_at("at_risk.{listed}"))
    listed += 1
    expect risk.at("service").text() == service.name
      and risk.at("outage_minutes").int() == down.size

    var covered = List<Int>()
    for outage in risk.at("outages").items() {
      (start, end) =
        (minute_of(outage.at("starts_at").text()), minute_of(outage.at("ends_at").text()))
      ids = outage.at("responsible_windows").items().map(id => id.int())
      culprits = plan.filter(work => ids.has(work.id))
      expect ids == culprits.map(work => work.id).sorted()
      check_blame(services, culprits, service.name, start, end)
      for minute in start..end { covered.push(minute) }
      blamed.extend(ids)
    }

    expect covered == down
  }

  expect reply.int_at("at_risk.size") == listed and reply.int_at("windows.size") == blamed.size
  for at, window in @windows.filter(each => blamed.has(each.work.id)) {
    check_window(reply, "windows.{at}", window)
  }
}

// The culprits cause the whole outage by themselves, and it wouldn't begin without any one of them.
fn check_blame(services: [Definition], culprits: [Work], name: Str, start: Int, end: Int) {
  caused = minutes_down(services, culprits, name)
  expect start < end and caused.count(minute => start <= minute < end) == end - start
  for culprit in culprits {
    expect not minutes_down(services, culprits.filter(work => work != culprit), name).has(start)
  }
}
