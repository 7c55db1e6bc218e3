// Sends calls to the real server, keeps plain lists of what it should have saved, and checks each
// reply against the simulation. Times are in minutes since the scene began.
import json { Json }
import time { Timestamp }
import server/scenarios { Reply, TestClient, wait }
import ./core/catalog { Definition, Group, Name }
import ./core/model { Freeze, Work }
import ./scene { act, admin, is_refused, minutes_in, scene_start }

// `shown` has the names in replies, and the work has what those services are called now.
data Booking { work: Work, shown: List<Name>, status: Text, latest_end: Int? }

pub type Office {
  pub readonly services: List<Definition> = [],
  windows: List<Booking> = [],
  freezes: List<Freeze> = [],
  now: Int = 0,
  owner: TestClient,
  owned: Set<Text> = Set(),  // The other services are the admin's.
}

fn minute_of(time: Str) -> Int { (Timestamp.parse(time).to_parts().0 - scene_start) / 60 }

pub fn Office.new() -> Office { Office { owner: scene.hire("olga", :owner) } }
pub fn Office.window_count(self) -> Size { @windows.size }
fn Office.has_service(self, name: Str) -> Bool { @services.any(service => service.name == name) }

fn Office.approved(self) -> List<Work> {
  @windows.filter(window => window.status == "approved").map(window => window.work)
}

pub fn Office.is_blocked(self) -> Bool { not model.is_harmless(@services, @approved(), @now) }

pub fn Office.pass(edit self, minutes: Int) {
  wait(1m * minutes)
  @now += minutes
}

// ## Windows
// They're known by their place in the list, from 0.

// With some slack, it has a `latest_end` that's this many minutes after its end.
pub fn Office.request(
  edit self,
  services: List<Name>,
  delay: Int,
  length: Int,
  slack: Int? = none,
) {
  (start, end) = (@now + delay, @now + delay + length)
  latest_end = slack.map(minutes => end + minutes)
  latest_time = latest_end.map(minute => minutes_in(minute))
  reply = scene.send_request(admin(), services, minutes_in(start), minutes_in(end), latest_time)
  if delay < 0 {
    expect is_refused(reply, 422, "in_the_past")
  } else if not services.all(name => @has_service(name)) {
    expect is_refused(reply, 422, "unknown_service")
  } else {
    work = Work { id: reply.int_at("id"), services: Set.of(services).keys(), start, end }
    @windows.push(Booking { work, shown: work.services, status: "requested", latest_end })
  }
}

// Returns the verdict.
pub fn Office.assess(self, at: Size) -> Text {
  reply = admin().get("/windows/{@windows[at].work.id}/assessment")
  expect reply.status() == 200
  @check_assessment(reply, @windows[at])
  reply.text_at("verdict")
}

pub fn Office.approve(edit self, at: Size) {
  verdict = @assess(at)
  window = copy @windows[at]
  reply = act(admin(), "approve", window.work.id)
  if window.status == "canceled" or window.status == "rejected" {
    expect is_refused(reply, 409, "closed")
  } else if verdict == "safe" or window.status == "approved" {
    expect reply.status() == 200
    @windows[at].status = "approved"
  } else {
    expect is_refused(reply, 409, verdict)
    @check_assessment(reply, window)
  }
}

pub fn Office.force_approval(edit self, at: Size) {
  scene.force_approval(@windows[at].work.id)
  @windows[at].status = "approved"
}

// The action is "cancel" or "reject".
pub fn Office.withdraw(edit self, at: Size, action: Str) {
  Booking { work, status, .. } = copy @windows[at]
  reply = act(admin(), action, work.id)
  if status == "canceled" or status == "rejected" {
    expect is_refused(reply, 409, "closed")
  } else if status == "approved" and work.start <= @now {
    expect is_refused(reply, 409, "has_begun")
  } else {
    expect reply.status() == 200
    @windows[at].status = "{action}ed"
  }
}

pub fn Office.finish(edit self, at: Size) {
  Booking { work, status, .. } = copy @windows[at]
  reply = act(admin(), "finish", work.id)
  if status == "approved" and work.start <= @now < work.end {
    expect reply.status() == 200
    @windows[at].work.end = @now + 1
  } else {
    expect is_refused(reply, 409, "not_under_way")
  }
}

// The period is in minutes from now. With none, the call doesn't give one.
pub fn Office.list_clashes(self, period: (Int, Int)? = none) {
  hopeful = @windows.filter(window => window.status == "requested" and window.work.start >= @now)
  plan = @approved() + hopeful.map(window => window.work)
  (first, last) = period else return @check_report(admin().get("/clashes"), @services, plan, @now)
  (from, until) = (@now + first, @now + last)
  reply = admin().get("/clashes?from={minutes_in(from)}&until={minutes_in(until)}")
  if max(from, @now) < until {
    @check_report(reply, @services, plan, max(from, @now), until)
  } else {
    expect reply.status() == 400
  }
}

pub fn Office.schedule(edit self, places: List<Size>, preview: Bool) {
  reply = scene.send_batch(admin(), places.map(at => @windows[at].work.id), preview)
  if places.any(at => @windows[at].status == "canceled" or @windows[at].status == "rejected") {
    expect is_refused(reply, 409, "closed")
  } else if @is_blocked() {
    expect is_refused(reply, 409, "blocked")
  } else {
    before = copy @windows
    for may_move in [false, true] {
      for at in places { @try_to_place(at, may_move) }
    }

    check_schedule(reply, places.map(at => @windows[at]))
    if preview { @windows = before }
  }
}

fn Office.try_to_place(edit self, at: Size, may_move: Bool) {
  Booking { work, shown, status, latest_end } = copy @windows[at]
  if status != "requested" { return }
  slot = @next_slot(@earliest(work)) else return
  if slot == work or (may_move and latest_end is some(latest) and slot.end <= latest) {
    @windows[at] = Booking { work: slot, shown, status: "approved", latest_end }
  }
}

fn check_schedule(reply: Reply, listed: [Booking]) {
  placed = listed.filter(window => window.status == "approved")
  expect reply.int_at("placed.size") == placed.size
  for at, window in placed {
    expect reply.int_at("placed.{at}.id") == window.work.id
    check_times(reply, "placed.{at}", window.work)
  }

  unplaced = listed.filter(window => window.status != "approved")
  expect reply.json_at("unplaced") == json.encode(unplaced.map(window => window.work.id))
}

// ## Hours and freezes

pub fn Office.freeze(edit self, services: List<Name>?, delay: Int, length: Int) {
  (start, end) = (@now + delay, @now + delay + length)
  reply = scene.send_freeze(admin(), services, minutes_in(start), minutes_in(end))
  freeze = Freeze { id: 0, services, start, end }
  affected = @unpermitted(@services, @freezes + [freeze])
  if services is some(names) and not names.all(name => @has_service(name)) {
    expect is_refused(reply, 422, "unknown_service")
  } else if not affected.is_empty() {
    check_not_permitted(reply, affected)
  } else {
    @freezes.push(Freeze { ..freeze, id: reply.int_at("id") })
  }
}

pub fn Office.lift_last_freeze(edit self) {
  freeze = @freezes.pop() else return
  expect admin().delete("/freezes/{freeze.id}").status() == 204
}

fn outside_hours(services: [Definition], work: Work) -> List<Name> {
  var names = List<Name>()
  for service in services {
    if not work.services.has(service.name) { continue }
    hours = service.hours else continue
    clocks = model.clocks_of(hours)
    for minute in work.start..work.end {
      if not model.is_within(hours, clocks, scene_start / 60 + minute) {
        names.push_unique(service.name)
      }
    }
  }

  names.sorted()
}

fn broken_freezes(services: [Definition], freezes: [Freeze], work: Work) -> List<Int> {
  overlapping = freezes.filter(freeze => max(freeze.start, work.start) < min(freeze.end, work.end))
  overlapping.filter(freeze => freeze.covers(services, work)).map(freeze => freeze.id)
}

fn is_permitted(services: [Definition], freezes: [Freeze], work: Work) -> Bool {
  outside_hours(services, work).is_empty() and broken_freezes(services, freezes, work).is_empty()
}

// Returns the approved windows that haven't begun, and wouldn't be permitted.
fn Office.unpermitted(self, services: [Definition], freezes: [Freeze]) -> List<Booking> {
  coming = @windows.filter(window => window.status == "approved" and window.work.start > @now)
  coming.filter(window => not is_permitted(services, freezes, window.work))
}

fn check_not_permitted(reply: Reply, windows: [Booking]) {
  expect is_refused(reply, 409, "not_permitted") and reply.int_at("windows.size") == windows.size
  for at, window in windows { check_window(reply, "windows.{at}", window) }
}

fn Office.earliest(self, work: Work) -> Work {
  if work.start < @now { work.moved_to(@now + 1) } else { work }
}

// No history has a change of the clocks or lasts a day, so eight days are as good as 366.
fn Office.next_slot(self, wanted: Work) -> Work? {
  if not model.is_harmless(@services, [wanted]) { return none }
  approved = @approved()
  all_up =
    (approved.map(work => work.end).max() else 0) + @services.sum(each => each.restart_minutes)
  for start in wanted.start..8 * 24 * 60 {
    work = wanted.moved_to(start)
    if not is_permitted(@services, @freezes, work) { continue }
    if start >= all_up or model.is_harmless(@services, approved + [work], @now) { return work }
  }

  none
}

// ## Services

fn needs(service: Definition, name: Str) -> Bool {
  service.needs.any(group => group.members.any(member => member == name))
}

// Each round takes away the services that need nothing that's left.
fn has_cycle(services: [Definition]) -> Bool {
  var left = copy services
  for _ in services {
    left = left.filter(service => left.any(other => needs(service, other.name)))
  }

  not left.is_empty()
}

pub type Caller = owner | admin

fn Office.client(self, by: Caller) -> TestClient {
  if by == :owner { @owner } else { admin() }
}

fn Office.is_forbidden(self, by: Caller, name: Str, stays_protected: Bool) -> Bool {
  service = @services.first_where(each => each.name == name) else return false
  by == :owner and (not @owned.has(name) or (service.protected and not stays_protected))
}

fn check_still_down(reply: Reply, names: List<Name>) {
  expect is_refused(reply, 409, "still_down") and reply.json_at("services") == json.encode(names)
}

pub fn Office.record(edit self, service: Definition, by: Caller = :admin) {
  groups = json.encode(service.needs)
  hours = service.hours.map(given => json.encode(given))
  reply = scene.record(
    @client(by),
    service.name,
    service.restart_minutes,
    groups,
    service.protected,
    hours,
  )
  var changed = @services.filter(other => other.name != service.name)
  changed.push(service)
  members = service.needs.flat_map(group => group.members)
  sooner = model.back_sooner(@services, changed, @approved(), @now)
  affected = @unpermitted(changed, @freezes)
  if @is_forbidden(by, service.name, service.protected) {
    expect reply.status() == 403
  } else if members.any(name => name != service.name and not @has_service(name)) {
    expect is_refused(reply, 422, "unknown_service")
  } else if has_cycle(changed) {
    expect is_refused(reply, 422, "cycle")
  } else if not model.is_harmless(changed, @approved(), @now) {
    expect is_refused(reply, 409, "clash")
    @check_report(reply, changed, @approved(), @now)
  } else if by == :owner and not sooner.is_empty() {
    check_still_down(reply, sooner)
  } else if not affected.is_empty() {
    check_not_permitted(reply, affected)
  } else {
    expect reply.status() == if @has_service(service.name) { 200 } else { 201 }
    if by == :owner { @owned.add(service.name) }
    @services = changed
  }
}

fn Booking.is_open(self, now: Int) -> Bool {
  match @status {
    "requested" => now < (@latest_end else @work.end)
    "approved" => now < @work.end
    else => false
  }
}

// An older build deleted a service that a late request still named.
pub fn Office.force_deletion(edit self, name: Name) {
  scene.force_deletion(name)
  @services.retain(other => other.name != name)
  @owned.retain(other => other != name)
}

pub fn Office.delete(edit self, name: Name, by: Caller = :admin) {
  reply = @client(by).delete("/services/{name}")
  rest = @services.filter(other => other.name != name)
  sooner = model.back_sooner(@services, rest, @approved(), @now)
  if not @has_service(name) {
    expect reply.status() == 404
  } else if @is_forbidden(by, name, stays_protected: false) {
    expect reply.status() == 403
  } else if @services.any(other => needs(other, name)) {
    expect is_refused(reply, 409, "needed")
  } else if @windows.any(window => window.is_open(@now) and window.work.services.has(name)) {
    expect is_refused(reply, 409, "has_window")
  } else if by == :owner and not sooner.is_empty() {
    check_still_down(reply, sooner)
  } else {
    expect reply.status() == 204
    @services = rest
    @owned.retain(other => other != name)
    @check_none_can_be_scheduled(name)
  }
}

// This is rule 13. It asks the scheduler, so it doesn't share a mistake in the rule for deleting.
fn Office.check_none_can_be_scheduled(self, name: Name) {
  for window in @windows {
    if window.status == "requested" and window.work.services.has(name) {
      reply = scene.send_batch(admin(), [window.work.id], preview: true)
      expect is_refused(reply, 409, "blocked") or reply.json_at("placed") == "[]"
    }
  }
}

pub fn Office.rename(edit self, name: Name, new_name: Name) {
  reply = scene.rename(admin(), name, new_name)
  if not @has_service(name) {
    expect reply.status() == 404
  } else if new_name == name {
    expect reply.status() == 200
  } else if @has_service(new_name) {
    expect is_refused(reply, 409, "name_taken")
  } else {
    after = @renamed(name, new_name)
    affected = after.unpermitted(after.services, after.freezes).map(window => window.work.id)
    if after.is_blocked() {
      expect is_refused(reply, 409, "clash")
      @check_report(reply, after.services, after.approved(), @now)
    } else if not affected.is_empty() {
      check_not_permitted(reply, @windows.filter(window => affected.has(window.work.id)))
    } else {
      expect reply.status() == 200
      self = after
    }
  }
}

fn Office.renamed(self, name: Name, new_name: Name) -> Office {
  var after = copy self
  if @owned.has(name) { after.owned.add(new_name) }
  after.owned.retain(other => other != name)
  for edit service in after.services {
    if service.name == name { service.name = new_name }
    for edit group in service.needs {
      group = Group { ..group, members: substitute(group.members, name, new_name) }
    }
  }

  for edit freeze in after.freezes {
    freeze.services = freeze.services.map(names => substitute(names, name, new_name))
  }

  for edit window in after.windows {
    if window.status == "requested" or (window.status == "approved" and window.work.end > @now) {
      window.work.services = substitute(window.work.services, name, new_name)
      if window.work.services.has(new_name) { window.shown = window.work.services }
    } else {
      others = substitute(window.work.services, new_name, "long-gone")
      window.work.services = substitute(others, name, new_name)
    }
  }

  after
}

fn substitute(names: [Name], name: Name, new_name: Name) -> List<Name> {
  var changed = copy names
  changed[names.find(name) else return changed] = new_name
  if names.find(new_name) is some(twin) { _ = changed.remove(twin) }
  changed
}

// ## Checks

// The server has saved just what's in the lists, and that keeps every protected service up.
pub fn Office.check_saved(self) {
  @check_rows()
  expect not @is_blocked()
}

pub fn Office.is_all_permitted(self) -> Bool { @unpermitted(@services, @freezes).is_empty() }

pub fn Office.check_rows(self) {
  services = admin().get("/services")
  expect services.int_at("items.size") == @services.size
  for at, service in @services.sorted_by(each => each.name[..]) {
    expect services.text_at("items.{at}.name") == service.name
    expect services.json_at("items.{at}.protected") == "{service.protected}"
    expect services.int_at("items.{at}.restart_minutes") == service.restart_minutes
    expect services.json_at("items.{at}.needs") == json.encode(service.needs)
  }

  freezes = admin().get("/freezes")
  expect freezes.int_at("items.size") == @freezes.size
  for at, freeze in @freezes {
    names = freeze.services else continue
    expect freezes.json_at("items.{at}.services") == json.encode(names)
  }

  windows = admin().get("/windows")
  expect windows.int_at("items.size") == @windows.size
  for at, window in @windows { check_window(windows, "items.{at}", window) }
}

fn check_window(reply: Reply, path: Str, window: Booking) {
  expect reply.int_at("{path}.id") == window.work.id
  expect reply.text_at("{path}.status") == window.status
  expect reply.json_at("{path}.services") == json.encode(window.shown)
  check_times(reply, path, window.work)
}

fn check_times(reply: Reply, path: Str, work: Work) {
  expect reply.text_at("{path}.starts_at") == minutes_in(work.start)
  expect reply.text_at("{path}.ends_at") == minutes_in(work.end)
}

fn Office.check_assessment(self, reply: Reply, window: Booking) {
  var wanted = copy window.work, plan = @approved()
  expect reply.json_at("outside_hours") == json.encode(outside_hours(@services, wanted))
  expect reply.json_at("freezes") == json.encode(broken_freezes(@services, @freezes, wanted))
  if window.status != "approved" and wanted.start < @now {
    expect reply.text_at("verdict") == "too_late"
    expect reply.json_at("at_risk") == "[]" and reply.json_at("windows") == "[]"
    wanted = @earliest(wanted)
    if @is_blocked() { return @check_slot_adds_no_outage(reply, wanted) }
  } else if @is_blocked() {
    expect reply.text_at("verdict") == "blocked" and reply.json_at("next_safe_slot") == "null"
    return @check_report(reply, @services, plan, @now)
  } else {
    plan.push_unique(wanted)
    is_safe = model.is_harmless(@services, plan, @now)
    may_go_ahead = window.status == "approved" or is_permitted(@services, @freezes, wanted)
    expect reply.text_at("verdict")
      == if not is_safe { "clash" } else if may_go_ahead { "safe" } else { "not_permitted" }
    @check_report(reply, @services, plan, @now)
  }

  slot = if window.status == "approved" { some(wanted) } else { @next_slot(wanted) }
  if slot is some(work) {
    check_times(reply, "next_safe_slot", work)
  } else {
    expect reply.json_at("next_safe_slot") == "null"
  }
}

// No start is safe beside a saved clash, but a request that's too late is still offered one.
fn Office.check_slot_adds_no_outage(self, reply: Reply, wanted: Work) {
  has_slot = reply.json_at("next_safe_slot") != "null"
  expect has_slot == (Office { ..self, windows: [] }.next_slot(wanted) is not none)
  if not has_slot { return }

  start = minute_of(reply.text_at("next_safe_slot.starts_at"))
  end = minute_of(reply.text_at("next_safe_slot.ends_at"))
  expect start >= wanted.start and end - start == wanted.end - wanted.start
  expect is_permitted(@services, @freezes, wanted.moved_to(start))
  expect model.outage_minutes(@services, @approved() + [Work { ..wanted, start, end }])
    == model.outage_minutes(@services, @approved())
}

fn minutes_down(services: [Definition], plan: [Work], name: Str) -> List<Int> {
  history = model.run(services, plan)
  var minutes = List<Int>()
  for minute, down in history {
    if down.has(name) { minutes.push(minute) }
  }

  minutes
}

// Checks a reply's `at_risk` and `windows`.
fn Office.check_report(
  self,
  reply: Reply,
  services: [Definition],
  plan: [Work],
  from: Int,
  until: Int = Int.max_value(),
) {
  var listed = 0, blamed = Set<Int>()
  for service in services.filter(each => each.protected).sorted_by(each => each.name[..]) {
    down = minutes_down(services, plan, service.name).filter(minute => from <= minute < until)
    if down.is_empty() { continue }
    risk = json.parse(reply.json_at("at_risk.{listed}"))
    listed += 1
    expect risk.at("service").text() == service.name
      and risk.at("outage_minutes").int() == down.size

    var covered = List<Int>()
    for outage in risk.at("outages").items() {
      (start, end) =
        (minute_of(outage.at("starts_at").text()), minute_of(outage.at("ends_at").text()))
      ids = outage.at("responsible_windows").items().map(id => id.int())
      culprits = plan.filter(work => ids.has(work.id))
      expect ids == culprits.map(work => work.id).sorted()
      check_blame(services, culprits, service.name, start, end)
      for minute in start..end { covered.push(minute) }
      blamed.extend(ids)
    }

    expect covered == down
  }

  expect reply.int_at("at_risk.size") == listed and reply.int_at("windows.size") == blamed.size
  for at, window in @windows.filter(each => blamed.has(each.work.id)) {
    check_window(reply, "windows.{at}", window)
  }
}

// The culprits cause the whole outage by themselves, and it wouldn't begin without any one of them.
fn check_blame(services: [Definition], culprits: [Work], name: Str, start: Int, end: Int) {
  caused = minutes_down(services, culprits, name)
  expect start < end and caused.count(minute => start <= minute < end) == end - start
  for culprit in culprits {
    expect not minutes_down(services, culprits.filter(work => work != culprit), name).has(start)
  }
}
