// Change managers assess requested windows, and decide on them.
import error
import json
import server/db { Tx }
import server/http
import server/row_ids { Id }
import server/verbs { Verbs }
import ./access { Manager, User, Windows }
import ./calendar { Calendar }
import ./conflicts
import ./core/catalog { is_layering }
import ./core/permits { Permits }
import ./core/spans { Span }
import ./freezes
import ./inputs { Nothing }
import ./inventory
import ./minutes { WholeMinute }
import ./reports { Assessment, Clashes }
import ./turns
import ./windows { Window }

pub fn add_routes(edit router: http.Router<Text>) {
  router.read("GET /clashes", list_clashes)
  router.read("GET /windows/:id/assessment", assess)
  router.write("POST /windows/:id/approve", approve)
  router.change("POST /windows/:id/reject", reject)
}

data Period is http.Query { from: WholeMinute?, until: WholeMinute? }

// Fails with 400 if none of the period is still to come.
fn Period.part_in(self, future: Span) -> Span {
  start = if @from is some(from) { max(minutes.of(from), future.start) } else { future.start }
  end = if @until is some(until) { minutes.of(until) } else { future.end }
  error.check(start < end, "The period has to end in the future, and after it starts.")
  Span { start, end }
}

// Says what would happen if every request were approved.
fn list_clashes(user: User, request: http.Request, period: Period) -> Clashes {
  (calendar, span) = db.snapshot(tx => {
    var supposed = Calendar.load_saved(user, edit tx)
    wanted = period.part_in(supposed.future())
    supposed.add_requests(user, edit tx, wanted)
    (supposed, wanted)
  })

  request.compute(() => reports.clashes(calendar, span))
}

fn assess(user: User, request: http.Request, id: Id<Windows>) -> Assessment {
  // What's assessed is the stored window, beside all of the services and just the approved windows.
  claim before reports.assess(calendar, _, window) {
    last windows.find(_, _, id) returned window
      and last inventory.load_all returned recorded
      and last windows.load_approved returned approved
      and is_layering(calendar.catalog, inventory.definitions(recorded))
      and calendar.windows == approved
  }

  // It's held to those services' hours, and to every freeze that isn't over when it starts.
  claim before reports.assess(calendar, permits, window) {
    last freezes.load(_, _, since) returned frozen
      and since == window.starts_at
      and permits.bans == freezes.bans(frozen)
      and identical(permits.catalog, calendar.catalog)
  }

  (window, calendar, permits) = db.snapshot(tx => {
    (found, approved) = (windows.find(user, edit tx, id), Calendar.load_saved(user, edit tx))
    allowed = freezes.load_permits(user, edit tx, approved.catalog, found.starts_at)
    (found, approved, allowed)
  })

  request.compute(() => reports.assess(calendar, permits, window))
}

type Decision = approved(Window) | refused(Window, Calendar, Permits)

// Approving twice is harmless, so a client can simply retry.
fn approve(manager: Manager, request: http.Request, id: Id<Windows>, _: Nothing) -> http.Response {
  match db.transaction(tx => decide(manager, edit tx, id)) {
    :approved(window) => http.json(200, json.encode(window))
    :refused(window, calendar, permits) =>
      conflicts.refuse_approval(request, calendar, permits, window)
  }
}

// Other changes wait for its turn to end, so the calendar that it checks is current at the commit.
fn decide(manager: Manager, edit tx: Tx, id: Id<Windows>) -> Decision {
  // A request is only refused if it's too late, blocked, a clash or not permitted.
  claim if succeeds and result is :refused(window, calendar, permits) {
    window.status == :requested
      and not (calendar.can_approve(window) and permits.allow(window.services, window.span()))
  }

  // Nobody is told to go ahead with a window unless it's saved as approved.
  claim if succeeds and result is :approved(window) {
    window.status == :approved
      and (last save_approval returned window or last windows.find(_, _, id) returned window)
  }

  turns.wait(manager.caller, edit tx)
  window = windows.find(manager.caller, edit tx, id)
  match window.status {
    :requested => {}
    :approved => return :approved(window)
    :rejected | :canceled => fail window.closed()
  }

  calendar = Calendar.load_saved(manager.caller, edit tx)
  permits = freezes.load_permits(manager.caller, edit tx, calendar.catalog, window.starts_at)
  if not (calendar.can_approve(window) and permits.allow(window.services, window.span())) {
    return :refused(window, calendar, permits)
  }

  :approved(save_approval(manager, edit tx, calendar, window))
}

fn save_approval(manager: Manager, edit tx: Tx, calendar: Calendar, window: Window) -> Window {
  proved require calendar.can_approve(window)

  approved = Window { ..window, status: :approved, decided_by: access.account_id(manager.caller) }
  tx.save(access.windows_to_decide(manager), window, approved)
  approved
}

// This also takes back an approval, until the window begins.
fn reject(manager: Manager, edit tx: Tx, id: Id<Windows>, _: Nothing) -> Window {
  turns.wait(manager.caller, edit tx)
  window = windows.find(manager.caller, edit tx, id)
  window.check_withdrawal(minutes.now())
  rejected = Window { ..window, status: :rejected, decided_by: access.account_id(manager.caller) }
  windows.save_reduced(edit tx, access.windows_to_decide(manager), window, rejected)
  rejected
}
