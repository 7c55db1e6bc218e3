// A change manager approves many requests at once, and moves those that have to wait.
import json { Json }
import time { Timestamp }
import server/db { Tx }
import server/http
import server/verbs { Verbs }
import ./access { Manager }
import ./calendar { Calendar }
import ./conflicts
import ./freezes
import ./inputs { Only }
import ./plans { Placement }
import ./turns
import ./windows { Window }

pub fn add_routes(edit router: http.Router<Text>) { router.write("POST /schedule", schedule) }

type Ids = List<Int>
  where 1 <= it.size <= 1000, "must list 1 to 1,000 windows",
    Set.of(it).size == it.size, "can't list a window twice"

// The most important window comes first.
data Batch is Json { windows: Ids, preview: Bool = false }

data Placed { id: Int, starts_at: Timestamp, ends_at: Timestamp }
data Schedule is Json { placed: List<Placed> = [], unplaced: List<Int> = [] }

type Outcome = scheduled(Schedule) | blocked(Calendar)

// An approved window stays where it is, so a client can simply retry.
fn schedule(manager: Manager, request: http.Request, batch: Only<Batch>) -> http.Response {
  // A preview takes no turn, so it has to see the rows as they were at one moment.
  outcome = if batch.body.preview {
    db.serializable(tx => try_to_schedule(manager, edit tx, batch.body))
  } else {
    db.transaction(tx => try_to_schedule(manager, edit tx, batch.body))
  }

  match outcome {
    :scheduled(reply) => http.json(200, json.encode(reply))
    :blocked(calendar) => conflicts.refuse_schedule(request, calendar)
  }
}

// Other changes wait for its turn to end, so what it plans around is still current at the commit.
fn try_to_schedule(manager: Manager, edit tx: Tx, batch: Batch) -> Outcome {
  claim if batch.preview { save_plan never called and turns.wait never called }

  // Nobody is told to go ahead with a window unless it's saved as approved, at that time.
  claim if succeeds and result is :scheduled(reply) and not batch.preview {
    last windows.find_all returned listed
      and last save_plan(_, _, placements) returned _
      and every shown in reply.placed { is_approved(shown, listed, placements) }
  }

  if not batch.preview { turns.wait(manager.caller, edit tx) }
  listed = windows.find_all(manager.caller, edit tx, batch.windows)
  if listed.first_where(window => window.status is :rejected | :canceled) is some(withdrawn) {
    fail withdrawn.closed()
  }

  var calendar = Calendar.load_saved(manager.caller, edit tx)
  if not calendar.is_safe() { return :blocked(calendar) }

  permits = freezes.load_permits(manager.caller, edit tx, calendar.catalog, calendar.since)
  requests = listed.filter(window => window.status == :requested)
  spec approved = calendar.windows
  var idle_since = Clock.monotonic()
  placements =
    plans.place(edit calendar, permits, requests, () => keep_alive(edit tx, edit idle_since))
  proof calendar.additions_are_outage_free(approved, placements.map(each => each.window))
  if not batch.preview { save_plan(manager, edit tx, placements) }
  :scheduled(describe(listed, placements))
}

// A large plan can take longer than a transaction may be idle. Waiting for a statement also gives
// the other requests on this core a turn.
fn keep_alive(edit tx: Tx, edit idle_since: MonotonicTime) {
  if Clock.monotonic() - idle_since < 50ms { return }
  _ = tx.one<Int>("select 1")
  idle_since = Clock.monotonic()
}

// main.stet says what has to be true of each call.
fn save_plan(manager: Manager, edit tx: Tx, take placements: List<Placement>) {
  decided_by = access.account_id(manager.caller)
  for placement in take placements {
    Placement { request, window } = take placement
    tx.save(access.windows_to_decide(manager), request, Window { ..window, decided_by })
  }
}

spec fn is_approved(shown: Placed, listed: [Window], placements: [Placement]) -> Bool {
  any window in listed { shown.is_of(window) }
    or any each in placements { shown.is_of(each.window) }
}

spec fn Placed.is_of(self, window: Window) -> Bool {
  window.status == :approved
    and window.id.value == @id
    and window.starts_at == @starts_at
    and window.ends_at == @ends_at
}

fn describe(listed: [Window], placements: [Placement]) -> Schedule {
  claim every shown in result.placed { is_approved(shown, listed, placements) }

  var reply = Schedule {}
  for before in listed {
    window = placements.first_where(each => each.request.id == before.id)?.window else before
    Window { id, starts_at, ends_at, status, .. } = window
    if status == :approved {
      reply.placed.push(Placed { id: id.value, starts_at, ends_at })
    } else {
      reply.unplaced.push(id.value)
    }
  }

  reply
}
