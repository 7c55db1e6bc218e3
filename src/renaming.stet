// A change manager gives a service a new name, everywhere at once.
import error
import json { Json }
import server/db { Tx }
import server/http
import server/verbs { Verbs }
import ./access { Manager }
import ./calendar { Calendar }
import ./conflicts
import ./core/catalog { Name }
import ./freezes { Freeze }
import ./inputs { Only }
import ./inventory { Service }
import ./renamed_rows { Rename }
import ./turns
import ./windows

pub fn add_routes(edit router: http.Router<Text>) {
  router.write("POST /services/:name/rename", rename_service)
}

data NewName is Json { name: Name }

type Outcome = renamed(Service) | refused(Calendar)

// The path's name is any text, so that a bad body is refused before an unknown service.
fn rename_service(
  manager: Manager,
  request: http.Request,
  name: Str,
  new: Only<NewName>,
) -> http.Response {
  match db.transaction(tx => try_to_rename(manager, edit tx, name, new.body.name)) {
    :renamed(service) => http.json(200, json.encode(service))
    :refused(calendar) => conflicts.refuse_change(request, calendar)
  }
}

// Other changes wait for its turn to end, so none that races with it can save the old name.
fn try_to_rename(manager: Manager, edit tx: Tx, name: Str, new_name: Name) -> Outcome {
  claim if succeeds and result is :refused(calendar) { not calendar.is_safe() and not save called }
  claim if new_name == name { save never called }

  // Nobody is told of a new name unless it has been saved.
  claim if succeeds and result is :renamed(service) {
    service.name == new_name
      and (new_name == name
        or (last save(_, _, rename, _, _) returned _
          and rename.from == name
          and rename.to == new_name))
  }

  turns.wait(manager.caller, edit tx)
  recorded = inventory.load_all(manager.caller, edit tx)
  service = recorded.first_where(each => each.name == name) else fail error.not_found()
  if new_name == name { return :renamed(service) }
  if recorded.any(other => other.name == new_name) {
    fail error.conflict("Another service has that name.", code: "name_taken")
  }

  // A freeze or an approved window may have the new name already, from a deleted service.
  rename = Rename { from: service.name, to: new_name }
  catalog = inventory.saved_catalog(rename.services(recorded))
  loaded = Calendar.load(manager.caller, edit tx, catalog)
  calendar = loaded.with_windows(rename.follow_all(loaded.windows, loaded.now))
  if not calendar.is_safe() { return :refused(calendar) }
  proof rename.loaded_windows_decide(calendar, loaded.windows)
  frozen = freezes.load(manager.caller, edit tx, calendar.since)
  freezes.check_all_permitted(calendar, freezes.bans(rename.freezes(frozen)))

  save(manager, edit tx, rename, recorded, calendar.now)
  :renamed(rename.service(service))
}

// main.stet says what has to be true of each call.
fn save(manager: Manager, edit tx: Tx, rename: Rename, recorded: [Service], now: Int) {
  for service in recorded {
    renamed = rename.service(service)
    if renamed != service { save_service(manager, edit tx, service, renamed) }
  }

  for freeze in tx.all<Freeze>(
    "select * from {access.freezes(manager.caller)} where {rename.from} = any(services) order by id"
  ) {
    tx.save(access.freezes_to_change(manager), freeze, rename.freeze(freeze))
  }

  // A service's whole history may not fit in memory.
  ids = tx.all<Int>("""
    select id from {access.windows(manager.caller)}
    where {rename.from} = any(services) or {rename.to} = any(services)
    order by id
    """)
  for batch in ids.chunks(100) {
    for window in windows.find_all(manager.caller, edit tx, batch) {
      tx.save(access.windows_to_rename(manager), window, rename.window(window, now))
    }
  }
}

// The name is the row's key, so a new name takes a new row.
fn save_service(manager: Manager, edit tx: Tx, before: Service, after: Service) {
  rows = access.services_to_rename(manager)
  if after.name == before.name { return tx.save(rows, before, after) }
  tx.delete(rows, before)
  tx.insert(rows, after)
}
