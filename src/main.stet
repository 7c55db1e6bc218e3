// An HTTP service that finds maintenance windows which are harmless alone, but cause an outage
// together. Any number of copies can share the database. NOTES.md has the rules that it keeps.

import cores
import keys
import settings
import system
import server/config
import server/db { Db }
import server/http
import ./access { Role }
import ./accounts
import ./core/catalog { Catalog, is_layering }
import ./core/permits { Permits }
import ./database
import ./failures
import ./freezes
import ./inputs
import ./inventory
import ./minutes
import ./renaming
import ./reviews
import ./row_rules { is_recent_part, permits_coming_work, is_outage_free, brings_none_back_sooner }
import ./scheduling
import ./services
import ./turns
import ./windows { Window }

// ## What's saved
// These claims cover every route, including any that's added later. A check only counts if it's
// about rows that were loaded in the same transaction. row_rules.stet states the rules.

// Only these functions write to the database.
claim never uses Db.write except [
  accounts.add_account,
  accounts.replace_token,
  freezes.insert,
  freezes.lift,
  renaming.save,
  reviews.save_approval,
  scheduling.save_plan,
  services.hand_over,
  services.remove,
  services.save,
  turns.wait,
  windows.request,
  windows.save_reduced,
  db.Database.migrate,
]

// A route only writes during its turn, unless that's to an account, which takes one statement.
claim before Db.write inside db.transaction, db.serializable, db.change {
  turns.lock returned _ or access.accounts called
}

// It waits for that before it reads anything. A transaction that's run again waits again.
claim before turns.lock(_) inside db.transaction, db.serializable, db.change {
  turns.lock called
    or not (access.services called
      or access.windows called
      or access.freezes called
      or minutes.now called)
}

// An approval keeps rule 1, whatever else the table holds beside the rows that were loaded.
claim before reviews.save_approval(_, _, _, window) inside db.transaction {
  last inventory.load_all returned recorded
    and last minutes.now returned now
    and last windows.load_approved(_, _, since) returned loaded
    and every table: List<Window> {
      if is_recent_part(loaded, table, since) {
        approved = Window { ..window, status: :approved }
        is_outage_free(inventory.definitions(recorded), table + [approved], now)
      }
    }
}

// It's permitted. The freezes that weren't loaded are over before it starts.
claim before reviews.save_approval(_, _, _, window) inside db.transaction {
  last inventory.load_all returned recorded
    and last Catalog.of returned layers
    and is_layering(layers, inventory.definitions(recorded))
    and last freezes.load(_, _, since) returned frozen
    and since == window.starts_at
    and row_rules.is_permitted(window, layers, freezes.bans(frozen))
}

// It's a stored request.
claim before reviews.save_approval(_, _, _, window) inside db.transaction {
  last windows.find returned window and window.status == :requested
}

// No earlier write has made the check stale.
claim before reviews.save_approval(_, _, _, _) inside db.transaction {
  after reviews.save_approval(_, _, _, _) returned _ { windows.load_approved called }
}

claim before reviews.save_approval(_, _, _, _) inside db.transaction {
  not services.save called and not scheduling.save_plan called and not renaming.save called
}

// A schedule keeps rule 1, with all of its windows together.
claim before scheduling.save_plan(_, _, placements) inside db.transaction, db.serializable {
  last inventory.load_all returned recorded
    and last minutes.now returned now
    and last windows.load_approved(_, _, since) returned loaded
    and every table: List<Window> {
      if is_recent_part(loaded, table, since) {
        placed = placements.map(each => each.window)
        is_outage_free(inventory.definitions(recorded), table + placed, now)
      }
    }
}

// Each is permitted.
claim before scheduling.save_plan(_, _, placements) inside db.transaction, db.serializable {
  last inventory.load_all returned recorded
    and last freezes.load returned frozen
    and last Permits.of returned permits
    and is_layering(permits.catalog, inventory.definitions(recorded))
    and permits.bans == freezes.bans(frozen)
    and every each in placements {
      row_rules.is_permitted(each.window, permits.catalog, permits.bans)
    }
}

// None is too late, and the freezes that weren't loaded are already over.
claim before scheduling.save_plan(_, _, placements) inside db.transaction, db.serializable {
  last minutes.now returned now
    and last freezes.load(_, _, since) returned _
    and minutes.of(since) <= now
    and every each in placements { now <= minutes.of(each.window.starts_at) }
}

// Each is a stored request, and keeps rule 9.
claim before scheduling.save_plan(_, _, placements) inside db.transaction, db.serializable {
  last windows.find_all returned listed and every each in placements {
    listed.has(each.request) and row_rules.is_placement(each.window, each.request)
  }
}

// No earlier write has made the plan stale.
claim before scheduling.save_plan(_, _, _) inside db.transaction, db.serializable {
  after scheduling.save_plan(_, _, _) returned _ { windows.load_approved called }
}

claim before scheduling.save_plan(_, _, _) inside db.transaction, db.serializable {
  not reviews.save_approval called and not services.save called and not renaming.save called
}

// A new or changed service keeps rule 1 too.
claim before services.save(_, _, _, service) inside db.transaction {
  last inventory.load_all returned recorded
    and last minutes.now returned now
    and last windows.load_approved(_, _, since) returned loaded
    and every table: List<Window> {
      if is_recent_part(loaded, table, since) {
        is_outage_free(inventory.definitions_with(recorded, service), table, now)
      }
    }
}

// It replaces the stored service of that name, and no earlier write has made the check stale.
claim before services.save(_, _, existing, service) inside db.transaction {
  last inventory.load_all returned recorded
    and existing == recorded.first_where(each => each.name == service.name)
    and after services.save(_, _, _, _) returned _ { inventory.load_all called }
    and not reviews.save_approval called
    and not scheduling.save_plan called
    and not renaming.save called
}

// The services still go into layers, so none needs itself, or a spare that doesn't exist.
claim before services.save(_, _, _, service) inside db.transaction {
  last inventory.load_all returned recorded
    and last Catalog.of returned layers
    and is_layering(layers, inventory.definitions_with(recorded, service))
}

// Those layers keep rule 8. The windows and freezes that weren't loaded are already over.
claim before services.save(_, _, _, _) inside db.transaction {
  last Catalog.of returned layers
    and last minutes.now returned now
    and last windows.load_approved(_, _, since) returned loaded
    and last freezes.load(_, _, since) returned frozen
    and minutes.of(since) <= now
    and permits_coming_work(layers, freezes.bans(frozen), loaded, now)
}

// So does a new freeze.
claim before freezes.insert(_, _, freeze) inside db.change {
  last inventory.load_all returned recorded
    and last Catalog.of returned layers
    and is_layering(layers, inventory.definitions(recorded))
    and last minutes.now returned now
    and last windows.load_approved(_, _, since) returned loaded
    and last freezes.load(_, _, since) returned frozen
    and minutes.of(since) <= now
    and permits_coming_work(layers, freezes.bans(frozen) + [freeze.ban()], loaded, now)
}

// A rename keeps rule 1, even if an approved window already had the new name.
claim before renaming.save(_, _, rename, recorded, now) inside db.transaction {
  last inventory.load_all returned recorded
    and last minutes.now returned now
    and last windows.load_approved(_, _, since) returned loaded
    and every table: List<Window>, renamed: List<Window> {
      if is_recent_part(loaded, table, since) and rename.has_same_windows(renamed, table, now) {
        is_outage_free(inventory.definitions(rename.services(recorded)), renamed, now)
      }
    }
}

// It keeps rule 8, even if a freeze did.
claim before renaming.save(_, _, rename, recorded, now) inside db.transaction {
  last Catalog.of returned layers
    and is_layering(layers, inventory.definitions(rename.services(recorded)))
    and last windows.load_approved(_, _, since) returned loaded
    and last freezes.load(_, _, since) returned frozen
    and minutes.of(since) <= now
    and permits_coming_work(
      layers,
      freezes.bans(rename.freezes(frozen)),
      rename.follow_all(loaded, now),
      now,
    )
}

// It never merges two services.
claim before renaming.save(_, _, rename, recorded, _) inside db.transaction {
  any service in recorded { service.name == rename.from }
    and every service in recorded { service.name != rename.to }
}

// No earlier write has made its checks stale.
claim before renaming.save(_, _, _, _, _) inside db.transaction {
  after renaming.save(_, _, _, _, _) returned _ { inventory.load_all called }
    and not reviews.save_approval called
    and not scheduling.save_plan called
    and not services.save called
}

// Any other change to a window only takes work away, which can't break rule 1.
claim before windows.save_reduced(_, _, window, reduced) inside db.change {
  last windows.find returned window and row_rules.is_reduction(reduced, window)
}

// A withdrawal is final, so nobody can undo a manager's rejection.
claim before windows.save_reduced(_, _, window, reduced) inside db.change {
  window.status is :requested | :approved and reduced.status != :requested
}

// Work that has begun still counts, up to the end of this minute, so its restarts do too.
claim before windows.save_reduced(_, _, window, reduced) inside db.change {
  last minutes.now returned now
    and if window.status == :approved and minutes.of(window.starts_at) <= now {
      reduced.status == :approved and minutes.of(reduced.ends_at) > now
    }
}

// Nothing needs a service that's deleted, so it can't go on to pass for a working spare.
claim before services.remove(_, _, service) inside db.change {
  last inventory.load_all returned recorded and every other in recorded {
    every group in other.needs.value { not group.members.has(service.name) }
  }
}

// Only a manager's change to a service brings any service back sooner.
claim before services.save(_, _, _, service) inside db.transaction {
  (last access.services_to_change(by, _, _) returned _ and by.caller.role >= Int(Role.manager))
    or (last inventory.load_all returned recorded
      and last minutes.now returned now
      and last windows.load_approved(_, _, since) returned loaded
      and every table: List<Window> {
        if is_recent_part(loaded, table, since) {
          changed = inventory.definitions_with(recorded, service)
          brings_none_back_sooner(inventory.definitions(recorded), changed, table, now)
        }
      })
}

// The same goes for a deletion, after which the name could be recorded again with no needs.
claim before services.remove(_, _, service) inside db.change {
  (last access.services_to_change(by, _, _) returned _ and by.caller.role >= Int(Role.manager))
    or (last inventory.load_all returned recorded
      and last minutes.now returned now
      and last windows.load_approved(_, _, since) returned loaded
      and every table: List<Window> {
        if is_recent_part(loaded, table, since) {
          rest = inventory.definitions_without(recorded, service.name)
          brings_none_back_sooner(inventory.definitions(recorded), rest, table, now)
        }
      })
}

// ## Who saves it
// This is rule 6. The claims read the saved rows, so a handler can't check the wrong owner. Saving
// an approval and handing a service over take a Manager, which only the router can make.

// A service belongs to whoever added it, who may change it, but not lift its protection.
claim before services.save(_, _, existing, service) inside db.transaction {
  if existing is some(before) {
    service.owner_id == before.owner_id
      and last access.services_to_change(by, _, _) returned _
      and (by.caller.role >= Int(Role.manager)
        or (access.account_id(by.caller) == before.owner_id
          and (service.protected or not before.protected)))
  } else {
    last access.services_to_add(by) returned _ and service.owner_id == access.account_id(by.caller)
  }
}

// Deleting a protected service would lift its protection too.
claim before services.remove(_, _, service) inside db.change {
  last inventory.load_all returned recorded
    and recorded.has(service)
    and last access.services_to_change(by, _, _) returned _
    and (by.caller.role >= Int(Role.manager)
      or (access.account_id(by.caller) == service.owner_id and not service.protected))
}

// Whoever requested a window may end it, but only a manager rejects one.
claim before windows.save_reduced(_, _, window, reduced) inside db.change {
  access.windows_to_decide called
    or (last access.windows_to_end(user, _) returned _
      and (user.role >= Int(Role.manager) or access.account_id(user) == window.requested_by)
      and (reduced.status != :rejected or window.status == :rejected))
}

// ## What was asked for

// This is rule 12. A route only writes once both its query and its body have been checked.
claim before Db.write inside http.run_route {
  inputs.check_no_query returned _
    and (inputs.read_body returned _ or inputs.check_no_body returned _)
}

// ## Starting up

fn add_routes(edit router: http.Router<Text>) {
  accounts.add_routes(edit router)
  windows.add_routes(edit router)

  // These check the whole calendar inside a transaction, which may only be idle for three seconds.
  // Their reports are worked out afterward, and may take longer.
  router.with(http.Options { cpu: 2s, slow: :finish }, group => {
    services.add_routes(edit group)
    renaming.add_routes(edit group)
    reviews.add_routes(edit group)
    freezes.add_routes(edit group)
    scheduling.add_routes(edit group)
  })

  router.health("/healthz", () => true)
}

// HOSTS lists the names that the server answers to, and DATABASE_URL names the database.
fn main() {
  system.private_file_modes()  // so that this machine's other users can't read what it saves
  host = settings.host("HOST") else "127.0.0.1"
  port = settings.port("PORT") else 8080
  admin_token = Keys.get("ADMIN_TOKEN") else fail config.invalid("ADMIN_TOKEN", "it isn't set")
  if not keys.has_min_size(admin_token, 16) {
    fail config.invalid("ADMIN_TOKEN", "it's under 16 bytes, so it could be guessed")
  }

  http_config = http.Config { max_body: 256 << 10, staff_role: Int(Role.admin) }

  // Check the settings first, since a migration can't be undone.
  http_config.validate(host)

  // At this level, a change that has waited for its turn sees all that was saved meanwhile.
  var opened = db.open_from_settings(db.all_read_committed())
  opened.migrate<database.Migrations>()

  // Up to four cores serve requests. They share what's created above, and the database's
  // connections. Each has its own copy of anything that's created inside this call.
  cores.each(config.core_count(port), _ => {
    with Db = opened {
      http.serve(
        host,
        port,
        http_config,
        request => access.sign_in(request, admin_token),
        failures.respond,
        add_routes,
      )
    }
  })
}
