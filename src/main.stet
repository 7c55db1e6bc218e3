// An HTTP service that finds maintenance windows which are harmless alone, but cause an outage
// together. Any number of copies can share the database. NOTES.md has the rules that it keeps.

import cores
import keys
import settings
import system
import server/config
import server/db { Db }
import server/http
import ./access { Role }
import ./accounts
import ./core/catalog { Catalog, is_layering }
import ./core/permits { Permits }
import ./database
import ./failures
import ./freezes
import ./inputs
import ./inventory
import ./minutes
import ./renaming
import ./reviews
import ./row_rules { is_recent_part, permits_coming_work, is_outage_free, brings_none_back_sooner }
import ./scheduling
import ./services
import ./turns
import ./windows { Window }

// ## Every write
// The claims in this file cover every route, including any that's added later. Each later section
// has all else that's promised of one write. A check only counts if it's about rows that were
// loaded in the same transaction. row_rules.stet states the rules, and NOTES.md numbers them.

// Only these functions write to the database.
claim never uses Db.write except [
  accounts.add_account,
  accounts.replace_token,
  freezes.insert,
  freezes.lift,
  renaming.save,
  reviews.save_approval,
  scheduling.save_plan,
  services.hand_over,
  services.remove,
  services.save,
  turns.wait,
  windows.request,
  windows.save_reduced,
  db.Database.migrate,
]

// A route only writes during its turn, unless that's to an account, which takes one statement.
claim before Db.write inside db.transaction, db.serializable, db.change {
  turns.lock returned _ or access.accounts called
}

// A route waits for its turn before it reads anything. A transaction that's run again waits again.
claim before turns.lock(_) inside db.transaction, db.serializable, db.change {
  turns.lock called
    or not (access.services called
      or access.windows called
      or access.freezes called
      or minutes.now called)
}

// A route only writes once both its query and its body have been checked (rule 12).
claim before Db.write inside http.run_route {
  inputs.check_no_query returned _
    and (inputs.read_body returned _ or inputs.check_no_body returned _)
}

// Each of these could cause an outage, so an earlier one mustn't have made its checks stale.
type RiskyWrite = approval | schedule | service | rename

spec fn follows_no_other_kind(write: RiskyWrite) -> Bool {
  (write == :approval or not reviews.save_approval called)
    and (write == :schedule or not scheduling.save_plan called)
    and (write == :service or not services.save called)
    and (write == :rename or not renaming.save called)
}

// One may follow its own kind, as when a transaction is run again, if this was done in between.
spec fn has_loaded_rows() -> Bool { inventory.load_all called and windows.load_approved called }

// ## Approving a window
// Saving an approval takes a Manager, which only the router can make.

// The window is a stored request.
claim before reviews.save_approval(_, _, _, window) inside db.transaction {
  last windows.find returned window and window.status == :requested
}

// The approval causes no outage (rule 1), whatever the table holds beside the loaded rows.
claim before reviews.save_approval(_, _, _, window) inside db.transaction {
  last inventory.load_all returned recorded
    and last minutes.now returned now
    and last windows.load_approved(_, _, since) returned loaded
    and every table: List<Window> {
      if is_recent_part(loaded, table, since) {
        approved = Window { ..window, status: :approved }
        is_outage_free(inventory.definitions(recorded), table + [approved], now)
      }
    }
}

// The window is permitted (rule 8). The freezes that weren't loaded are over before it starts.
claim before reviews.save_approval(_, _, _, window) inside db.transaction {
  last inventory.load_all returned recorded
    and last Catalog.of returned layers
    and is_layering(layers, inventory.definitions(recorded))
    and last freezes.load(_, _, since) returned frozen
    and since == window.starts_at
    and row_rules.is_permitted(window, layers, freezes.bans(frozen))
}

// No earlier write has made the checks stale.
claim before reviews.save_approval(_, _, _, _) inside db.transaction {
  follows_no_other_kind(:approval)
    and after reviews.save_approval(_, _, _, _) returned _ { has_loaded_rows() }
}

// ## Scheduling windows

// Each placement is of a stored request, which has only moved as far as it may (rule 9).
claim before scheduling.save_plan(_, _, placements) inside db.transaction, db.serializable {
  last windows.find_all returned listed and every each in placements {
    listed.has(each.request) and row_rules.is_placement(each.window, each.request)
  }
}

// The placements cause no outage, even all together (rule 1).
claim before scheduling.save_plan(_, _, placements) inside db.transaction, db.serializable {
  last inventory.load_all returned recorded
    and last minutes.now returned now
    and last windows.load_approved(_, _, since) returned loaded
    and every table: List<Window> {
      if is_recent_part(loaded, table, since) {
        placed = placements.map(each => each.window)
        is_outage_free(inventory.definitions(recorded), table + placed, now)
      }
    }
}

// Each placement is permitted (rule 8).
claim before scheduling.save_plan(_, _, placements) inside db.transaction, db.serializable {
  last inventory.load_all returned recorded
    and last freezes.load returned frozen
    and last Permits.of returned permits
    and is_layering(permits.catalog, inventory.definitions(recorded))
    and permits.bans == freezes.bans(frozen)
    and every each in placements {
      row_rules.is_permitted(each.window, permits.catalog, permits.bans)
    }
}

// No placement is too late, and the freezes that weren't loaded are already over.
claim before scheduling.save_plan(_, _, placements) inside db.transaction, db.serializable {
  last minutes.now returned now
    and last freezes.load(_, _, since) returned _
    and minutes.of(since) <= now
    and every each in placements { now <= minutes.of(each.window.starts_at) }
}

// No earlier write has made the checks stale.
claim before scheduling.save_plan(_, _, _) inside db.transaction, db.serializable {
  follows_no_other_kind(:schedule)
    and after scheduling.save_plan(_, _, _) returned _ { has_loaded_rows() }
}

// ## Canceling, rejecting or finishing a window

// Whoever requested the saved window may end it, but only a manager rejects one (rule 6).
claim before windows.save_reduced(_, _, window, reduced) inside db.change {
  access.windows_to_decide called
    or (last access.windows_to_end(user, _) returned _
      and (user.role >= Int(Role.manager) or access.account_id(user) == window.requested_by)
      and (reduced.status != :rejected or window.status == :rejected))
}

// The change only takes work away from a stored window, so it can't cause an outage (rule 1).
claim before windows.save_reduced(_, _, window, reduced) inside db.change {
  last windows.find returned window and row_rules.is_reduction(reduced, window)
}

// A withdrawal is final, so nobody can undo a manager's rejection.
claim before windows.save_reduced(_, _, window, reduced) inside db.change {
  window.status is :requested | :approved and reduced.status != :requested
}

// Work that has begun still counts, up to the end of this minute, so its restarts do too.
claim before windows.save_reduced(_, _, window, reduced) inside db.change {
  last minutes.now returned now
    and if window.status == :approved and minutes.of(window.starts_at) <= now {
      reduced.status == :approved and minutes.of(reduced.ends_at) > now
    }
}

// ## Recording a service

// A service belongs to whoever added it, who may change it, but not lift its protection (rule 6).
// This reads the saved row, so a handler can't check the wrong owner.
claim before services.save(_, _, existing, service) inside db.transaction {
  if existing is some(before) {
    service.owner_id == before.owner_id
      and last access.services_to_change(by, _, _) returned _
      and (by.caller.role >= Int(Role.manager)
        or (access.account_id(by.caller) == before.owner_id
          and (service.protected or not before.protected)))
  } else {
    last access.services_to_add(by) returned _ and service.owner_id == access.account_id(by.caller)
  }
}

// The service replaces the stored one of that name.
claim before services.save(_, _, existing, service) inside db.transaction {
  last inventory.load_all returned recorded
    and existing == recorded.first_where(each => each.name == service.name)
}

// The services still go into layers, so none needs itself, or a spare that doesn't exist.
claim before services.save(_, _, _, service) inside db.transaction {
  last inventory.load_all returned recorded
    and last Catalog.of returned layers
    and is_layering(layers, inventory.definitions_with(recorded, service))
}

// The new or changed service causes no outage (rule 1).
claim before services.save(_, _, _, service) inside db.transaction {
  last inventory.load_all returned recorded
    and last minutes.now returned now
    and last windows.load_approved(_, _, since) returned loaded
    and every table: List<Window> {
      if is_recent_part(loaded, table, since) {
        is_outage_free(inventory.definitions_with(recorded, service), table, now)
      }
    }
}

// Only a manager's change brings any service back sooner (rule 7).
claim before services.save(_, _, _, service) inside db.transaction {
  (last access.services_to_change(by, _, _) returned _ and by.caller.role >= Int(Role.manager))
    or (last inventory.load_all returned recorded
      and last minutes.now returned now
      and last windows.load_approved(_, _, since) returned loaded
      and every table: List<Window> {
        if is_recent_part(loaded, table, since) {
          changed = inventory.definitions_with(recorded, service)
          brings_none_back_sooner(inventory.definitions(recorded), changed, table, now)
        }
      })
}

// The approved windows stay permitted (rule 8). Any windows and freezes that weren't loaded are
// already over.
claim before services.save(_, _, _, _) inside db.transaction {
  last Catalog.of returned layers
    and last minutes.now returned now
    and last windows.load_approved(_, _, since) returned loaded
    and last freezes.load(_, _, since) returned frozen
    and minutes.of(since) <= now
    and permits_coming_work(layers, freezes.bans(frozen), loaded, now)
}

// No earlier write has made the checks stale.
claim before services.save(_, _, _, _) inside db.transaction {
  follows_no_other_kind(:service)
    and after services.save(_, _, _, _) returned _ { has_loaded_rows() }
}

// ## Deleting a service

// Its owner may delete a service, unless it's protected, since that would lift the protection
// (rule 6). A manager may delete any.
claim before services.remove(_, _, service) inside db.change {
  last inventory.load_all returned recorded
    and recorded.has(service)
    and last access.services_to_change(by, _, _) returned _
    and (by.caller.role >= Int(Role.manager)
      or (access.account_id(by.caller) == service.owner_id and not service.protected))
}

// Nothing needs a service that's deleted, so it can't go on to pass for a working spare.
claim before services.remove(_, _, service) inside db.change {
  last inventory.load_all returned recorded and every other in recorded {
    every group in other.needs.value { not group.members.has(service.name) }
  }
}

// Only a manager's deletion brings any service back sooner (rule 7). The name could be recorded
// again afterward, with no needs.
claim before services.remove(_, _, service) inside db.change {
  (last access.services_to_change(by, _, _) returned _ and by.caller.role >= Int(Role.manager))
    or (last inventory.load_all returned recorded
      and last minutes.now returned now
      and last windows.load_approved(_, _, since) returned loaded
      and every table: List<Window> {
        if is_recent_part(loaded, table, since) {
          rest = inventory.definitions_without(recorded, service.name)
          brings_none_back_sooner(inventory.definitions(recorded), rest, table, now)
        }
      })
}

// ## Renaming a service

// A rename never merges two services.
claim before renaming.save(_, _, rename, recorded, _) inside db.transaction {
  any service in recorded { service.name == rename.from }
    and every service in recorded { service.name != rename.to }
}

// The layers that are checked are those of the renamed services.
claim before renaming.save(_, _, rename, recorded, _) inside db.transaction {
  last Catalog.of returned layers
    and is_layering(layers, inventory.definitions(rename.services(recorded)))
}

// A rename causes no outage (rule 1), even if an approved window already had the new name.
claim before renaming.save(_, _, rename, recorded, now) inside db.transaction {
  last inventory.load_all returned recorded
    and last minutes.now returned now
    and last windows.load_approved(_, _, since) returned loaded
    and every table: List<Window>, renamed: List<Window> {
      if is_recent_part(loaded, table, since) and rename.has_same_windows(renamed, table, now) {
        is_outage_free(inventory.definitions(rename.services(recorded)), renamed, now)
      }
    }
}

// The approved windows stay permitted (rule 8), even if a freeze already had the new name.
claim before renaming.save(_, _, rename, _, now) inside db.transaction {
  last Catalog.of returned layers
    and last windows.load_approved returned loaded
    and last freezes.load returned frozen
    and permits_coming_work(
      layers,
      freezes.bans(rename.freezes(frozen)),
      rename.follow_all(loaded, now),
      now,
    )
}

// Any windows and freezes that weren't loaded are already over.
claim before renaming.save(_, _, _, _, now) inside db.transaction {
  last windows.load_approved(_, _, since) returned _
    and last freezes.load(_, _, since) returned _
    and minutes.of(since) <= now
}

// No earlier write has made the checks stale.
claim before renaming.save(_, _, _, _, _) inside db.transaction {
  follows_no_other_kind(:rename)
    and after renaming.save(_, _, _, _, _) returned _ { has_loaded_rows() }
}

// ## Adding a freeze

// The approved windows stay permitted (rule 8). Any windows and freezes that weren't loaded are
// already over.
claim before freezes.insert(_, _, freeze) inside db.change {
  last inventory.load_all returned recorded
    and last Catalog.of returned layers
    and is_layering(layers, inventory.definitions(recorded))
    and last minutes.now returned now
    and last windows.load_approved(_, _, since) returned loaded
    and last freezes.load(_, _, since) returned frozen
    and minutes.of(since) <= now
    and permits_coming_work(layers, freezes.bans(frozen) + [freeze.ban()], loaded, now)
}

// ## Starting up

fn add_routes(edit router: http.Router<Text>) {
  accounts.add_routes(edit router)
  windows.add_routes(edit router)

  // These check the whole calendar inside a transaction, which may only be idle for three seconds.
  // Their reports are worked out afterward, and may take longer.
  router.with(http.Options { cpu: 2s, slow: :finish }, group => {
    services.add_routes(edit group)
    renaming.add_routes(edit group)
    reviews.add_routes(edit group)
    freezes.add_routes(edit group)
    scheduling.add_routes(edit group)
  })

  router.health("/healthz", () => true)
}

// HOSTS lists the names that the server answers to, and DATABASE_URL names the database.
fn main() {
  system.private_file_modes()  // so that this machine's other users can't read what it saves
  host = settings.host("HOST") else "127.0.0.1"
  port = settings.port("PORT") else 8080
  admin_token = Keys.get("ADMIN_TOKEN") else fail config.invalid("ADMIN_TOKEN", "it isn't set")
  if not keys.has_min_size(admin_token, 16) {
    fail config.invalid("ADMIN_TOKEN", "it's under 16 bytes, so it could be guessed")
  }

  http_config = http.Config { max_body: 256 << 10, staff_role: Int(Role.admin) }

  // Check the settings first, since a migration can't be undone.
  http_config.validate(host)

  // At this level, a change that has waited for its turn sees all that was saved meanwhile.
  var opened = db.open_from_settings(db.all_read_committed())
  opened.migrate<database.Migrations>()

  // Up to four cores serve requests. They share what's created above, and the database's
  // connections. Each has its own copy of anything that's created inside this call.
  cores.each(config.core_count(port), _ => {
    with Db = opened {
      http.serve(
        host,
        port,
        http_config,
        request => access.sign_in(request, admin_token),
        failures.respond,
        add_routes,
      )
    }
  })
}
