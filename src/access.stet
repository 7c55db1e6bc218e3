// Who is calling, and which rows they may change. A statement takes each table from one of these
// functions, so a handler can't forget a check.

import error
import json { Json }
import keys
import sql { Row }
import server/auth
import server/http
import server/row_ids
import server/tables
import server/verbs

// ## Callers

// In order of rank. Each role may also do what those before it may.
pub type Role = engineer | owner | manager | admin
pub Role is Json
pub Role is Row

const owner_rank = 1
const manager_rank = 2
claim owner_rank == Int(Role.owner) and manager_rank == Int(Role.manager)

pub type User = http.SignedIn<Text>
pub type SystemOwner = verbs.HasRole<Text, owner_rank>
pub type Manager = verbs.HasRole<Text, manager_rank>
pub type Admin = http.Staff<Text>

pub fn account_id(user: User) -> Int { user.id.to_int() else panic("sign_in gives numbers") }

fn is_manager(user: User) -> Bool { user.role >= manager_rank }

// The first migration adds this account.
pub const first_admin_id = 1

data TokenOwner is Row { id: Int, role: Role }

// The first admin's only token is a setting. Every other is stored, as its hash.
pub fn sign_in(request: http.SignInRequest, admin_token: keys.Key) -> auth.SignIn<Text> {
  proof = auth.verify_key("ADMIN_TOKEN", request.bearer(), admin_token) catch e {
    return auth.key_unavailable(e)
  }

  if proof is not none {
    return auth.by_proof_lookup(proof, _ => :found("{first_admin_id}", Int(Role.admin)))
  }

  auth.by_hash(request.bearer(), hash => {
    owner = Accounts.whole().find_by_token<TokenOwner>("token_hash", hash) else return :unknown
    if owner.id == first_admin_id { return :unknown }
    :found("{owner.id}", Int(owner.role))
  })
}

// ## Accounts

pub type Accounts {}
Accounts is tables.Shared { name = "account" }

pub fn accounts(_: Admin) -> sql.Writable<Accounts, sql.Everyone> { Accounts.rows() }

pub data Account is Json, Row { id: Int, name: Text, role: Role }

// Anyone can see these columns. A statement that starts from them can't reach a token's hash.
pub fn directory(_: User) -> sql.Rows<Account> { "select id, name, role from {Accounts.rows()}" }

pub fn Account.may_own_services(self) -> Bool { Int(@role) >= owner_rank }

// ## Services
// Everyone can see them all, since a clash is between different teams' systems.

pub type Services {}

Services is tables.Shared {
  name = "service"
  fixed = ["name"]
}

pub fn services(_: User) -> sql.Rows<Services> { Services.rows().read_only() }

pub fn services_to_add(_: SystemOwner) -> sql.Writable<Services, sql.Everyone> { Services.rows() }
pub fn services_to_hand_over(_: Manager) -> sql.Writable<Services, sql.Everyone> { Services.rows() }
pub fn services_to_rename(_: Manager) -> sql.Writable<Services, sql.Everyone> { Services.rows() }

// Fails with 403 unless the caller may change a service that has this owner.
pub fn services_to_change(
  by: SystemOwner,
  owner_id: Int,
  lifts_protection: Bool,
) -> sql.Writable<Services, sql.Everyone> {
  claim succeeds
    == (by.caller.role >= Int(Role.manager)
      or (account_id(by.caller) == owner_id and not lifts_protection))

  if not is_manager(by.caller) {
    if account_id(by.caller) != owner_id {
      fail error.forbidden("Only its owner or a change manager can change a service.")
    }

    if lifts_protection {
      fail error.forbidden("Only a change manager can lift a protection.")
    }
  }

  Services.rows().where("owner_id = {owner_id}")
}

// A manager's change counts as a correction, so it may bring a service that's down back sooner.
pub fn may_correct_services(by: SystemOwner) -> Bool { is_manager(by.caller) }

// ## Windows

pub type Windows {}

// What a manager approves is what they saw, since a request can't be edited. Only scheduling may
// move its start, and only a rename may change its services, which main.stet claims.
Windows is tables.Shared {
  name = "maintenance_window"
  fixed = ["title", "latest_end", "requested_by"]
}

pub Windows is row_ids.Table {
  Key = Int
  fn column() -> row_ids.Column { Windows.whole().ids_in("id") }
}

pub fn windows(_: User) -> sql.Rows<Windows> { Windows.rows().read_only() }

pub fn own_requests(user: User) -> sql.Writable<Windows, sql.Everyone> {
  Windows.rows().restrict_to("requested_by = {account_id(user)} and status = 'requested'")
}

pub fn windows_to_decide(_: Manager) -> sql.Writable<Windows, sql.Everyone> { Windows.rows() }
pub fn windows_to_rename(_: Manager) -> sql.Writable<Windows, sql.Everyone> { Windows.rows() }

// Fails with 403 unless the caller may cancel or finish a window that this account requested.
pub fn windows_to_end(user: User, requested_by: Int) -> sql.Writable<Windows, sql.Everyone> {
  claim succeeds == (user.role >= Int(Role.manager) or account_id(user) == requested_by)

  if not is_manager(user) and account_id(user) != requested_by {
    fail error.forbidden("Only whoever requested a window, or a change manager, can end it.")
  }

  Windows.rows().where("requested_by = {requested_by}")
}

// ## Freezes

pub type Freezes {}
Freezes is tables.Shared { name = "change_freeze" }

pub Freezes is row_ids.Table {
  Key = Int
  fn column() -> row_ids.Column { Freezes.whole().ids_in("id") }
}

pub fn freezes(_: User) -> sql.Rows<Freezes> { Freezes.rows().read_only() }
pub fn freezes_to_change(_: Manager) -> sql.Writable<Freezes, sql.Everyone> { Freezes.rows() }

// ## Turns

pub type TurnMarker {}
TurnMarker is tables.Shared { name = "turn_marker" }

pub fn turn_marker(_: User) -> sql.Writable<TurnMarker, sql.Everyone> { TurnMarker.rows() }
