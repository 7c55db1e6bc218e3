// Admins add accounts, and hand out their tokens. Anyone can look up a name and a role.
import error
import json { Json }
import sql { Row }
import server/auth
import server/db { Page, Tx }
import server/http { Created }
import server/owned
import server/row
import server/verbs { Verbs }
import ./access { Account, Admin, Role, User }
import ./inputs { Nothing, Only }

pub fn add_routes(edit router: http.Router<Text>) {
  router.read("GET /accounts", list)
  router.read("GET /accounts/:id", show)
  router.change("POST /accounts", add_account)

  // A token is never stored, so a retry can't be sent the same one. It gets a new one.
  router.change("POST /accounts/:id/token", replace_token, key: :ignored)
}

fn list(user: User, paging: owned.Wanted<100>) -> Page<Account> {
  db.page<Account>(access.directory(user), "id", paging.page())
}

fn show(user: User, id: Int) -> Account {
  error.found(db.find<Account>(access.directory(user), id))
}

type Name = Text where 1 <= it.char_count() <= 100

data NewAccount is Json { name: Name, role: Role }
data Added is Json, Row { id: Int }

fn add_account(admin: Admin, edit tx: Tx, new: Only<NewAccount>) -> Created<Added> {
  Created(row.required(tx.execute_one<Added>("""
    insert into {access.accounts(admin)} (name, role) values ({new.body.name}, {new.body.role})
    returning *
    """)))
}

// The account's last token stops working. `must_change` fails with 404 if no row matches.
fn replace_token(admin: Admin, edit tx: Tx, id: Int, _: Nothing) -> http.Response {
  if id == access.first_admin_id {
    fail error.conflict("To replace this token, change ADMIN_TOKEN.", code: "token_is_a_setting")
  }

  token = auth.new_token()
  tx.must_change("update {access.accounts(admin)} set token_hash = {token.hash} where id = {id}")
  http.json_with_token(201, "token", token)
}
