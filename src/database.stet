// The tables.
import server/db
import server/idempotency_sql

pub type Migrations {}

// At startup the server runs any of these that it hasn't run before. To change a table, add a step
// at the end, and never edit one that has run.
pub Migrations is db.Schema {
  steps = [
    db.app_id("5545ab7c956f2d4c"),
    idempotency_sql.create_table,
    db.step(
      "create_account",
      """
        create table account (
          id bigserial primary key,
          name text not null,
          role text not null check (role in ('engineer', 'owner', 'manager', 'admin')),
          token_hash bytea unique);
        insert into account (name, role) values ('admin', 'admin')
        """,
    ),
    db.step(
      "create_service",
      """
        create table service (
          name text primary key,
          owner_id bigint not null references account,
          protected boolean not null,
          restart_minutes bigint not null check (restart_minutes >= 0),
          needs jsonb not null)
        """,
    ),
  ]
}
