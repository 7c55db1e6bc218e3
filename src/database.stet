// The tables.
import server/db
import server/idempotency_sql

pub type Migrations {}

// At startup the server runs any of these that it hasn't run before. To change a table, add a step
// at the end, and never edit one that has run.
pub Migrations is db.Schema {
  steps = [
    db.app_id("5545ab7c956f2d4c"),
    idempotency_sql.create_table,
    db.step(
      "create_account",
      """
        create table account (
          id bigserial primary key,
          name text not null,
          role text not null check (role in ('engineer', 'owner', 'manager', 'admin')),
          token_hash bytea unique);
        insert into account (name, role) values ('admin', 'admin')
        """,
    ),
    db.step(
      "create_service",
      """
        create table service (
          name text primary key,
          owner_id bigint not null references account,
          protected boolean not null,
          restart_minutes bigint not null check (restart_minutes >= 0),
          needs jsonb not null)
        """,
    ),
    db.step(
      "create_maintenance_window",
      """
        create table maintenance_window (
          id bigserial primary key,
          title text not null,
          services text[] not null,
          starts_at timestamptz not null check (extract(second from starts_at) = 0),
          ends_at timestamptz not null check (extract(second from ends_at) = 0),
          status text not null default 'requested'
            check (status in ('requested', 'approved', 'rejected', 'canceled')),
          requested_by bigint not null references account,
          decided_by bigint references account,
          check (starts_at < ends_at));
        create index window_by_status on maintenance_window (status, ends_at)
        """,
    ),
    db.step("add_service_hours", "alter table service add column hours jsonb"),

    // An older build would approve work in a freeze or outside hours, so it mustn't start.
    db.step(
      "create_change_freeze",
      """
        create table change_freeze (
          id bigserial primary key,
          title text not null,
          services text[],
          starts_at timestamptz not null check (extract(second from starts_at) = 0),
          ends_at timestamptz not null check (extract(second from ends_at) = 0),
          check (starts_at < ends_at))
        """,
    ).block_rollback(),
    db.step(
      "add_window_latest_end",
      "alter table maintenance_window add column latest_end timestamptz check (ends_at <= latest_end)",
    ),
    db.step(
      "add_window_former_names",
      "alter table maintenance_window add column former_names text[]",
    ),

    // An older build's transactions are serializable, and don't take turns. Each turn rewrites this
    // row, so before one of those writes, it starts again if a turn has come since it began.
    db.step(
      "create_turn_marker",
      """
        create table turn_marker (is_taken boolean primary key);
        insert into turn_marker values (true);
        create function check_turn_marker() returns trigger language plpgsql
          as 'begin perform from turn_marker for share; return null; end';
        create trigger between_turns before insert or update or delete on service
          when (current_setting('transaction_isolation') = 'serializable')
          execute function check_turn_marker();
        create trigger between_turns before insert or update or delete on maintenance_window
          when (current_setting('transaction_isolation') = 'serializable')
          execute function check_turn_marker();
        create trigger between_turns before insert or update or delete on change_freeze
          when (current_setting('transaction_isolation') = 'serializable')
          execute function check_turn_marker()
        """,
    ),
  ]
}
