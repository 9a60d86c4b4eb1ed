// The tables, and the rules that the database keeps for itself.
import server/db
import server/idempotency_sql

pub type Migrations {}

// At startup the server runs any of these that it hasn't run before. To change a table, add a step
// at the end, and never edit one that has run.
pub Migrations is db.Schema {
  steps = [
    // Another app has another id, so neither starts on the other's database.
    db.app_id("2ad129a2786a7275"),
    idempotency_sql.create_table,
    db.step(
      "create_account",
      """
        create table account (
          id bigserial primary key,
          name text not null,
          role text not null,
          token_hash bytea unique);
        insert into account (name, role) values ('admin', 'warden')
        """,
    ),
    db.step(
      "create_room",
      """
        create table room (
          id bigserial primary key,
          name text not null unique,
          kind text not null check (kind in ('clean', 'store')))
        """,
    ),
  ]
}
