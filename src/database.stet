// The tables.
import server/db
import server/idempotency_sql

pub type Migrations {}

// At startup the server runs any of these that it hasn't run before. To change a table, add a step
// at the end, and never edit one that has run.
pub Migrations is db.Schema {
  steps = [
    // Another app has another id, so neither starts on the other's database.
    db.app_id("dc17aec761b8287d"),
    idempotency_sql.create_table,
    db.step(
      "create_account",
      """
        create table account (
          id bigserial primary key,
          name text not null,
          role text not null,
          token_hash bytea unique)
        """,
    ),
    db.step(
      "create_level",
      """
        create table level (
          category integer primary key,
          vehicles integer not null,
          water_liters integer not null,
          foam_liters integer not null,
          standby_minutes_before integer not null,
          standby_minutes_after integer not null)
        """,
    ),
  ]
}
