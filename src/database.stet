// The tables.
import server/db
import server/idempotency_sql

pub type Migrations {}

// At startup the server runs any of these that it hasn't run before. To change a table, add a step
// at the end, and never edit one that has run.
pub Migrations is db.Schema {
  steps = [
    // Another app has another id, so neither starts on the other's database.
    db.app_id("dc17aec761b8287d"),
    idempotency_sql.create_table,
    db.step(
      "create_account",
      """
        create table account (
          id bigserial primary key,
          name text not null,
          role text not null,
          token_hash bytea unique)
        """,
    ),
    db.step(
      "create_level",
      """
        create table level (
          category integer primary key,
          vehicles integer not null,
          water_liters integer not null,
          foam_liters integer not null,
          standby_minutes_before integer not null,
          standby_minutes_after integer not null)
        """,
    ),
    db.step(
      "create_vehicle",
      """
        create table vehicle (
          id bigserial primary key,
          call_sign text not null unique,
          water_liters integer not null,
          foam_liters integer not null,
          seats text[] not null check (cardinality(seats) > 0))
        """,
    ),
    db.step(
      "create_outage",
      """
        create table outage (
          id bigserial primary key,
          vehicle_id bigint not null references vehicle on delete cascade,
          starts_at timestamptz not null,
          ends_at timestamptz check (starts_at < ends_at),
          reason text not null);
        create index on outage (vehicle_id);
        create index on outage (ends_at)
        """,
    ),
    db.step(
      "create_firefighter",
      """
        create table firefighter (
          id bigserial primary key,
          name text not null,
          qualifications text[] not null)
        """,
    ),
    db.step(
      "create_shift",
      """
        create table shift (
          id bigserial primary key,
          firefighter_id bigint not null references firefighter on delete cascade,
          starts_at timestamptz not null,
          ends_at timestamptz not null check (starts_at < ends_at),
          constraint one_shift_at_a_time exclude using gist (
            int8range(firefighter_id, firefighter_id, '[]') with &&,
            tstzrange(starts_at, ends_at) with &&));
        create index on shift (firefighter_id);
        create index on shift (ends_at)
        """,
    ),
    db.step(
      "create_flight",
      """
        create table flight (
          id bigserial primary key,
          number text not null,
          scheduled_at timestamptz not null,
          category integer not null references level,
          constraint listed_once unique (scheduled_at, number))
        """,
    ),
    db.step(
      "create_booking",
      """
        create table booking (
          id bigserial primary key,
          vehicle_id bigint references vehicle on delete cascade,
          firefighter_id bigint references firefighter on delete cascade,
          starts_at timestamptz not null,
          ends_at timestamptz not null check (starts_at < ends_at),
          reason text not null,
          check (num_nonnulls(vehicle_id, firefighter_id) = 1));
        create index on booking (vehicle_id);
        create index on booking (firefighter_id);
        create index on booking (ends_at)
        """,
    ),
    db.step(
      "create_posting",
      """
        create table posting (
          id bigserial primary key,
          vehicle_id bigint not null references vehicle on delete cascade,
          firefighter_id bigint not null references firefighter on delete cascade,
          starts_at timestamptz not null,
          ends_at timestamptz not null check (starts_at < ends_at),
          constraint one_posting_at_a_time exclude using gist (
            int8range(firefighter_id, firefighter_id, '[]') with &&,
            tstzrange(starts_at, ends_at) with &&));
        create index on posting (vehicle_id);
        create index on posting (firefighter_id);
        create index on posting (ends_at)
        """,
    ),
  ]
}
