// The tables.
import server/db
import server/db_group
import server/idempotency_sql

pub type Migrations {}

// At startup the server runs any of these that it hasn't run before. To change a table, add a step
// at the end, and never edit one that has run.
pub Migrations is db.Schema {
  steps = [
    // Another app has another id, so neither starts on the other's database. Only change it if you
    // copy this project to begin a new app.
    db.app_id("1fe2156714ec394e"),
    idempotency_sql.create_table,
    db.step(
      "create_account",
      """
        create table account (
          id bigserial primary key,
          name text not null,
          role text not null,
          token_hash bytea unique);
        insert into account (name, role) values ('admin', 'staff')
        """,
    ),
    // A deposit's easting and northing are those of its vent.
    db.step(
      "create_deposit",
      """
        create table deposit (
          id bigserial primary key,
          name text not null unique,
          easting_m bigint not null,
          northing_m bigint not null,
          required_pits bigint not null,
          contours_mm numeric(9, 2)[] not null)
        """,
    ),
    db_group.create_table,
    db.step(
      "create_pit",
      """
        create table pit (
          id bigserial primary key,
          deposit_id bigint not null references deposit,
          label text not null,
          easting_m bigint not null,
          northing_m bigint not null,
          thickness_mm numeric(9, 2) not null check (thickness_mm >= 0),
          unique (deposit_id, label));
        create index pit_by_deposit on pit (deposit_id, id)
        """,
    ),
    // It's null while the pit is in use.
    db.step("add_pit_aside_reason", "alter table pit add column aside_reason text"),
  ]
}
