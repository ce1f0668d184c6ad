// The tables, and the rules that the database checks before each commit.
import server/db
import server/idempotency_sql

pub type Migrations {}

// At startup the server runs any of these that it hasn't run before. To change a table, add a step
// at the end, and never edit one that has run.
pub Migrations is db.Schema {
  steps = [
    db.app_id("996e5d5041f17352"),
    idempotency_sql.create_table,
    db.step(
      "create_item",
      """
        create table item (
          id bigserial primary key,
          name text not null unique,
          dry_grams bigint not null,
          rated_washes bigint not null,
          laundry_par bigint not null)
        """,
    ),
  ]
}
