// Runs the later migrations on rows that the first release left, and checks what they end with.
import keys
import sql
import server/scenarios
import server/test_db
import ./main
import ./scene { Hotel, admin, in_pool, pieces_of, sheets }

with scenarios, Keys, keys.KeyChecks = scene.fake_keys()

const first_release_steps = 20

// The laundry counted 500 sheets, discarded 20, bought 100 and then counted 3 too few. The hotel
// brought 50 of its own, and its second count was 6 short, of which its cart held 1.
const first_release_rows: Sql = """
  with items as (
      insert into item (name, dry_grams, rated_washes, laundry_par, in_pool, at_laundry)
      values ('Sheet', 800, 150, 0, 622, 568), ('Towel', 400, 100, 0, 0, 0)),
    records as (
      insert into laundry_record (kind, item_id, pieces, recorded_by)
      values ('count', 1, 500, 1), ('wash', 1, 9, 1), ('discard', 1, 20, 1), ('count', 1, 577, 1)),
    purchases as (insert into purchase (item_id, pieces, cost, recorded_by) values (1, 100, 900, 1)),
    hotels as (insert into hotel (name, tolerance_percent) values ('Harbor', 5)),
    holdings as (insert into holding values (1, 1, 1, 25, 50, 54, 5, 0)),
    counts as (insert into hotel_count (hotel_id, recorded_by) values (1, 1), (1, 1)),
    count_lines as (
      insert into count_line values (1, 1, 1, 0, 50, 0, 0, 0, 50, 0), (1, 2, 1, 30, 24, 0, 1, 5, 0, 0)),
    carts as (
      insert into cart (hotel_id, kind, damp_grams, occupied_rooms, recorded_by, count_id)
      values (1, 'dirty', 20000, 20, 1, 2), (1, 'clean', null, null, 1, null))
  insert into cart_line values (1, 1, 1, 20, 21), (1, 2, 1, 30, 30)
  """

test "books from the first release meet the later rules, and can still be changed" {
  test_db.run(
    main.main,
    Migrations.steps[..first_release_steps],
    inserts: [first_release_rows],
    () => {
      expect in_pool() == (622, 0)
      expect scene.number("select sum(pieces - on_books)::int from laundry_record") == 497

      expect admin().post("/laundry/counts", pieces_of(sheets, 560)).status() == 201
      expect admin().delete("/hotels/1/carts/2").status() == 204
      expect admin().delete("/hotels/1/counts/2").status() == 204

      hotel = Hotel { id: 1, housekeeper: admin() }
      corrected = hotel.correct_cart(1, 21_000, 21)
      expect corrected.int_at("lines.0.pieces") == 21
      expect corrected.int_at("entered_damp_grams") == 20_000
      expect hotel.correct_cart(1, 20_000, 20).status() == 200
      expect hotel.count_items([30]).status() == 201
      expect in_pool() == (589, 0)
    },
  )
}

test "a recount of a count from an earlier release goes by today's settings" {
  test_db.run(
    main.main,
    Migrations.steps[..first_release_steps],
    inserts: [first_release_rows],
    () => {
      // The hotel has since got 30 sheets. Its cart now has room for 2 of the 6 that were short.
      expect admin().put("/hotels/1", `{"name":"Harbor","tolerance_percent":10}`).status() == 200
      recount = Hotel { id: 1, housekeeper: admin() }.count_items([54])
      expect recount.int_at("lines.0.correction") == 1 and recount.int_at("lines.0.missing") == -1
    },
  )
}

const stored_tokens: Sql = """
  insert into account (id, name, role, token_hash)
  values (1, 'admin', 'controller', sha256('second token')), (2, 'cam', 'controller', sha256('cam'))
  on conflict (id) do update set token_hash = excluded.token_hash
  """

test "a token that the first release stored for the admin stops working" {
  test_db.run(main.main, Migrations.steps[..first_release_steps], inserts: [stored_tokens], () => {
    expect scene.with_token("mallory", "second token").get("/items").status() == 401
    expect scene.with_token("cam", "cam").get("/items").status() == 200
    expect admin().get("/items").status() == 200
  })
}

// The laundry counted sheets three days ago and yesterday, and towels just now. Before each count
// of sheets, and after the last, it discarded some and got some new ones.
const records_around_counts: Sql = """
  with items as (
      insert into item (name, dry_grams, rated_washes, laundry_par, in_pool, at_laundry)
      values ('Sheet', 800, 150, 0, 896, 896), ('Towel', 400, 100, 0, 0, 0)),
    records as (
      insert into laundry_record (kind, item_id, pieces, recorded_by, recorded_at)
      select kind, item_id, pieces, 1, now() - days * interval '1 day'
      from (values ('discard', 1, 1, 4), ('count', 1, 300, 3), ('discard', 1, 2, 2),
        ('count', 1, 500, 1), ('discard', 1, 4, 0), ('count', 2, 0, 0)) given (kind, item_id, pieces, days))
  insert into purchase (item_id, pieces, cost, recorded_by, recorded_at)
  select 1, pieces, 900, 1, now() - days * interval '1 day'
  from (values (100, 4), (200, 2), (400, 0.5)) given (pieces, days)
  """

test "a saved purchase or discard only moves pieces if the laundry hasn't counted its item since" {
  test_db.run(
    main.main,
    Migrations.steps[..first_release_steps],
    inserts: [records_around_counts],
    () => {
      for (path, sheets_left) in [
        ("/purchases/1", 896),
        ("/purchases/2", 896),
        ("/purchases/3", 496),
        ("/laundry/records/1", 496),
        ("/laundry/records/3", 496),
        ("/laundry/records/5", 500),
      ] {
        expect admin().delete(path).status() == 204 and in_pool() == (sheets_left, 0)
      }
    },
  )
}

// A hotel got 10 sheets three days ago and 20 yesterday. The laundry counted 500 sheets four days
// ago and again two days ago, and has just counted towels.
const carts_around_counts: Sql = """
  with items as (
      insert into item (name, dry_grams, rated_washes, laundry_par, in_pool, at_laundry)
      values ('Sheet', 800, 150, 0, 510, 480), ('Towel', 400, 100, 0, 0, 0)),
    records as (
      insert into laundry_record (kind, item_id, pieces, recorded_by, recorded_at)
      select 'count', item_id, pieces, 1, now() - days * interval '1 day'
      from (values (1, 500, 4), (1, 500, 2), (2, 0, 0)) given (item_id, pieces, days)),
    hotels as (insert into hotel (name, tolerance_percent) values ('Harbor', 5)),
    holdings as (insert into holding values (1, 1, 1, 25, 50, 30, 0, 0)),
    carts as (
      insert into cart (hotel_id, kind, recorded_by, recorded_at)
      values (1, 'clean', 1, now() - interval '3 days'), (1, 'clean', 1, now() - interval '1 day'))
  insert into cart_line values (1, 1, 1, 10, 10), (1, 2, 1, 20, 20)
  """

test "a saved cart only moves the laundry's books if it hasn't counted the item since" {
  test_db.run(
    main.main,
    Migrations.steps[..first_release_steps],
    inserts: [carts_around_counts],
    () => {
      expect admin().delete("/hotels/1/carts/2").status() == 204 and in_pool() == (510, 0)
      expect admin().delete("/hotels/1/carts/1").status() == 204 and in_pool() == (500, 0)
    },
  )
}

test "a write to any of our tables waits for a count" {
  scene.with_server(() => {
    without_trigger = texts("""
      select relname from pg_class
      where relkind = 'r' and relnamespace = 'public'::regnamespace and relname not like 'st\\_%'
        and not exists (
          select 1 from pg_trigger where tgrelid = pg_class.oid and tgname = 'take_write_slot')
      order by relname
      """)

    // The first is the library's, for idempotency keys.
    expect without_trigger == ["acted_once", "write_slot"]
  })
}

// ## src/database.md

const page: Str = embed "database.md"

// The rows of the table under a heading that begin with a name, each as a list of its cells.
fn rows_under(heading: Str) -> List<List<Text>> {
  section = page.cut_text("## {heading}\n").1 else panic("the page has that heading")
  rows = section.cut_text("\n## ").0.lines().filter(line => line.starts_with("| `"))
  rows.map(line => line.trim_chars("|").split('|').map(cell => "{cell.trim().trim_chars("`")}"))
}

fn texts(query: Sql) -> List<Text> { test_db.rows(query).map(row => row[0] else "") }

test "the page on the database has just today's tables, columns, rules and checks" {
  scene.with_server(() => {
    tables = texts("""
      select table_name || ': ' || string_agg(column_name, ', ' order by ordinal_position)
      from information_schema.columns
      where table_schema = 'public' and table_name not like 'st\\_%' and table_name <> 'acted_once'
      group by table_name
      """)

    expect rows_under("Tables").map(cells => "{cells[0]}: {cells[1]}").sorted() == tables.sorted()

    // The library numbers each rule's triggers, and Postgres names a check that we didn't.
    rules = texts("""
      select substring(tgname from '^st_rule_(.*)_[0-9]+$') from pg_trigger
      where tgname like 'st\\_rule\\_%'
      union
      select conname from pg_constraint
      where contype = 'c' and connamespace = 'public'::regnamespace and conname not like '%\\_check'
      """)

    expect rows_under("Rules and checks").map(cells => cells[0]).sorted() == rules.sorted()
  })
}
