// The migrations, in the order that they were written. Later steps alter what earlier ones made, so
// for today's tables and rules, read src/database.md instead.
import server/db
import server/db_rules
import server/idempotency_sql
import ./dropped_rules

pub type Migrations {}

// At startup the server runs any of these that it hasn't run before. To change a table, add a step
// at the end, and never edit one that has run. Then bring src/database.md up to date.
pub Migrations is db.Schema {
  steps = [
    db.app_id("996e5d5041f17352"),
    idempotency_sql.create_table,
    db.step(
      "create_item",
      """
        create table item (
          id bigserial primary key,
          name text not null unique,
          dry_grams bigint not null,
          rated_washes bigint not null,
          laundry_par bigint not null,
          in_pool bigint not null default 0,
          at_laundry bigint not null default 0)
        """,
    ),
    db.step(
      "create_hotel",
      """
        create table hotel (
          id bigserial primary key,
          name text not null unique,
          tolerance_percent bigint not null)
        """,
    ),
    // A count and a settlement each take one request, so these keep them to a size that suits one.
    db_rules.on_insert(
      "item_quota",
      "item",
      "(select count(*) from item) <= 100",
      message: "A pool can have at most 100 items.",
    ),
    db_rules.on_insert(
      "hotel_quota",
      "hotel",
      "(select count(*) from hotel) <= 100",
      message: "A pool can have at most 100 hotels.",
    ),
    db.step(
      "create_account",
      """
        create table account (
          id bigserial primary key,
          name text not null,
          role text not null,
          hotel_id bigint references hotel,
          token_hash bytea unique,
          constraint housekeeper_has_hotel check ((role = 'housekeeper') = (hotel_id is not null)));
        insert into account (name, role) values ('admin', 'controller')
        """,
    ),
    db.step(
      "create_holding",
      """
        create table holding (
          hotel_id bigint not null references hotel,
          item_id bigint not null references item,
          per_room numeric(4, 2) not null,
          damp_percent bigint not null,
          par bigint not null,
          held bigint not null default 0,
          missing bigint not null default 0,
          charged_for bigint not null default 0,
          primary key (hotel_id, item_id));
        create index holding_by_item on holding (item_id)
        """,
    ),
    db_rules.always(
      "every_piece_has_a_place",
      "item",
      "in_pool = at_laundry + (select coalesce(sum(held), 0) from holding where item_id = item.id)",
    ),
    db.step(
      "create_laundry_record",
      """
        create table laundry_record (
          id bigserial primary key,
          kind text not null,
          item_id bigint not null references item,
          pieces bigint not null check (pieces >= 0),
          recorded_by bigint not null references account,
          recorded_at timestamptz not null default now());
        create index laundry_record_by_item on laundry_record (item_id, kind, recorded_at)
        """,
    ),
    db.step(
      "create_cart",
      """
        create table cart (
          id bigserial primary key,
          hotel_id bigint not null references hotel,
          kind text not null,
          damp_grams bigint,
          occupied_rooms bigint,
          recorded_by bigint not null references account,
          recorded_at timestamptz not null default now(),
          unique (hotel_id, id),
          constraint dirty_cart_is_weighed check ((kind = 'dirty') = (damp_grams is not null)));
        create index cart_by_time on cart (recorded_at);
        create table cart_line (
          hotel_id bigint not null,
          cart_id bigint not null,
          item_id bigint not null,
          first_pieces bigint not null,
          pieces bigint not null check (pieces >= 0),
          primary key (hotel_id, cart_id, item_id),
          foreign key (hotel_id, cart_id) references cart (hotel_id, id) on delete cascade,
          foreign key (hotel_id, item_id) references holding)
        """,
    ),
    db.step(
      "create_hotel_count",
      """
        create table hotel_count (
          id bigserial primary key,
          hotel_id bigint not null references hotel,
          recorded_by bigint not null references account,
          recorded_at timestamptz not null default now(),
          unique (hotel_id, id));
        create table count_line (
          hotel_id bigint not null,
          count_id bigint not null,
          item_id bigint not null,
          on_books bigint not null,
          in_closets bigint not null,
          in_use bigint not null,
          correction bigint not null,
          missing bigint not null,
          brought_in bigint not null,
          already_charged_for bigint not null,
          primary key (hotel_id, count_id, item_id),
          foreign key (hotel_id, count_id) references hotel_count (hotel_id, id) on delete cascade,
          foreign key (hotel_id, item_id) references holding,
          constraint count_is_explained
            check (on_books - correction - missing + brought_in = in_closets + in_use));
        create index count_line_by_holding on count_line (hotel_id, item_id);
        alter table cart
          add count_id bigint,
          add foreign key (hotel_id, count_id) references hotel_count (hotel_id, id);
        create index cart_by_count on cart (hotel_id, count_id)
        """,
    ),
    db_rules.always(
      "only_counts_confirm_loss",
      "holding",
      """
        missing = (
          select coalesce(sum(count_line.missing), 0) from count_line
          where count_line.hotel_id = holding.hotel_id and count_line.item_id = holding.item_id)
        """,
    ),
    db.step(
      "create_purchase",
      """
        create table purchase (
          id bigserial primary key,
          item_id bigint not null references item,
          pieces bigint not null check (pieces > 0),
          cost numeric(18, 2) not null check (cost > 0),
          recorded_by bigint not null references account,
          recorded_at timestamptz not null default now());
        create index purchase_by_item on purchase (item_id, id)
        """,
    ),
    db.step(
      "create_settlement",
      """
        create table settlement (
          id bigserial primary key,
          recorded_by bigint not null references account,
          recorded_at timestamptz not null default now());
        create table settled_item (
          settlement_id bigint not null references settlement,
          item_id bigint not null references item,
          pieces bigint not null,
          cost numeric(18, 2) not null check (cost > 0),
          primary key (settlement_id, item_id));
        create table charge (
          settlement_id bigint not null,
          item_id bigint not null,
          hotel_id bigint not null,
          used bigint not null,
          lost_pieces bigint not null check (lost_pieces >= 0),
          wear numeric(18, 2) not null check (wear >= 0),
          loss numeric(18, 2) not null check (loss >= 0),
          primary key (settlement_id, item_id, hotel_id),
          foreign key (settlement_id, item_id) references settled_item,
          foreign key (hotel_id, item_id) references holding,
          constraint wear_needs_use check (wear = 0 or used > 0),
          constraint loss_needs_pieces check (loss = 0 or lost_pieces > 0));
        create index charge_by_holding on charge (hotel_id, item_id);
        alter table purchase
          add settlement_id bigint,
          add foreign key (settlement_id, item_id) references settled_item;
        create index purchase_by_settlement on purchase (settlement_id, item_id)
        """,
    ),
    db_rules.always(
      "charges_add_up",
      "settled_item",
      """
        cost = (
          select sum(charge.wear + charge.loss) from charge
          where charge.settlement_id = settled_item.settlement_id
            and charge.item_id = settled_item.item_id)
        and cost = (
          select sum(purchase.cost) from purchase
          where purchase.settlement_id = settled_item.settlement_id
            and purchase.item_id = settled_item.item_id)
        """,
    ),
    db_rules.always(
      "lost_pieces_are_charged_once",
      "holding",
      """
        charged_for = (
          select coalesce(sum(charge.lost_pieces), 0) from charge
          where charge.hotel_id = holding.hotel_id and charge.item_id = holding.item_id)
        """,
    ),
    // `missing` can fall below `charged_for` later, when pieces turn up.
    db_rules.on_update(
      "only_confirmed_loss_is_charged",
      "holding",
      "new.charged_for <= old.charged_for or new.charged_for <= new.missing",
    ),
    db_rules.on_update("charge_is_final", "charge", "false"),
    db_rules.on_update("purchase_is_settled_once", "purchase", "old.settlement_id is null"),

    // Earlier counts didn't save what the books said, so an item's first one takes the difference
    // that all of them made. An older build doesn't save it either, so it mustn't start.
    db.step(
      "add_laundry_on_books",
      """
        alter table laundry_record add on_books bigint;
        update laundry_record set on_books = pieces where kind = 'count';
        update laundry_record set on_books = pieces - (
          (select in_pool from item where item.id = laundry_record.item_id)
          - (select coalesce(sum(purchase.pieces), 0) from purchase
            where purchase.item_id = laundry_record.item_id)
          + (select coalesce(sum(discard.pieces), 0) from laundry_record discard
            where discard.item_id = laundry_record.item_id and discard.kind = 'discard')
          - (select coalesce(sum(brought_in - missing), 0) from count_line
            where count_line.item_id = laundry_record.item_id))
        where id in (select min(id) from laundry_record where kind = 'count' group by item_id);
        alter table laundry_record
          add constraint count_has_books check ((kind = 'count') = (on_books is not null))
        """,
    ).block_rollback(),
    db.step(
      "index_linen_brought_in",
      """
        create index concurrently if not exists count_line_brought_in
        on count_line (item_id, hotel_id) where brought_in <> 0
        """,
    ),
    // No cart is in this sum, so nothing that's done to a cart can change the total.
    db_rules.always(
      "pool_follows_its_records",
      "item",
      """
        in_pool = (select coalesce(sum(pieces), 0) from purchase where item_id = item.id)
          - (select coalesce(sum(pieces), 0) from laundry_record
            where item_id = item.id and kind = 'discard')
          + (select coalesce(sum(pieces - on_books), 0) from laundry_record
            where item_id = item.id and kind = 'count')
          + (select coalesce(sum(brought_in), 0) from count_line
            where item_id = item.id and brought_in <> 0)
          - (select coalesce(sum(missing), 0) from holding where item_id = item.id)
        """,
    ),
    db_rules.on_insert(
      "laundry_count_sets_its_books",
      "laundry_record",
      "new.kind <> 'count' or new.pieces = (select at_laundry from item where id = new.item_id)",
    ),
    dropped_rules.laundry_record_is_final,

    // A rule that added up a hotel's carts would slow each new one as they pile up. So the database
    // keeps two totals of their lines, which only its rules read: `from_carts` is the pieces
    // delivered less those sent away, and `carts_gained` is what revisions have added.
    //
    // Two parts of this step are out of date. add_cart_sorts replaces the function
    // total_cart_lines, and delete_cart_lines serves a deletion that cart_is_kept now refuses.
    db.step(
      "total_cart_lines",
      """
        alter table holding
          add from_carts bigint not null default 0,
          add carts_gained bigint not null default 0;

        create function total_cart_lines() returns trigger language plpgsql
        set search_path from current set enable_seqscan = off set jit = off as $$
        begin
          update holding set
            from_carts = from_carts + tg_argv[0]::int * total.delivered,
            carts_gained = carts_gained + tg_argv[0]::int * total.gained
          from (
            select hotel_id, item_id, sum(pieces - first_pieces) as gained,
              sum(pieces * (
                select case kind when 'clean' then 1 else -1 end from cart where id = cart_id))
                as delivered
            from lines group by hotel_id, item_id) total
          where holding.hotel_id = total.hotel_id and holding.item_id = total.item_id;
          return null;
        end $$;
        create trigger add_inserted after insert on cart_line
          referencing new table as lines execute function total_cart_lines('1');
        create trigger add_updated after update on cart_line
          referencing new table as lines execute function total_cart_lines('1');
        create trigger subtract_updated after update on cart_line
          referencing old table as lines execute function total_cart_lines('-1');
        create trigger subtract_deleted after delete on cart_line
          referencing old table as lines execute function total_cart_lines('-1');

        -- A cascade would come too late to look up the cart's kind.
        create function delete_cart_lines() returns trigger language plpgsql
        set search_path from current as $$
        begin
          delete from cart_line where hotel_id = old.hotel_id and cart_id = old.id;
          return old;
        end $$;
        create trigger delete_lines_first before delete on cart
          for each row execute function delete_cart_lines();

        update holding set from_carts = total.delivered, carts_gained = total.gained
        from (
          select cart.hotel_id, item_id, sum(pieces - first_pieces) as gained,
            sum(case kind when 'clean' then pieces else -pieces end) as delivered
          from cart_line join cart on cart.id = cart_id group by cart.hotel_id, item_id) total
        where holding.hotel_id = total.hotel_id and holding.item_id = total.item_id
        """,
    ),
    db_rules.on_update("cart_keeps_its_kind", "cart", "new.kind = old.kind"),
    db_rules.always(
      "hotel_follows_its_records",
      "holding",
      """
        held = from_carts - missing + (
          select coalesce(sum(brought_in), 0) from count_line
          where count_line.hotel_id = holding.hotel_id and count_line.item_id = holding.item_id
            and brought_in <> 0)
        """,
    ),
    db_rules.always(
      "only_counts_revise_carts",
      "holding",
      """
        carts_gained = (
          select coalesce(sum(correction), 0) from count_line
          where count_line.hotel_id = holding.hotel_id and count_line.item_id = holding.item_id)
        """,
    ),
    dropped_rules.count_revises_its_own_carts,
    db_rules.on_insert(
      "count_sets_the_books",
      "count_line",
      """
        new.in_closets + new.in_use = (
          select held from holding
          where holding.hotel_id = new.hotel_id and holding.item_id = new.item_id)
        """,
    ),
    db_rules.on_update("count_is_final", "count_line", "false"),

    // In these two, each amount is less than a cent from its exact share.
    db_rules.always(
      "wear_is_divided_by_use",
      "settled_item",
      """
        not exists (
          select 1 from (
            select wear, used, sum(wear) over () as all_wear, sum(used) over () as all_used
            from charge
            where charge.settlement_id = settled_item.settlement_id
              and charge.item_id = settled_item.item_id) shares
          where shares.all_used > 0
            and abs(shares.wear * shares.all_used - shares.all_wear * shares.used)
              >= 0.01 * shares.all_used)
        """,
    ),
    db_rules.always(
      "loss_is_charged_at_cost",
      "settled_item",
      """
        pieces = (
          select sum(purchase.pieces) from purchase
          where purchase.settlement_id = settled_item.settlement_id
            and purchase.item_id = settled_item.item_id)
        and not exists (
          select 1 from charge
          where charge.settlement_id = settled_item.settlement_id
            and charge.item_id = settled_item.item_id
            and abs(charge.loss * settled_item.pieces - settled_item.cost * charge.lost_pieces)
              >= 0.01 * settled_item.pieces)
        """,
    ),
    db_rules.on_delete("charge_is_kept", "charge", "false"),
    db_rules.on_delete(
      "charged_loss_keeps_its_count",
      "count_line",
      """
        (select holding.charged_for <= greatest(old.already_charged_for, holding.missing)
          from holding where holding.hotel_id = old.hotel_id and holding.item_id = old.item_id)
        """,
    ),

    // A stored token would let someone act as the admin after ADMIN_TOKEN has been changed.
    db.step(
      "admin_has_no_stored_token",
      """
        update account set token_hash = null where id = 1;
        alter table account
          add constraint admin_has_no_stored_token check (id <> 1 or token_hash is null)
        """,
    ),

    // A purchase saves the id of the laundry's newest count, so any with a higher id came after it.
    // Times could tie or cross, and are only used for the purchases that were saved without one.
    // An older build would undo those counts, so it mustn't start.
    db.step(
      "add_last_laundry_count",
      """
        create index laundry_count_by_id on laundry_record (id) where kind = 'count';
        create function last_laundry_count() returns bigint language sql stable
        set search_path from current set enable_seqscan = off set jit = off as $$
          select coalesce(max(id), 0) from laundry_record where kind = 'count'
        $$;
        alter table purchase add last_laundry_count bigint not null default last_laundry_count();
        update purchase set last_laundry_count = (
          select coalesce(max(id), 0) from laundry_record
          where item_id = purchase.item_id and kind = 'count' and recorded_at < purchase.recorded_at)
        where settlement_id is null
        """,
    ).block_rollback(),

    // If an earlier record is corrected, so is what the books said at the next count. What that
    // count found is still final.
    db_rules.drop("laundry_record_is_final"),
    db_rules.on_update(
      "laundry_record_keeps_its_place",
      "laundry_record",
      """
        new.id = old.id and new.kind = old.kind and new.item_id = old.item_id
          and new.recorded_by = old.recorded_by and new.recorded_at = old.recorded_at
        """,
    ),
    db_rules.on_update(
      "laundry_count_is_final",
      "laundry_record",
      "old.kind <> 'count' or new.pieces = old.pieces",
    ),

    // What the carts held of an item before a recount, with a null for one that had no line for it.
    // With a row for each line, vacuuming a recount that was taken back can use up Postgres's
    // predicate locks, which fails other requests.
    db.step(
      "create_earlier_estimate",
      """
        create table earlier_estimate (
          hotel_id bigint not null,
          count_id bigint not null,
          item_id bigint not null,
          closed_by bigint not null,
          cart_ids bigint[] not null,
          pieces bigint[] not null,
          primary key (hotel_id, count_id, item_id),
          foreign key (hotel_id, count_id) references hotel_count (hotel_id, id) on delete cascade)
        """,
    ),
    db_rules.drop("count_revises_its_own_carts"),
    dropped_rules.count_can_be_undone,

    db_rules.on_delete("cart_is_kept", "cart", "false"),

    // A cart that's taken back leaves `from_carts`. It's open, so it has gained nothing.
    db.step(
      "add_cart_taken_back",
      """
        alter table cart
          add taken_back_by bigint references account,
          add taken_back_at timestamptz,
          add constraint taking_back_is_signed
            check ((taken_back_by is null) = (taken_back_at is null)),
          add constraint taken_back_cart_is_not_counted
            check (taken_back_at is null or count_id is null);

        create function take_back_cart_lines() returns trigger language plpgsql
        set search_path from current set enable_seqscan = off set jit = off as $$
        begin
          update holding
          set from_carts = from_carts - case new.kind when 'clean' then pieces else -pieces end
          from cart_line line
          where line.hotel_id = new.hotel_id and line.cart_id = new.id
            and holding.hotel_id = line.hotel_id and holding.item_id = line.item_id;
          return null;
        end $$;
        create trigger subtract_taken_back after update of taken_back_at on cart for each row
          when (old.taken_back_at is null and new.taken_back_at is not null)
          execute function take_back_cart_lines()
        """,
    ).block_rollback(),
    db_rules.on_update("taken_back_cart_is_final", "cart", "old.taken_back_at is null"),
    db.step(
      "index_carts_taken_back",
      """
        create index concurrently if not exists cart_taken_back
        on cart (taken_back_at) where taken_back_at is not null
        """,
    ),
    // This is as for a purchase. There are many more carts, so they're matched to counts in one
    // pass.
    db.step(
      "add_cart_last_laundry_count",
      """
        alter table cart add last_laundry_count bigint not null default last_laundry_count();
        update cart set last_laundry_count = merged.count_id
        from (
          select cart_id, max(count_id) over (order by recorded_at, count_id) as count_id
          from (
            select id as cart_id, 0 as count_id, recorded_at from cart where taken_back_at is null
            union all select null, id, recorded_at from laundry_record where kind = 'count') records
          ) merged
        where cart.id = merged.cart_id
        """,
    ),
    db.step(
      "index_carts_to_sort",
      """
        create index concurrently if not exists cart_to_sort
        on cart (id) where kind = 'dirty' and count_id is null and taken_back_at is null
        """,
    ),

    // Each line of a sorted cart has `sorted_pieces`. What a sort changes is no count's doing, so
    // it isn't in `carts_gained`. An older build would revise those carts, so it mustn't start.
    db.step(
      "add_cart_sorts",
      """
        alter table cart
          add sorted_by bigint references account,
          add sorted_at timestamptz,
          add constraint sort_is_signed check ((sorted_by is null) = (sorted_at is null)),
          add constraint sorted_cart_is_dirty_and_stands
            check (sorted_at is null or (kind = 'dirty' and taken_back_at is null));
        alter table cart_line
          add sorted_pieces bigint,
          add is_added_by_sort boolean not null default false,
          add constraint sorted_line_holds_its_sort
            check (sorted_pieces is null or pieces = sorted_pieces);

        create or replace function total_cart_lines() returns trigger language plpgsql
        set search_path from current set enable_seqscan = off set jit = off as $$
        begin
          update holding set
            from_carts = from_carts + tg_argv[0]::int * total.delivered,
            carts_gained = carts_gained + tg_argv[0]::int * total.gained
          from (
            select hotel_id, item_id, sum(pieces - coalesce(sorted_pieces, first_pieces)) as gained,
              sum(pieces * (
                select case kind when 'clean' then 1 else -1 end from cart where id = cart_id))
                as delivered
            from lines group by hotel_id, item_id) total
          where holding.hotel_id = total.hotel_id and holding.item_id = total.item_id;
          return null;
        end $$
        """,
    ).block_rollback(),
    db_rules.drop("count_can_be_undone"),
    dropped_rules.count_can_be_undone_and_spares_sorts,
    // What a cart's sorts have moved to the laundry between one of its counts and the next.
    db.step(
      "create_sort_move",
      """
        create table sort_move (
          hotel_id bigint not null,
          cart_id bigint not null,
          item_id bigint not null,
          last_laundry_count bigint not null default last_laundry_count(),
          pieces bigint not null,
          primary key (hotel_id, cart_id, item_id, last_laundry_count),
          foreign key (hotel_id, cart_id) references cart (hotel_id, id))
        """,
    ),
    db.step(
      "index_sorted_carts",
      """
        create index concurrently if not exists cart_sorted
        on cart (hotel_id, recorded_at, id) where sorted_at is not null
        """,
    ),

    // A correction's moves are saved in sort_move too. An older build would undo them twice if the
    // cart were taken back, so it mustn't start.
    db.step(
      "add_cart_corrections",
      """
        alter table cart
          add corrected_by bigint references account,
          add corrected_at timestamptz,
          add entered_damp_grams bigint,
          add entered_occupied_rooms bigint,
          add constraint correction_is_complete check (
            num_nulls(corrected_by, corrected_at, entered_damp_grams, entered_occupied_rooms)
              in (0, 4))
        """,
    ).block_rollback(),
    db_rules.on_update(
      "cart_keeps_its_entered_figures",
      "cart",
      """
        coalesce(new.entered_damp_grams, new.damp_grams)
          is not distinct from coalesce(old.entered_damp_grams, old.damp_grams)
        and coalesce(new.entered_occupied_rooms, new.occupied_rooms)
          is not distinct from coalesce(old.entered_occupied_rooms, old.occupied_rooms)
        """,
    ),

    // A count saves what it went by, for its recounts, and a recount saves which count it repeats.
    // Earlier counts have none of these. An older build's recount would add to the count that it
    // should replace, so it mustn't start.
    db.step(
      "add_count_terms",
      """
        alter table hotel_count
          add repeats bigint,
          add cart_grams bigint,
          add tolerance_percent bigint,
          add foreign key (hotel_id, repeats) references hotel_count (hotel_id, id);
        alter table count_line add damp_centigrams bigint
        """,
    ).block_rollback(),

    // A count's correction is what its own unsorted carts gained, and a recount's is what such
    // carts gained over the estimates that it saved. Each mention of cart_line slows every write to
    // it, so there's one. It looks up each cart's line by key, as src/revisions does.
    db_rules.drop("count_can_be_undone_and_spares_sorts"),
    db_rules.on_insert(
      "count_can_be_undone_and_spares_sorts_2",
      "count_line",
      """
        new.correction = 0 or new.correction = (
          select sum(line.pieces) - coalesce(
            (select sum(coalesce(saved.pieces, 0))
              from earlier_estimate earlier, unnest(earlier.pieces) saved (pieces)
              where earlier.hotel_id = new.hotel_id and earlier.count_id = new.count_id
                and earlier.item_id = new.item_id),
            sum(line.first_pieces))
          from cart cross join lateral (
            select pieces, first_pieces from cart_line
            where cart_line.hotel_id = new.hotel_id and cart_line.cart_id = cart.id
              and cart_line.item_id = new.item_id
            offset 0) line
          where cart.hotel_id = new.hotel_id and cart.kind = 'dirty' and cart.sorted_at is null
            and cart.count_id = coalesce(
              (select closed_by from earlier_estimate earlier
                where earlier.hotel_id = new.hotel_id and earlier.count_id = new.count_id
                  and earlier.item_id = new.item_id),
              new.count_id))
        """,
    ),

    // Before a transaction first writes, it updates one of these rows, so that a count can make all
    // writers wait (`counts.hold_other_writes`). They're taken in rotation, so writers seldom meet.
    // Give any new table this trigger too.
    db.step(
      "create_write_slot",
      """
        create table write_slot (id int primary key);
        insert into write_slot select generate_series(1, 256);
        create sequence next_write_slot maxvalue 256 cycle;

        -- A plain update would read the table first, and conflict with other writers.
        create function take_write_slot() returns trigger language plpgsql
        set search_path from current as $$
        begin
          if current_setting('linen.has_write_slot', true) is distinct from 'yes' then
            insert into write_slot values (nextval('next_write_slot'))
            on conflict (id) do update set id = excluded.id;
            perform set_config('linen.has_write_slot', 'yes', true);
          end if;
          return null;
        end $$;

        do $$
        declare name text;
        begin
          foreach name in array array[
            'item', 'hotel', 'account', 'holding', 'laundry_record', 'cart', 'cart_line',
            'hotel_count', 'count_line', 'purchase', 'settlement', 'settled_item', 'charge',
            'earlier_estimate', 'sort_move']
          loop
            execute format(
              'create trigger take_write_slot before insert or update or delete on %I '
                'execute function take_write_slot()',
              name);
          end loop;
        end $$
        """,
    ),

    // What a count had added to some carts before it was taken back, and the laundry's newest count
    // at each of those times. It has arrays for the same reason as earlier_estimate. An earlier
    // count is taken to have come after all of the laundry's so far.
    db.step(
      "create_undone_revision",
      """
        alter table hotel_count add last_laundry_count bigint not null default last_laundry_count();
        create table undone_revision (
          hotel_id bigint not null references hotel,
          count_id bigint not null,
          item_id bigint not null references item,
          made_since bigint not null,
          undone_since bigint not null default last_laundry_count(),
          cart_ids bigint[] not null,
          gained bigint[] not null,
          primary key (hotel_id, count_id, item_id));
        create trigger take_write_slot before insert or update or delete on undone_revision
          execute function take_write_slot()
        """,
    ).block_rollback(),
  ]
}
