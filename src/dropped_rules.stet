// Rules that later migrations dropped, so none of them holds today. They've run on databases that
// are in use, so src/database still lists them, and they can't be edited.
import server/db_rules

// `laundry_record_keeps_its_place` and `laundry_count_is_final` replaced this.
pub const laundry_record_is_final =
  db_rules.on_update("laundry_record_is_final", "laundry_record", "false")

// These three are earlier versions of `count_can_be_undone_and_spares_sorts_2`.

pub const count_revises_its_own_carts = db_rules.on_insert(
  "count_revises_its_own_carts",
  "count_line",
  """
    new.correction = 0 or new.correction = (
      select sum(line.pieces - line.first_pieces)
      from cart join cart_line line on line.hotel_id = cart.hotel_id and line.cart_id = cart.id
      where cart.hotel_id = new.hotel_id and cart.count_id = new.count_id
        and cart.kind = 'dirty' and line.item_id = new.item_id)
    """,
)

pub const count_can_be_undone = db_rules.on_insert(
  "count_can_be_undone",
  "count_line",
  """
    new.correction = 0 or new.correction = (
      select sum(line.pieces) - coalesce(
        (select sum(coalesce(saved.pieces, 0))
          from earlier_estimate earlier, unnest(earlier.pieces) saved (pieces)
          where earlier.hotel_id = new.hotel_id and earlier.count_id = new.count_id
            and earlier.item_id = new.item_id),
        sum(line.first_pieces))
      from cart join cart_line line on line.hotel_id = cart.hotel_id and line.cart_id = cart.id
      where cart.hotel_id = new.hotel_id and cart.kind = 'dirty' and line.item_id = new.item_id
        and cart.count_id = coalesce(
          (select closed_by from earlier_estimate earlier
            where earlier.hotel_id = new.hotel_id and earlier.count_id = new.count_id
              and earlier.item_id = new.item_id),
          new.count_id))
    """,
)

pub const count_can_be_undone_and_spares_sorts = db_rules.on_insert(
  "count_can_be_undone_and_spares_sorts",
  "count_line",
  """
    new.correction = 0 or new.correction = (
      select sum(line.pieces) - coalesce(
        (select sum(coalesce(saved.pieces, 0))
          from earlier_estimate earlier, unnest(earlier.pieces) saved (pieces)
          where earlier.hotel_id = new.hotel_id and earlier.count_id = new.count_id
            and earlier.item_id = new.item_id),
        sum(line.first_pieces))
      from cart join cart_line line on line.hotel_id = cart.hotel_id and line.cart_id = cart.id
      where cart.hotel_id = new.hotel_id and cart.kind = 'dirty' and cart.sorted_at is null
        and line.item_id = new.item_id
        and cart.count_id = coalesce(
          (select closed_by from earlier_estimate earlier
            where earlier.hotel_id = new.hotel_id and earlier.count_id = new.count_id
              and earlier.item_id = new.item_id),
          new.count_id))
    """,
)
