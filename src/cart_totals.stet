// Totals of all the hotels' carts, for the reports and the charges.
import sql { Row }
import ./access { Controller }
import ./carts { Kind }

pub data Use { hotel_id: Int, item_id: Int, used: Int, sorted: Int }
pub Use is Row

// How many pieces of each item each hotel has sent away dirty, in the period that ends now, and
// how many of those were in sorted carts.
pub fn use_over(controller: Controller, period: Duration) -> sql.Rows<Use> {
  """
    select cart.hotel_id, item_id, sum(pieces)::bigint as used,
      coalesce(sum(sorted_pieces), 0)::bigint as sorted
    from {access.all_carts(controller)} join {access.all_cart_lines(controller)}
      on cart_line.hotel_id = cart.hotel_id and cart_id = cart.id
    where kind = {Kind.dirty} and recorded_at > now() - {period}
    group by cart.hotel_id, item_id
    """
}

pub data TakenBack { hotel_id: Int, item_id: Int, pieces: Int }
pub TakenBack is Row

// The pieces of each item in each hotel's deliveries that were taken back, in the period that ends
// now.
pub fn deliveries_taken_back(controller: Controller, period: Duration) -> sql.Rows<TakenBack> {
  """
    select cart.hotel_id, item_id, sum(pieces)::bigint as pieces
    from {access.all_carts_on_record(controller)} join {access.all_cart_lines(controller)}
      on cart_line.hotel_id = cart.hotel_id and cart_id = cart.id
    where kind = {Kind.clean} and taken_back_at > now() - {period}
    group by cart.hotel_id, item_id
    """
}
