// Dirty carts that the laundry counts by hand as it sorts them.
import server/db { Page }
import server/http
import server/owned
import server/verbs { Verbs }
import ./access { CartToSort, Holder, Launderer }

pub fn add_routes(edit router: http.Router<Holder>) {
  router.read("GET /laundry/carts", list_carts)
}

data Filter is http.Query { hotel_id: Int? }

fn list_carts(by: Launderer, filter: Filter, paging: owned.Wanted<100>) -> Page<CartToSort> {
  var open = access.carts_to_sort(by)
  if filter.hotel_id is some(hotel_id) { open = open.where("hotel_id = {hotel_id}") }
  db.page<CartToSort>(open, "id desc", paging.page())
}
