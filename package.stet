stet 55 sha384:26ddffcae810c9e652173bd82c143449b901fbec22662ef3d37be99e9c436ea6b13803723d2f2c6d0cbd96cded67af8a

// All that this program may access. If its code needs more, stet check says what to add.
limits src/main.stet
  may listen on ($HOST or 127.0.0.1):($PORT or 8080)
  may connect to $DATABASE_URL

  // One file says which rows a statement can reach. Plain SQL can reach any (stet doc POSTGRES).
  only src/access may use server/tables
  nobody may use db.unchecked

  // Only these change how many pieces the pool has. So entering or revising a cart can't.
  only src/items, src/stock may use src/access.writable_items
  only src/counts may use src/stock.add_at_hotel
  only src/laundry, src/purchases may use src/stock.add_at_laundry, src/stock.correct_at_laundry
  only src/cart_moves may use src/stock.take_back_move
  only src/stock may use src/access.laundry_counts

  // One module makes the carts' moves, and knows how they're saved.
  only src/cart_moves may use src/stock.move_to_laundry
  only src/cart_moves may use src/access.sort_moves, src/access.undone_revisions

  // Only a count makes everyone else wait.
  only src/counts may use src/access.write_slots

  // The laundry reaches a hotel's tables only to sort a cart.
  only src/sorts may use src/access.launderer_at_cart

  // These callers trust the token that a request began with. Those in src/access check it again.
  nobody may use http.SignedIn.admit, http.IfSignedIn.admit, verbs.HasRole.admit
  nobody may use http.Staff.admit, http.MaybeStaff.admit
