# The database today

src/database.stet is the history of migrations that led here. To read the SQL of anything below,
search that file for its name. A test in src/database.tests compares this page's tables, columns,
rules and checks with a real database.

## Tables

| Table | Columns | A row is |
|-|-|-|
| `account` | id, name, role, hotel_id, token_hash | Someone who may call the service |
| `cart` | id, hotel_id, kind, damp_grams, occupied_rooms, recorded_by, recorded_at, count_id, taken_back_by, taken_back_at, last_laundry_count, sorted_by, sorted_at, corrected_by, corrected_at, entered_damp_grams, entered_occupied_rooms | A dirty cart or a delivery. It's open until it has a `count_id` |
| `cart_line` | hotel_id, cart_id, item_id, first_pieces, pieces, sorted_pieces, is_added_by_sort | One item in a cart |
| `charge` | settlement_id, item_id, hotel_id, used, lost_pieces, wear, loss | What one hotel paid for a settled item |
| `count_line` | hotel_id, count_id, item_id, on_books, in_closets, in_use, correction, missing, brought_in, already_charged_for, damp_centigrams | One item in a hotel's count, and what that changed |
| `earlier_estimate` | hotel_id, count_id, item_id, closed_by, cart_ids, pieces | What some carts held of an item before a recount (src/revisions.stet) |
| `holding` | hotel_id, item_id, per_room, damp_percent, par, held, missing, charged_for, from_carts, carts_gained | A hotel's settings and books for one item |
| `hotel` | id, name, tolerance_percent | A hotel |
| `hotel_count` | id, hotel_id, recorded_by, recorded_at, repeats, cart_grams, tolerance_percent, last_laundry_count | A hotel's count, and what it went by (src/count_basis.stet) |
| `item` | id, name, dry_grams, rated_washes, laundry_par, in_pool, at_laundry | A kind of linen, with the pool's and the laundry's books |
| `laundry_record` | id, kind, item_id, pieces, recorded_by, recorded_at, on_books | A wash, a discard or a count at the laundry |
| `purchase` | id, item_id, pieces, cost, recorded_by, recorded_at, settlement_id, last_laundry_count | Replacements of one item |
| `settled_item` | settlement_id, item_id, pieces, cost | A settlement's purchases of one item |
| `settlement` | id, recorded_by, recorded_at | A sharing of costs |
| `sort_move` | hotel_id, cart_id, item_id, last_laundry_count, pieces | What a cart's sorts and corrections moved (src/cart_moves.stet) |
| `undone_revision` | hotel_id, count_id, item_id, made_since, undone_since, cart_ids, gained | What a count moved before it was taken back (src/cart_moves.stet) |
| `write_slot` | id | A row that writers update, so that a count can make them wait |

The trigger `take_write_slot` is on each of these but the last. The functions `total_cart_lines` and
`take_back_cart_lines` keep two totals of a hotel's carts, which only the rules read: `from_carts` is
the pieces delivered less those sent away, and `carts_gained` is what counts have added. One more,
`delete_cart_lines`, is left from when a cart could be deleted, and changes nothing now.

## Rules and checks

A rule is checked before each commit, and a check as a row is written. Keys, and the checks that keep
an amount from being negative, aren't listed.

| Name | What holds |
|-|-|
| **The pool** | |
| `every_piece_has_a_place` | An item's total is what the laundry and the hotels hold together |
| `pool_follows_its_records` | It's also the purchases, less the discards, plus what all counts found |
| `item_quota` | There are at most 100 items |
| `hotel_quota` | There are at most 100 hotels |
| `housekeeper_has_hotel` | A housekeeper belongs to a hotel, and nobody else does |
| `admin_has_no_stored_token` | Account 1's token is only a setting |
| **The laundry** | |
| `laundry_count_sets_its_books` | After its count, its books say what was counted |
| `count_has_books` | Its counts save what the books said, and its other records don't |
| `laundry_count_is_final` | What it counted can't be updated |
| `laundry_record_keeps_its_place` | A record keeps its id, kind, item, author and date |
| **Carts** | |
| `hotel_follows_its_records` | A hotel holds its deliveries, less its dirty carts, plus what its counts found |
| `dirty_cart_is_weighed` | A dirty cart has a weight, and a delivery has none |
| `cart_keeps_its_kind` | A cart stays dirty or clean |
| `cart_is_kept` | A cart can't be deleted |
| `cart_keeps_its_entered_figures` | The weight and rooms that it was first entered with stay on record |
| `correction_is_complete` | A corrected cart has those figures, and who corrected it and when |
| `taking_back_is_signed` | A cart that's taken back has who did that and when |
| `taken_back_cart_is_final` | It can't be updated afterward |
| `taken_back_cart_is_not_counted` | No count closes it |
| `sort_is_signed` | A sorted cart has who sorted it and when |
| `sorted_cart_is_dirty_and_stands` | It's dirty, and isn't taken back |
| `sorted_line_holds_its_sort` | Its lines hold the pieces that were saved as its sort |
| **Hotels' counts** | |
| `count_sets_the_books` | After a count, the hotel's books say what was counted |
| `count_is_explained` | A count's line explains its whole difference from the books |
| `count_is_final` | It can't be updated |
| `only_counts_confirm_loss` | A hotel's confirmed loss is the sum of what its counts found |
| `only_counts_revise_carts` | Apart from sorts, its carts have gained over their `first_pieces` what its counts corrected them by |
| `count_can_be_undone_and_spares_sorts_2` | A new count's correction is what its own unsorted carts gained, and a recount's is what such carts gained over the estimates that it saved |
| **Charges** | |
| `charges_add_up` | A settlement's charges for an item add up to its purchases of that |
| `wear_is_divided_by_use` | Each charge's wear is within a cent of its share of the use that the charges report |
| `wear_needs_use` | There's no wear without use |
| `loss_is_charged_at_cost` | Its loss is within a cent of what those pieces cost |
| `loss_needs_pieces` | There's no loss without lost pieces |
| `only_confirmed_loss_is_charged` | The pieces that a hotel has been charged for never rise above its confirmed loss |
| `lost_pieces_are_charged_once` | They're the sum of those in its charges |
| `charged_loss_keeps_its_count` | A count can't be deleted if a charge rests on it |
| `purchase_is_settled_once` | A settled purchase can't be updated |
| `charge_is_final` | A charge can't be updated |
| `charge_is_kept` | A charge can't be deleted |
