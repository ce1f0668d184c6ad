// Who is calling, and which rows they may reach. A statement takes each table from one of these
// functions.

import error
import json { Json }
import keys
import sql { Everyone, Row, Writable }
import server/auth
import server/db { Tx }
import server/http { SignedIn, Staff }
import server/row_ids { Id }
import server/tables
import server/verbs

// ## Callers

// In order of rank, since the library knows a role by its number.
pub type Role = housekeeper | laundry | controller
pub Role is Json
pub Role is Row

// The first controller, whom a migration adds.
pub const admin_id = 1

// Who holds the token that a request came with.
pub type Holder { account_id: Int, token_hash: [u8; 32]? }

fn Holder.name(self) -> Text { "{@account_id}" }

data TokenOwner is Row { id: Int, role: Role }

// The admin's token is a setting. Every other is stored, as its hash.
pub fn sign_in(request: http.SignInRequest, admin_token: keys.Key) -> auth.SignIn<Holder> {
  proof = auth.verify_key("ADMIN_TOKEN", request.bearer(), admin_token) catch e {
    return auth.key_unavailable(e)
  }

  if proof is not none {
    return auth.by_proof_lookup_with_id(
      proof,
      _ => :found(Holder { account_id: admin_id, token_hash: none }, Int(Role.controller)),
      holder => holder.name(),
    )
  }

  auth.by_hash_with_id(
    request.bearer(),
    hash => {
      owner = Accounts.whole().find_by_token<TokenOwner>("token_hash", hash) else return :unknown
      :found(Holder { account_id: owner.id, token_hash: hash }, Int(owner.role))
    },
    holder => holder.name(),
  )
}

// A token can end while its request's body is on the way, so this checks it again in the request's
// own transaction.
fn Holder.current_account(self, edit tx: Tx) -> Int {
  hash = @token_hash else return @account_id
  tx.one<Int>("select id from {Accounts.rows()} where id = {@account_id} and token_hash = {hash}")
    else fail error.new(401, "That token has been replaced or withdrawn.", code: "token_ended")
}

// Anyone who has an account.
pub check Member {}

pub Member is verbs.Caller<Holder> {
  checks = ["current token"]

  fn admit(take by: SignedIn<Holder>, _given: (), edit tx: Tx) -> Member {
    _ = by.id.current_account(edit tx)
    Member {}
  }
}

// The laundry's staff, or a controller.
pub check Launderer { pub readonly account_id: Int }

pub Launderer is verbs.Caller<Holder> {
  checks = ["current token"]
  role = Int(Role.laundry)

  fn admit(take by: SignedIn<Holder>, _given: (), edit tx: Tx) -> Launderer {
    Launderer { account_id: by.id.current_account(edit tx) }
  }
}

pub check Controller { pub readonly account_id: Int }

pub Controller is verbs.Caller<Holder> {
  checks = ["current token"]

  fn admit(take by: Staff<Holder>, _given: (), edit tx: Tx) -> Controller {
    Controller { account_id: by.id.current_account(edit tx) }
  }
}

// Someone who may act for the hotel in the path: one of its housekeepers, or a controller. The
// laundry is only let in to sort a cart.
pub check AtHotel { pub readonly hotel_id: Int, pub readonly account_id: Int, role: Role }

// A delivery is the evidence of what a hotel answers for, so it can't deny someone else's.
pub fn AtHotel.may_take_back_delivery(self, recorded_by: Int) -> Bool {
  @role == :controller or @account_id == recorded_by
}

data HotelInPath { hotel: Int }

pub AtHotel is verbs.Caller<Holder> {
  checks = ["current token", "housekeeper of the hotel, or controller"]

  fn admit(take by: SignedIn<Holder>, given: HotelInPath, edit tx: Tx) -> AtHotel {
    account_id = by.id.current_account(edit tx)
    enter_hotel(edit tx, account_id, given.hotel)
  }
}

// For a hotel's routes that only a controller may call.
pub fn controller_at(controller: Controller, edit tx: Tx, hotel: Int) -> AtHotel {
  enter_hotel(edit tx, controller.account_id, hotel)
}

// Lets the laundry in to the hotel that sent a dirty cart. It may be shown little of what that
// reaches, so package.stet says which module may call this.
pub fn launderer_at_cart(by: Launderer, edit tx: Tx, cart_id: Int) -> AtHotel {
  hotel_id = error.found(
    tx.one<Int>("select hotel_id from {Carts.rows()} where id = {cart_id} and kind = 'dirty'")
  )

  AtHotel { hotel_id, account_id: by.account_id, role: :laundry }
}

// Another hotel gets 404, as if it didn't exist.
fn enter_hotel(edit tx: Tx, account_id: Int, hotel: Int) -> AtHotel {
  role = error.found(tx.one<Role>("""
    select role from {Hotels.rows()}, {Accounts.rows()}
    where hotel.id = {hotel} and account.id = {account_id}
      and (account.hotel_id = hotel.id or account.role = {Role.controller})
    """))

  AtHotel { hotel_id: hotel, account_id, role }
}

// ## The pool's tables

pub type Items {}
Items is tables.Shared { name = "item" }

pub Items is row_ids.Table {
  Key = Int
  fn column() -> row_ids.Column { Items.whole().ids_in("id") }
}

pub fn items() -> sql.Rows<Items> { Items.rows().read_only() }

// An item's row has the pool's total, so package.stet says which modules may call this.
pub fn writable_items() -> Writable<Items, Everyone> { Items.rows() }

pub type Hotels {}
Hotels is tables.Shared { name = "hotel" }

pub Hotels is row_ids.Table {
  Key = Int
  fn column() -> row_ids.Column { Hotels.whole().ids_in("id") }
}

pub fn hotels(_: Controller) -> Writable<Hotels, Everyone> { Hotels.rows() }

pub fn hotel(at: AtHotel) -> sql.Rows<Hotels> {
  Hotels.rows().where("id = {at.hotel_id}").read_only()
}

pub type Accounts {}
Accounts is tables.Shared { name = "account" }

pub fn accounts(_: Controller) -> Writable<Accounts, Everyone> { Accounts.rows() }

pub type LaundryRecords {}
LaundryRecords is tables.Shared { name = "laundry_record" }

pub fn laundry_records(_: Launderer) -> Writable<LaundryRecords, Everyone> { LaundryRecords.rows() }

pub fn all_laundry_records(_: Controller) -> sql.Rows<LaundryRecords> {
  LaundryRecords.rows().read_only()
}

// These say what the laundry's books held, so package.stet says which module may call this.
pub fn laundry_counts() -> Writable<LaundryRecords, Everyone> {
  LaundryRecords.rows().where("kind = 'count'")
}

pub type Purchases {}
Purchases is tables.Shared { name = "purchase" }

pub fn purchases(_: Controller) -> Writable<Purchases, Everyone> { Purchases.rows() }

pub type Settlements {}
Settlements is tables.Shared { name = "settlement" }

pub fn settlements(_: Controller) -> Writable<Settlements, Everyone> { Settlements.rows() }

pub type SettledItems {}
SettledItems is tables.Shared { name = "settled_item" }

pub fn settled_items(_: Controller) -> Writable<SettledItems, Everyone> { SettledItems.rows() }

pub type Charges {}
Charges is tables.Shared { name = "charge" }

pub fn charges(_: Controller) -> Writable<Charges, Everyone> { Charges.rows() }

pub type WriteSlots {}
WriteSlots is tables.Shared { name = "write_slot" }

// Locking these stops the whole pool, so package.stet says which module may call this.
pub fn write_slots() -> Writable<WriteSlots, Everyone> { WriteSlots.rows() }

// ## A hotel's tables

pub type Holdings {}

Holdings is tables.Shared {
  name = "holding"
  fixed = ["hotel_id", "item_id", "from_carts", "carts_gained"]
}

pub fn holdings(at: AtHotel) -> Writable<Holdings, Everyone> {
  Holdings.rows().restrict_to("hotel_id = {at.hotel_id}")
}

pub fn all_holdings(_: Controller) -> Writable<Holdings, Everyone> { Holdings.rows() }

pub type Carts {}

Carts is tables.Shared {
  name = "cart"
  fixed = ["hotel_id"]
}

// A cart that was taken back stays on record, but counts for nothing. So these two leave it out.
pub fn carts(at: AtHotel) -> Writable<Carts, Everyone> {
  Carts.rows().restrict_to("hotel_id = {at.hotel_id}").where("taken_back_at is null")
}

pub fn all_carts(_: Controller) -> sql.Rows<Carts> {
  Carts.rows().where("taken_back_at is null").read_only()
}

pub fn carts_on_record(at: AtHotel) -> sql.Rows<Carts> {
  Carts.rows().where("hotel_id = {at.hotel_id}").read_only()
}

pub fn all_carts_on_record(_: Controller) -> sql.Rows<Carts> { Carts.rows().read_only() }

pub type CartLines {}

CartLines is tables.Shared {
  name = "cart_line"
  fixed = ["hotel_id", "first_pieces"]
}

pub fn cart_lines(at: AtHotel) -> Writable<CartLines, Everyone> {
  CartLines.rows().restrict_to("hotel_id = {at.hotel_id}")
}

pub fn all_cart_lines(_: Controller) -> sql.Rows<CartLines> { CartLines.rows().read_only() }

// This and undone_revision hold the carts' moves, so package.stet leaves both to src/cart_moves.
pub type SortMoves {}

SortMoves is tables.Shared {
  name = "sort_move"
  fixed = ["hotel_id"]
}

pub fn sort_moves(at: AtHotel) -> Writable<SortMoves, Everyone> {
  SortMoves.rows().restrict_to("hotel_id = {at.hotel_id}")
}

pub type UndoneRevisions {}

UndoneRevisions is tables.Shared {
  name = "undone_revision"
  fixed = ["hotel_id"]
}

pub fn undone_revisions(at: AtHotel) -> Writable<UndoneRevisions, Everyone> {
  UndoneRevisions.rows().restrict_to("hotel_id = {at.hotel_id}")
}

pub type EarlierEstimates {}

EarlierEstimates is tables.Shared {
  name = "earlier_estimate"
  fixed = ["hotel_id"]
}

pub fn earlier_estimates(at: AtHotel) -> Writable<EarlierEstimates, Everyone> {
  EarlierEstimates.rows().restrict_to("hotel_id = {at.hotel_id}")
}

pub type Counts {}

Counts is tables.Shared {
  name = "hotel_count"
  fixed = ["hotel_id"]
}

pub fn counts(at: AtHotel) -> Writable<Counts, Everyone> {
  Counts.rows().restrict_to("hotel_id = {at.hotel_id}")
}

pub fn all_counts(_: Controller) -> sql.Rows<Counts> { Counts.rows().read_only() }

pub type CountLines {}

CountLines is tables.Shared {
  name = "count_line"
  fixed = ["hotel_id"]
}

pub fn count_lines(at: AtHotel) -> Writable<CountLines, Everyone> {
  CountLines.rows().restrict_to("hotel_id = {at.hotel_id}")
}

pub fn all_count_lines(_: Controller) -> sql.Rows<CountLines> { CountLines.rows().read_only() }

// ## What the laundry is shown of the hotels' tables

pub data CartToSort {
  id: Int,
  hotel_id: Id<Hotels>,
  hotel_name: Text,
  damp_grams: Int?,  // Only a delivery has none.
  recorded_at: Moment,
  sorted_by: Int?,
  sorted_at: Moment?,
}

pub CartToSort is Json
pub CartToSort is Row

// The dirty carts that are neither taken back nor closed by a count.
pub fn carts_to_sort(_: Launderer) -> sql.Rows<CartToSort> {
  """
    select cart.id, hotel_id, name as hotel_name, damp_grams, recorded_at, sorted_by, sorted_at
    from {Carts.rows()} join {Hotels.rows()} on hotel.id = hotel_id
    where kind = 'dirty' and count_id is null and taken_back_at is null
    """
}

pub data SortedLine { hotel_id: Int, cart_id: Int, item_id: Int, pieces: Int }
pub SortedLine is Row

pub fn sorted_lines(_: Launderer) -> sql.Rows<SortedLine> {
  "select hotel_id, cart_id, item_id, pieces from {CartLines.rows()} where sorted_pieces > 0"
}
