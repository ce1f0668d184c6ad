// Takes random steps on the server and in a plain ledger, and compares them after each. The ledger
// keeps no totals, and works out each from its records. It calls the proved calculations, so what's
// tested is the SQL that feeds them and saves their results, and that no fair request is refused.
// It has its own arithmetic for sorts and samples, and its own idea of a recount and of each
// refusal. Keep it so: a slip in code that it shared with the server would change both.
import json
import keys
import random
import server/scenarios { Reply }
import ./rules/charges { Charge, Party }
import ./rules/estimate { DirtyCart, Usage }
import ./rules/reconcile { Finding, Load, Tally }
import ./scene {
  Hotel, admin, at_laundry, buy, in_pool, open_pool, pieces_of, sort_as, stocked_hotel, with_server,
}
import ./units { Money, Rate, Tolerance }

with scenarios, Keys, keys.KeyChecks = scene.fake_keys()

// Hotels and items go by their positions here, which are 1 less than their ids.
const both = [0, 1]
const dry_grams = [800, 400]

const admin_id = 1

// What a controller has set for a hotel.
data Settings { tolerance: Tolerance, usages: List<Usage> }

data Cart {
  id: Int,
  hotel: Int,
  step: Int,
  day: Int,
  grams: Int,  // 0 if it's clean
  rooms: Int,
  first_pieces: List<Int>,
  pieces: List<Int>,
  count_id: Int? = none,
  entered_by: Int,
  is_sorted: Bool = false,
  entered_as: DirtyCart?,
  corrected_by: Int? = none,
}

fn Cart.is_dirty(self) -> Bool { @grams > 0 }

// What a cart gained when it was corrected, sorted or counted, or a sort or a count was taken back.
data CartChange { cart_id: Int, step: Int, gained: List<Int> }

data TakenBack { cart: Cart, by: Int, day: Int }

// How things stood when a hotel was counted. A recount puts other figures in its tallies.
data Occasion {
  count_id: Int,
  cart_ids: List<Int>,  // the carts that it can revise
  tallies: List<Tally>,
  grams: Int,
  tolerance: Tolerance,
  delivered_before: List<Int>,
}

data Count {
  id: Int,
  hotel: Int,
  occasion: Occasion,
  found: List<Finding>,  // for a recount, what it changed
  paid_before: List<Int>,
  could_revise: List<Cart>,  // as they were just before it
}

data Purchase { id: Int, step: Int, item: Int, pieces: Int, cents: Int, is_settled: Bool = false }
data Discard { id: Int, step: Int, item: Int, pieces: Int }
data LaundryCount { step: Int = 0, pieces: Int }
data Bill { hotel: Int, item: Int, used: Int, charge: Charge }

data Ledger {
  hotels: List<Hotel>,
  settings: Map<Int, Settings> = Map(),
  day: Int = 0,
  step: Int = 0,
  carts: List<Cart> = [],
  taken_back: List<TakenBack> = [],  // These are shown, but count for nothing.
  revisions: List<CartChange> = [],  // by sorts and counts
  cart_corrections: List<CartChange> = [],
  counts: List<Count> = [],
  purchases: List<Purchase> = [],
  discards: List<Discard> = [],
  last_at_laundry: List<LaundryCount> = [
    LaundryCount { pieces: 1_000 },
    LaundryCount { pieces: 2_000 },
  ],
  bills: List<Bill> = [],
}

// ## What the records add up to

fn Ledger.findings(self, hotel: Int, item: Int) -> List<Finding> {
  @counts.filter(count => count.hotel == hotel).map(count => count.found[item])
}

fn Ledger.gained_by_counts(self, hotel: Int, item: Int) -> Int {
  @findings(hotel, item).sum(found => found.brought_in - found.missing)
}

fn Ledger.held(self, hotel: Int, item: Int) -> Int {
  own = @carts.filter(cart => cart.hotel == hotel)
  own.sum(cart => if cart.is_dirty() { -cart.pieces[item] } else { cart.pieces[item] })
    + @gained_by_counts(hotel, item)
}

// The laundry has what it last counted, and what has come and gone since.
fn Ledger.at_laundry(self, item: Int) -> Int {
  last = @last_at_laundry[item]
  bought = @purchases.filter(purchase => purchase.item == item and purchase.step > last.step)
  discarded = @discards.filter(discard => discard.item == item and discard.step > last.step)
  carts = @carts.filter(cart => cart.step > last.step)
  revisions = @revisions.filter(change => {
    change.step > last.step and @carts.any(cart => cart.id == change.cart_id)
  })

  // A newer cart is as if it had had its corrected estimate from the start. For one that the
  // laundry has counted, that would change the pool's total.
  late_corrections = @cart_corrections.filter(change => {
    change.step > last.step
      and @carts.any(cart => cart.id == change.cart_id and cart.step < last.step)
  })

  last.pieces
    + (revisions + late_corrections).sum(change => change.gained[item])
    + bought.sum(purchase => purchase.pieces)
    - discarded.sum(discard => discard.pieces)
    + carts.sum(cart => if cart.is_dirty() { cart.first_pieces[item] } else { -cart.pieces[item] })
}

fn Ledger.in_pool(self, item: Int) -> Int {
  @at_laundry(item) + both.sum(hotel => @held(hotel, item))
}

fn Ledger.paid_for(self, hotel: Int, item: Int) -> Int {
  @bills
    .filter(bill => bill.hotel == hotel and bill.item == item)
    .sum(bill => bill.charge.lost_pieces)
}

fn Ledger.lost(self, hotel: Int, item: Int) -> Int {
  @findings(hotel, item).sum(found => found.missing)
}

fn Ledger.sent_in_year(self, hotel: Int) -> List<Cart> {
  @carts.filter(cart => cart.hotel == hotel and cart.is_dirty() and @day - cart.day < 365)
}

fn Ledger.party(self, hotel: Int, item: Int) -> Party {
  Party {
    used: @sent_in_year(hotel).sum(cart => cart.pieces[item]),
    unpaid_loss: max(@lost(hotel, item) - @paid_for(hotel, item), 0),
  }
}

fn Ledger.draft(self) -> List<Bill> {
  var bills = List<Bill>()
  for item in both {
    waiting = @purchases.filter(purchase => purchase.item == item and not purchase.is_settled)
    if waiting.is_empty() { continue }
    parties = both.map(hotel => @party(hotel, item))
    divided = charges.divide(
      waiting.sum(each => each.cents),
      waiting.sum(each => each.pieces),
      parties,
    ) else continue
    for hotel in both {
      bills.push(Bill { hotel, item, used: parties[hotel].used, charge: divided[hotel] })
    }
  }

  bills
}

fn Ledger.deliveries_taken_back(self, hotel: Int, item: Int) -> Int {
  @taken_back
    .filter(each => each.cart.hotel == hotel and not each.cart.is_dirty() and @day - each.day < 365)
    .sum(each => each.cart.pieces[item])
}

// Its dirty carts that no count has closed, oldest first.
fn Ledger.open_carts(self, hotel: Int) -> List<Cart> {
  @carts.filter(cart => cart.hotel == hotel and cart.is_dirty() and cart.count_id is none)
}

// Every cart that was ever entered for a hotel, newest first.
fn Ledger.listed(self, hotel: Int) -> List<Cart> {
  entered = @carts + @taken_back.map(each => each.cart)
  entered.filter(cart => cart.hotel == hotel).sorted_by(cart => -cart.id)
}

// ## Samples

fn Ledger.sample(self, hotel: Int) -> List<Cart> {
  sorted = @carts.filter(cart => cart.hotel == hotel and cart.is_sorted and @day - cart.day < 90)
  if sorted.size < 5 { [] } else { sorted.last_items(20) }
}

fn Ledger.usual_centigrams(self, hotel: Int, pieces: [Int]) -> Int {
  usages = @settings_of(hotel).usages
  both.sum(item => pieces[item] * dry_grams[item] * (100 + usages[item].damp_percent))
}

fn Ledger.estimate_of(self, hotel: Int, cart: DirtyCart) -> List<Int> {
  (sample, settings) = (@sample(hotel), @settings_of(hotel))
  if sample.is_empty() {
    return estimate.pieces_in(cart, settings.usages, settings.tolerance)
      else panic("these rooms use linen")
  }

  // The cart's weight is `top / bottom` grams.
  (grams, rooms) = (sample.sum(each => each.grams), sample.sum(each => each.rooms))
  var top = cart.damp_grams, bottom = 1
  if rooms > 0 {
    (top, bottom) = (3 * cart.damp_grams * rooms + cart.occupied_rooms * grams, 4 * rooms)
    most = cart.damp_grams * (100 + settings.tolerance)
    least = cart.damp_grams * (100 - settings.tolerance)
    if top * 100 > most * bottom { (top, bottom) = (most, 100) }
    if top * 100 < least * bottom { (top, bottom) = (least, 100) }
  }

  both.map(item => {
    top.mul_div(sample.sum(each => each.pieces[item]), bottom * grams, :half_even)
      else panic("these numbers are small")
  })
}

fn Ledger.scaled(self, hotel: Int, grams: Int) -> Int {
  sample = @sample(hotel)
  if sample.is_empty() { return grams }
  (grams * sample.sum(cart => @usual_centigrams(hotel, cart.pieces))).ceil_div(
    100 * sample.sum(cart => cart.grams)
  )
}

// ## Refusals to change a cart

type CartRequest = correct | take_back(account_id: Int) | sort(pieces: List<Int>) | take_back_sort

// A 409 has its case's name as its code.
table Refusal  | status: Int {
  not_found    | 404
  forbidden    | 403
  taken_back   | 409
  counted      | 409
  sorted       | 409
  not_sorted   | 409
  wrong_weight | 409
}

// A request that has several faults is refused for the first of these.
fn Ledger.refusal(self, cart: Cart, request: CartRequest) -> Refusal? {
  if not cart.is_dirty() {
    :take_back(account_id) = request else return :not_found
    if account_id != admin_id and account_id != cart.entered_by { return :forbidden }
  }

  if @taken_back.any(each => each.cart.id == cart.id) { return :taken_back }
  if cart.count_id is not none { return :counted }
  match request {
    :correct | :take_back(_) => if cart.is_sorted { return :sorted }
    :take_back_sort => if not cart.is_sorted { return :not_sorted }
    :sort(pieces) => {
      centigrams = @usual_centigrams(cart.hotel, pieces)
      if 2 * centigrams < 100 * cart.grams or centigrams > 200 * cart.grams { return :wrong_weight }
    }
  }

  none
}

// Expects the reply that a request should get, and returns whether that's a success.
fn Ledger.expect_reply(self, cart: Cart, request: CartRequest, reply: Reply) -> Bool {
  if @refusal(cart, request) is some(refusal) {
    expect reply.status() == refusal.status
    if refusal.status == 409 { expect reply.text_at("code") == refusal.name }
    return false
  }

  expect reply.status() == match request {
    :correct | :sort(_) => 200
    :take_back(_) | :take_back_sort => 204
  }

  true
}

// ## Steps

// Someone who acts for a hotel.
data Actor { account_id: Int, at: Hotel }

// The admin, or the hotel's housekeeper, whose account comes after the laundry's.
fn Ledger.draw_actor(self, hotel: Int, edit rng: random.Rng) -> Actor {
  if rng.below(3) > 0 { return Actor { account_id: hotel + 3, at: @hotels[hotel] } }
  Actor { account_id: admin_id, at: @hotels[hotel].for_controller() }
}

fn Ledger.add_cart(edit self, id: Int, by: Actor, weighed: DirtyCart?, pieces: List<Int>) {
  @carts.push(Cart {
    id,
    hotel: by.at.id - 1,
    step: @step,
    day: @day,
    grams: weighed?.damp_grams else 0,
    rooms: weighed?.occupied_rooms else 0,
    first_pieces: pieces,
    pieces,
    entered_by: by.account_id,
    entered_as: weighed,
  })
}

fn Ledger.settings_of(self, hotel: Int) -> Settings {
  @settings.get(hotel) else panic("each hotel's settings are drawn before the first step")
}

fn Ledger.change_settings(edit self, hotel: Int, edit rng: random.Rng) {
  tolerance = rng.below(15)
  body = json.object().put("name", "{hotel}").put("tolerance_percent", tolerance).finish()
  expect admin().put("/hotels/{hotel + 1}", body).status() == 200

  var usages = List<Usage>()
  for item in both {
    (per_room, damp_percent) = (Rate.units(50 + rng.below(200)), rng.below(60))
    standard = "\{\"per_room\":{per_room},\"damp_percent\":{damp_percent},\"par\":0}"
    expect admin().put("/hotels/{hotel + 1}/items/{item + 1}", standard).status() == 200
    usages.push(Usage { per_room, dry_grams: dry_grams[item], damp_percent })
  }

  @settings[hotel] = Settings { tolerance, usages }
}

fn draw_figures(edit rng: random.Rng) -> DirtyCart {
  DirtyCart { damp_grams: 1 + rng.below(120_000), occupied_rooms: rng.below(60) }
}

fn Ledger.send(edit self, by: Actor, edit rng: random.Rng) {
  cart = draw_figures(edit rng)
  reply = by.at.housekeeper.post("/hotels/{by.at.id}/dirty-carts", json.encode(cart))
  @add_cart(reply.int_at("id"), by, cart, @estimate_of(by.at.id - 1, cart))
}

fn Ledger.correct_cart(edit self, by: Actor, newer_carts: Int, new: DirtyCart) {
  cart = copy (@listed(by.at.id - 1).get(newer_carts) else return)
  reply = by.at.correct_cart(cart.id, new.damp_grams, new.occupied_rooms)
  if not @expect_reply(cart, :correct, reply) { return }

  (pieces, in_pool) = (@estimate_of(cart.hotel, new), both.map(item => @in_pool(item)))
  gained = both.map(item => pieces[item] - cart.pieces[item])
  @cart_corrections.push(CartChange { cart_id: cart.id, step: @step, gained })
  for edit each in @carts {
    if each.id != cart.id { continue }
    each = Cart {
      ..each,
      grams: new.damp_grams,
      rooms: new.occupied_rooms,
      first_pieces: pieces,
      pieces,
      corrected_by: by.account_id,
    }
  }

  expect both.map(item => @in_pool(item)) == in_pool
}

// Sorts one of a hotel's carts as up to twice its estimate.
fn Ledger.sort(edit self, hotel: Int, newer_carts: Int, edit rng: random.Rng) {
  cart = copy (@listed(hotel).get(newer_carts) else return)
  var pieces = cart.first_pieces
  for item in both { pieces[item] = rng.below(2 * pieces[item] + 1) }
  pieces[rng.below(2)] += 1
  reply = sort_as(admin(), cart.id, pieces)
  if @expect_reply(cart, :sort(pieces), reply) { @note_sort(cart, pieces, is_sorted: true) }
}

fn Ledger.take_back_sort(edit self, hotel: Int, newer_carts: Int) {
  cart = copy (@listed(hotel).get(newer_carts) else return)
  reply = admin().delete("/laundry/carts/{cart.id}/sort")
  if @expect_reply(cart, :take_back_sort, reply) {
    @note_sort(cart, cart.first_pieces, is_sorted: false)
  }
}

fn Ledger.note_sort(edit self, cart: Cart, pieces: List<Int>, is_sorted: Bool) {
  for edit each in @carts {
    if each.id == cart.id { each = Cart { ..each, pieces, is_sorted } }
  }

  @note_revisions([cart])
}

fn Ledger.receive(edit self, by: Actor, pieces: List<Int>) {
  reply = by.at.receive(pieces[0], pieces[1])
  expect reply.status() == if both.all(item => pieces[item] <= @in_pool(item)) { 201 } else { 409 }
  if reply.status() == 201 { @add_cart(reply.int_at("id"), by, none, pieces) }
}

fn Ledger.delivered(self, hotel: Int, item: Int) -> Int {
  @carts.filter(cart => cart.hotel == hotel and not cart.is_dirty()).sum(cart => cart.pieces[item])
}

// If the hotel has sent no dirty cart since its last count, sorted or not, this one is a recount,
// and has the same occasion.
fn Ledger.occasion_of(self, hotel: Int, count_id: Int) -> Occasion {
  open = @open_carts(hotel)
  if open.is_empty() and @counts.last_where(count => count.hotel == hotel) is some(last) {
    return last.occasion
  }

  (revisable, settings) = (open.filter(cart => not cart.is_sorted), @settings_of(hotel))
  tallies = both.map(item => Tally {
    on_books: @held(hotel, item),
    counted: 0,
    in_carts: revisable.sum(cart => cart.pieces[item]),
    damp_centigrams: dry_grams[item] * (100 + settings.usages[item].damp_percent),
    unpaid_loss: @party(hotel, item).unpaid_loss,
    is_first_count: @findings(hotel, item).is_empty(),
  })

  Occasion {
    count_id,
    cart_ids: revisable.map(cart => cart.id),
    tallies,
    grams: @scaled(hotel, revisable.sum(cart => cart.grams)),
    tolerance: settings.tolerance,
    delivered_before: both.map(item => @delivered(hotel, item)),
  }
}

// Notes what some carts have gained since they were as in `before`.
fn Ledger.note_revisions(edit self, before: [Cart]) {
  for was in before {
    cart = @carts.first_where(each => each.id == was.id) else panic("a revised cart stands")
    gained = both.map(item => cart.pieces[item] - was.pieces[item])
    @revisions.push(CartChange { cart_id: was.id, step: @step, gained })
  }
}

fn Ledger.count(edit self, hotel: Int, counted: List<Int>) {
  reply = @hotels[hotel].count_items(counted)
  id = reply.int_at("id")
  occasion = @occasion_of(hotel, id)
  revisable = @carts.filter(cart => occasion.cart_ids.has(cart.id))
  tallies = both.map(item => {
    delivered_since = @delivered(hotel, item) - occasion.delivered_before[item]
    then = occasion.tallies[item]
    Tally { ..then, on_books: then.on_books + delivered_since, counted: counted[item] }
  })

  in_all = reconcile.findings(tallies, occasion.grams, occasion.tolerance)
  for edit cart in @carts {
    if cart.hotel == hotel and cart.count_id is none { cart.count_id = id }
    position = revisable.find_where(each => each.id == cart.id) else continue
    for item in both {
      loads =
        revisable.map(each => Load { cart_grams: each.grams, pieces: each.first_pieces[item] })
      cart.pieces[item] = reconcile.revised(loads, in_all[item].correction)[position]
    }
  }

  @note_revisions(revisable)
  replaced = @counts.filter(count => count.occasion.count_id == occasion.count_id)
  found = both.map(item => Finding {
    correction: in_all[item].correction - replaced.sum(count => count.found[item].correction),
    missing: in_all[item].missing - replaced.sum(count => count.found[item].missing),
    brought_in: in_all[item].brought_in - replaced.sum(count => count.found[item].brought_in),
  })

  for item in both {
    expect ["correction", "missing", "brought_in"].map(
      field => reply.int_at("lines.{item}.{field}")
    ) == [found[item].correction, found[item].missing, found[item].brought_in]
  }

  paid_before = both.map(item => @paid_for(hotel, item))
  @counts.push(Count { id, hotel, occasion, found, paid_before, could_revise: revisable })
  expect both.map(item => @held(hotel, item)) == counted
}

fn Ledger.count_near_books(edit self, hotel: Int, edit rng: random.Rng) {
  @count(hotel, both.map(item => max(@held(hotel, item) - 30 + rng.below(45), 0)))
}

fn Ledger.take_back_cart(edit self, by: Actor, newer_carts: Int) {
  cart = @listed(by.at.id - 1).get(newer_carts) else return
  if @expect_reply(cart, :take_back(by.account_id), by.at.take_back_cart(cart.id)) {
    @carts.retain(each => each.id != cart.id)
    @taken_back.push(TakenBack { cart, by: by.account_id, day: @day })
  }
}

fn Ledger.take_back_count(edit self, hotel: Int) {
  at = @counts.find_last_where(count => count.hotel == hotel) else return
  count = copy @counts[at]
  backs_a_charge = both.any(item => {
    lost_without_it = @lost(hotel, item) - count.found[item].missing
    @paid_for(hotel, item) > max(count.paid_before[item], lost_without_it)
  })

  status = @hotels[hotel].take_back_count(count.id).status()
  expect status == if backs_a_charge { 409 } else { 204 }
  if backs_a_charge { return }

  @counts.remove(at)
  revised = @carts.filter(cart => count.occasion.cart_ids.has(cart.id))
  for edit cart in @carts {
    if cart.count_id == count.id { cart.count_id = none }
    if count.could_revise.first_where(each => each.id == cart.id) is some(before) { cart = before }
  }

  @note_revisions(revised)
  @expect_same_carts()
}

fn Ledger.discard(edit self, item: Int, pieces: Int) {
  reply = admin().post("/laundry/discards", pieces_of(item + 1, pieces))
  expect reply.status() == if pieces <= @in_pool(item) { 201 } else { 409 }
  if reply.status() == 201 {
    @discards.push(Discard { id: reply.int_at("id"), step: @step, item, pieces })
  }
}

fn Ledger.correct_discard(edit self, at: Int, pieces: Int) {
  discard = @discards[at]
  is_counted = discard.step < @last_at_laundry[discard.item].step
  fits = is_counted or pieces - discard.pieces <= max(@in_pool(discard.item), 0)
  body = json.object().put("pieces", pieces).finish()
  expect admin().put("/laundry/records/{discard.id}", body).status() == if fits { 200 } else { 409 }
  if fits { @discards[at].pieces = pieces }
}

fn Ledger.take_back_discard(edit self, at: Int) {
  discard = @discards.remove(at)
  expect admin().delete("/laundry/records/{discard.id}").status() == 204
}

fn Ledger.count_laundry(edit self, item: Int, pieces: Int) {
  expect admin().post("/laundry/counts", pieces_of(item + 1, pieces)).status() == 201
  @last_at_laundry[item] = LaundryCount { step: @step, pieces }
}

fn Ledger.buy(edit self, item: Int, pieces: Int, cents: Int) {
  id = scene.buy(item + 1, pieces, "{Money.units(cents)}").int_at("id")
  @purchases.push(Purchase { id, step: @step, item, pieces, cents })
}

fn Ledger.correct_purchase(edit self, at: Int, pieces: Int, cents: Int) {
  edit purchase = @purchases[at]
  body = "\{\"pieces\":{pieces},\"cost\":{Money.units(cents)}}"
  status = admin().put("/purchases/{purchase.id}", body).status()
  expect status == if purchase.is_settled { 409 } else { 200 }
  if status == 200 { purchase = Purchase { ..purchase, pieces, cents } }
}

fn Ledger.take_back_purchase(edit self, at: Int) {
  purchase = @purchases[at]
  status = admin().delete("/purchases/{purchase.id}").status()
  expect status == if purchase.is_settled { 409 } else { 204 }
  if status == 204 { @purchases.remove(at) }
}

fn Ledger.settle(edit self) {
  bills = @draft()
  reply = admin().post("/settlements", "")
  expect reply.status() == if bills.is_empty() { 409 } else { 201 }
  if bills.is_empty() { return }

  expect_charges(admin().get("/settlements/{reply.int_at("id")}"), bills)
  for edit purchase in @purchases {
    if bills.any(bill => bill.item == purchase.item) { purchase.is_settled = true }
  }

  @bills.append(bills)
}

// A mistake comes to light after the laundry has counted the cart.
fn Ledger.correct_cart_late(edit self, by: Actor, item: Int, edit rng: random.Rng) {
  @send(by, edit rng)
  @step += 1
  @count_laundry(item, rng.below(2_000))
  @step += 1
  @correct_cart(by, 0, draw_figures(edit rng))
}

// A cart that shouldn't be there comes to light after the hotel and the laundry have counted.
fn Ledger.take_back_cart_late(edit self, by: Actor, item: Int, edit rng: random.Rng) {
  hotel = by.at.id - 1
  for _ in 0..2 { @send(by, edit rng) }
  @count_near_books(hotel, edit rng)
  @step += 1
  @count_laundry(item, rng.below(2_000))
  @step += 1
  @take_back_count(hotel)
  @take_back_cart(by, rng.below(2))
}

// ## Choosing a step

// A step is drawn in proportion to its weight.
table Step              | weight: Size {
  send                  | 4
  receive               | 3
  correct_cart          | 4
  take_back_cart        | 3
  sort                  | 3
  take_back_sort        | 3
  send_and_sort_several | 2
  count                 | 4
  take_back_count       | 2
  count_laundry         | 2
  discard               | 1
  correct_discard       | 1
  take_back_discard     | 1
  buy                   | 2
  correct_purchase      | 1
  take_back_purchase    | 1
  settle                | 2
  change_settings       | 1
  let_half_a_year_pass  | 1
  correct_cart_late     | 1
  take_back_cart_late   | 1
}

fn draw_step(edit rng: random.Rng) -> Step {
  tickets = Step.all.flat_map(step => List.filled(step.weight, step))
  tickets[rng.below(tickets.size)]
}

fn Ledger.take_step(edit self, edit rng: random.Rng) {
  (hotel, item) = (rng.below(2), rng.below(2))
  actor = @draw_actor(hotel, edit rng)
  @step += 1
  match draw_step(edit rng) {
    :send => @send(actor, edit rng)
    :receive => @receive(actor, [1 + rng.below(90), 1 + rng.below(180)])
    :correct_cart => @correct_cart(actor, rng.below(3), draw_figures(edit rng))
    :take_back_cart => @take_back_cart(actor, rng.below(2))
    :sort => @sort(hotel, rng.below(3), edit rng)
    :take_back_sort => @take_back_sort(hotel, rng.below(2))
    :send_and_sort_several => for _ in 0..1 + rng.below(8) {
      @send(actor, edit rng)
      @sort(hotel, 0, edit rng)
    }
    :count => @count_near_books(hotel, edit rng)
    :take_back_count => @take_back_count(hotel)
    :count_laundry => @count_laundry(item, rng.below(2_000))
    :discard => @discard(item, 1 + rng.below(1_200))
    :correct_discard => if not @discards.is_empty() {
      @correct_discard(rng.below(@discards.size), 1 + rng.below(2_400))
    }
    :take_back_discard => if not @discards.is_empty() {
      @take_back_discard(rng.below(@discards.size))
    }
    :buy => @buy(item, 1 + rng.below(60), 1 + rng.below(50_000))
    :correct_purchase => if not @purchases.is_empty() {
      @correct_purchase(rng.below(@purchases.size), 1 + rng.below(60), 1 + rng.below(50_000))
    }
    :take_back_purchase => if not @purchases.is_empty() {
      @take_back_purchase(rng.below(@purchases.size))
    }
    :settle => @settle()
    :change_settings => @change_settings(hotel, edit rng)
    :let_half_a_year_pass => {
      scene.let_days_pass(183)
      @day += 183
    }
    :correct_cart_late => @correct_cart_late(actor, item, edit rng)
    :take_back_cart_late => @take_back_cart_late(actor, item, edit rng)
  }
}

// ## The comparison

fn expect_charges(reply: Reply, bills: [Bill]) {
  expect reply.int_at("charges.size") == bills.size
  for i, bill in bills {
    expect ["hotel_id", "item_id", "used", "lost_pieces"].map(
      field => reply.int_at("charges.{i}.{field}")
    ) == [bill.hotel + 1, bill.item + 1, bill.used, bill.charge.lost_pieces]
    expect reply.json_at("charges.{i}.wear") == "{Money.units(bill.charge.wear_cents)}"
    expect reply.json_at("charges.{i}.loss") == "{Money.units(bill.charge.loss_cents)}"
  }
}

fn Ledger.expect_same_books(self) {
  (buying, standing) = (admin().get("/reports/buying"), admin().get("/reports/hotels?days=365"))
  for item in both {
    expect buying.int_at("items.{item}.in_pool") == @in_pool(item)
    expect buying.int_at("items.{item}.at_laundry") == @at_laundry(item)
    expect buying.int_at("items.{item}.discarded")
      == @discards.filter(discard => discard.item == item).sum(discard => discard.pieces)
    for hotel in both {
      party = @party(hotel, item)
      expect ["held", "used", "unpaid_loss", "deliveries_taken_back"].map(
        field => standing.int_at("hotels.{hotel}.items.{item}.{field}")
      ) == [@held(hotel, item), party.used, party.unpaid_loss, @deliveries_taken_back(hotel, item)]
      expect standing.int_at("hotels.{hotel}.items.{item}.sorted")
        == @sent_in_year(hotel).filter(cart => cart.is_sorted).sum(cart => cart.pieces[item])
    }
  }

  for hotel in both {
    expect standing.int_at("hotels.{hotel}.sample_carts") == @sample(hotel).size
  }
}

fn Ledger.expect_same_carts(self) {
  for hotel in both {
    listed = admin().get("/hotels/{hotel + 1}/carts")
    own = copy @listed(hotel).first_items(100)  // That's a page.
    expect listed.int_at("items.size") == own.size
    for i, cart in own {
      expect both.map(item => listed.int_at("items.{i}.lines.{item}.pieces")) == cart.pieces
      taken_back = @taken_back.first_where(each => each.cart.id == cart.id)
      shown = json.parse(listed.json_at("items.{i}"))
      expect shown.at("taken_back_by").opt_int() == taken_back?.by
      expect (shown.at("taken_back_at").opt_text() is none) == (taken_back is none)
      expect (shown.at("sorted_at").opt_text() is not none) == cart.is_sorted
      expect both.map(item => listed.int_at("items.{i}.lines.{item}.first_pieces"))
        == cart.first_pieces

      entered_as = if cart.corrected_by is none { none } else { cart.entered_as }
      expect shown.at("corrected_by").opt_int() == cart.corrected_by
      expect shown.at("entered_damp_grams").opt_int() == entered_as?.damp_grams
      expect shown.at("entered_occupied_rooms").opt_int() == entered_as?.occupied_rooms
    }

    to_sort = admin().get("/laundry/carts?hotel_id={hotel + 1}")
    expect List.filled_by(to_sort.int_at("items.size"), i => to_sort.int_at("items.{i}.id"))
      == @open_carts(hotel).reversed().first_items(100).map(cart => cart.id)
  }
}

test "the server agrees with a plain ledger" (seed: u64) {
  set_time_limit(120s)
  with_server(() => {
    _ = open_pool()
    var ledger = Ledger { hotels: [stocked_hotel("Harbor"), stocked_hotel("Summit")] }
    var rng = random.new(seed)
    for hotel in both { ledger.change_settings(hotel, edit rng) }
    for _ in 0..100 {
      ledger.take_step(edit rng)
      ledger.expect_same_books()
    }

    ledger.expect_same_carts()
    expect_charges(admin().get("/reports/charges"), ledger.draft())
  })
}
