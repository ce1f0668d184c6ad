// Estimates the pieces in a dirty cart, from its damp weight and the rooms that it came from.
import json { Json }
import sql { Row }
import /src/units { CartGrams, Dampness, PerRoom, PieceGrams, Rooms, Tolerance }

// How one hotel uses one item.
pub data Usage { per_room: PerRoom, dry_grams: PieceGrams, damp_percent: Dampness }
pub Usage is Row

// What a piece usually weighs in a dirty cart, in hundredths of a gram.
pub fn Usage.damp_centigrams(self) -> Int { @dry_grams * (100 + @damp_percent) }

// Some dirty pieces of one item.
pub data Batch { usage: Usage, pieces: Size }
pub Batch is Row

// Whether pieces that were counted by hand are near enough to their cart's weight to be believed.
pub fn could_weigh(batches: [Batch], cart_grams: CartGrams) -> Bool {
  claim result == (cart_grams * 100 <= 2 * usual_weight(batches) <= 4 * cart_grams * 100)

  cart_grams * 50 <= damp_centigrams_of(batches) <= cart_grams * 200
}

fn damp_centigrams_of(batches: [Batch]) -> Int {
  batches.sum(batch => batch.pieces * batch.usage.damp_centigrams())
}

// In hundredths of a gram.
spec fn usual_weight(batches: [Batch]) -> Int {
  batches.sum(batch => batch.pieces * (batch.usage.dry_grams * (100 + batch.usage.damp_percent)))
}

pub data DirtyCart { damp_grams: CartGrams, occupied_rooms: Rooms }
pub DirtyCart is Json

// A rate is in hundredths, and so is a piece's weight, so weights here are in their product.
const units_per_gram = 10_000

// Returns the pieces of each item, or none if the hotel's rooms use no linen at all. The cart is
// taken to have the hotel's usual mix, since a scale can't tell a sheet from two towels.
pub fn pieces_in(cart: DirtyCart, usages: [Usage], tolerance: Tolerance) -> List<Int>? {
  room_weight = usages.sum(usage => usage.per_room.units * usage.damp_centigrams())
  if room_weight == 0 { return none }

  weight =
    likely_weight(cart.damp_grams * units_per_gram, cart.occupied_rooms * room_weight, tolerance)

  usages.map(usage => {
    weight.mul_div(usage.per_room.units, 100 * room_weight, :half_even)
      else panic("a cart has fewer pieces than an Int can count")
  })
}

// What some sorted carts of one hotel add up to.
pub data Sample { grams: Size, rooms: Size, batches: List<Batch> } where grams >= 1

// Returns the pieces of each batch's item. The cart is taken to have the sample's mix and dampness.
pub fn Sample.pieces_in(self, cart: DirtyCart, tolerance: Tolerance) -> List<Int> {
  claim result.size == @batches.size
  claim every i in 0..result.size {
    is_near_share(result[i], @batches[i].pieces, cart.damp_grams, @grams, tolerance)
  }

  // In these units, a room's weight, a quarter of it and the tolerance are all whole, so nothing is
  // rounded until the end.
  gram = 100 * max(@rooms, 1)
  weighed = cart.damp_grams * gram
  by_occupancy = if @rooms == 0 { weighed } else { cart.occupied_rooms * @grams * 100 }
  weight = likely_weight(weighed, by_occupancy, tolerance)

  @batches.map(batch => {
    pieces = weight.mul_div(batch.pieces, @grams * gram, :half_even)
      else panic("a cart has fewer pieces than an Int can count")
    proof rounded_share_is_near(
      pieces, batch.pieces, cart.damp_grams, @grams, tolerance, weight, gram,
    )
    pieces
  })
}

// What the linen in some carts would weigh at its usual dampness, if it's as damp as the sample's.
pub fn Sample.usual_grams(self, weighed: Size) -> Size {
  // It's rounded up, so linen that's just as dry as the sample's is never too heavy for its carts.
  claim (result - 1) * @grams * 100 < weighed * usual_weight(@batches) <= result * @grams * 100

  weighed.mul_div(damp_centigrams_of(@batches), @grams * 100, :ceiling)
    else panic("carts weigh fewer grams than an Int can count")
}

// Whether an estimate is within the tolerance, and half a piece, of the cart's share of the sampled
// pieces by weight.
spec fn is_near_share(
  estimate: Int,
  sampled: Int,
  cart_grams: Int,
  sample_grams: Int,
  tolerance: Int,
) -> Bool {
  100 * (estimate * sample_grams - sampled * cart_grams).abs()
    <= tolerance * sampled * cart_grams + 50 * sample_grams
}

// `weight` is in units of which `gram` make a gram.
proof fn rounded_share_is_near(
  estimate: Int,
  sampled: Size,
  cart_grams: Size,
  sample_grams: Size,
  tolerance: Tolerance,
  weight: Int,
  gram: Int,
) {
  require gram >= 1
  require (weight - cart_grams * gram).abs() * 100 <= cart_grams * gram * tolerance
  require 2 * (estimate * (sample_grams * gram) - weight * sampled).abs() <= sample_grams * gram
  claim is_near_share(estimate, sampled, cart_grams, sample_grams, tolerance)

  prove 100 * (weight - cart_grams * gram) * sampled <= cart_grams * gram * tolerance * sampled
}

// The scale is the better witness, since occupancy knows nothing of guests who keep a towel, or
// take it home. So occupancy only pulls the weight a quarter of the way to its own figure, and
// never beyond the hotel's tolerance.
fn likely_weight(weighed: Size, by_occupancy: Int, tolerance: Tolerance) -> Int {
  claim min(weighed, by_occupancy) <= result <= max(weighed, by_occupancy)
  claim (result - weighed).abs() * 100 <= weighed * tolerance

  leeway = weighed * tolerance / 100
  weighed + ((by_occupancy - weighed) / 4).clamp(-leeway, leeway)
}
