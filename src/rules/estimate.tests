// A room sends one sheet of 1 kg and two towels of 0.5 kg, so 2 kg in all.
const sheet = Usage { per_room: 1, dry_grams: 800, damp_percent: 25 }
const towel = Usage { per_room: 2, dry_grams: 400, damp_percent: 25 }

fn estimated(damp_grams: CartGrams, occupied_rooms: Rooms, tolerance: Tolerance = 5) -> List<Int> {
  pieces_in(DirtyCart { damp_grams, occupied_rooms }, [sheet, towel], tolerance)
    else panic("these rooms use linen")
}

test "when the scale and occupancy agree, each room sent its usual linen" {
  expect estimated(200_000, 100) == [100, 200]
}

test "occupancy pulls the estimate a quarter of the way, within the tolerance" {
  expect estimated(200_000, 108) == [102, 204]
  expect estimated(200_000, 92) == [98, 196]
  expect estimated(200_000, 10_000) == [105, 210]
  expect estimated(200_000, 0) == [95, 190]
  expect estimated(200_000, 0, tolerance: 0) == [100, 200]
}

test "there's no estimate for a hotel whose rooms use nothing" {
  cart = DirtyCart { damp_grams: 1_000, occupied_rooms: 1 }
  expect pieces_in(cart, [], 5) is none
  expect pieces_in(cart, [Usage { ..sheet, per_room: 0 }], 5) is none
}

test "the largest cart and the heaviest rooms don't overflow" {
  cart = DirtyCart { damp_grams: 1_000_000, occupied_rooms: 10_000 }
  heaviest = Usage { per_room: 50, dry_grams: 20_000, damp_percent: 300 }
  expect pieces_in(cart, List.filled(100, heaviest), 50) == some(List.filled(100, 0))
}

test "the pieces weigh what the cart did, give or take the tolerance and rounding" (
  cart: DirtyCart,
  usages: List<Usage>,
  tolerance: Tolerance,
) {
  pieces = pieces_in(cart, usages, tolerance) else return
  var centigrams = 0, rounding = 0
  for i, usage in usages {
    expect pieces[i] >= 0 and (pieces[i] == 0 or usage.per_room > 0)
    centigrams += pieces[i] * usage.dry_grams * (100 + usage.damp_percent)
    rounding += usage.dry_grams * (100 + usage.damp_percent)
  }

  expect (centigrams - cart.damp_grams * 100).abs() <= cart.damp_grams * tolerance + rounding / 2
}

// ## Samples

fn sample_of(grams: Size, rooms: Size, sheet_count: Size, towel_count: Size) -> Sample {
  batches = [
    Batch { usage: sheet, pieces: sheet_count },
    Batch { usage: towel, pieces: towel_count },
  ]
  Sample { grams, rooms, batches }
}

fn Sample.estimated(self, damp_grams: CartGrams, occupied_rooms: Rooms) -> List<Int> {
  @pieces_in(DirtyCart { damp_grams, occupied_rooms }, 5)
}

test "occupancy pulls by the weight of the sample's rooms, if it has any" {
  sample = sample_of(750_000, 500, 500, 800)
  expect sample.estimated(150_000, 100) == [100, 160]
  expect sample.estimated(150_000, 108) == [102, 163]
  expect sample.estimated(150_000, 10_000) == [105, 168]
  expect sample.estimated(150_000, 0) == [95, 152]
  expect sample_of(750_000, 0, 500, 800).estimated(150_000, each(0, 10_000)) == [100, 160]
}

test "an estimate from a sample is rounded once, and in a tie to an even number" {
  expect sample_of(10_000, 0, 5, 7).estimated(5_000, 0) == [2, 4]

  // A room weighs 3,333 1/3 g, which pulls this cart to 3,083 1/3 g. That's 18.5 and 55.5 pieces.
  expect sample_of(10_000, 3, 60, 180).estimated(3_000, 1) == [18, 56]
}

test "the largest and the smallest samples don't overflow" {
  expect sample_of(20_000_000, 200_000, 20_000_000, 0).estimated(1_000_000, 10_000)
    == [1_000_000, 0]
  expect sample_of(5, 1, 10, 0).estimated(1_000_000, 10_000) == [1_900_000, 0]
}

test "a sample scales the carts' weight by how dry its linen was, and rounds up" {
  drier = sample_of(750_000, 0, 400, 800)
  expect [0, 1, 75_000, 75_001].map(grams => drier.usual_grams(grams)) == [0, 2, 80_000, 80_002]
  expect sample_of(1_000_000, 0, 400, 800).usual_grams(100_000) == 80_000

  // Its pieces weighed half a gram each, and have since been set to the most that any can.
  heaviest = Usage { per_room: 0, dry_grams: 20_000, damp_percent: 300 }
  extreme = Sample { grams: 5, rooms: 0, batches: [Batch { usage: heaviest, pieces: 10 }] }
  expect extreme.usual_grams(20_000 * 1_000_000) == 160_000 * 20_000 * 1_000_000
}
