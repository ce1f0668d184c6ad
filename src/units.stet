// The names and amounts that callers send. Each range is checked as a request is read.

pub type Name = Text where 1 <= it.char_count() <= 100 and not it.is_blank()

pub type Pieces = Int where 0 <= it <= 1_000_000
pub type SomePieces = Pieces where it >= 1
pub type PieceGrams = Int where 1 <= it <= 20_000
pub type Washes = Int where 1 <= it <= 10_000

// How far a hotel's carts may be from the weight that their linen would usually have, in percent.
pub type Tolerance = Int where 0 <= it <= 50

// How many pieces of an item an occupied room sends to the wash in a day.
pub type Rate = Decimal(2)
pub type PerRoom = Rate where 0 <= it <= 50

// How much water a dirty piece usually carries, in percent of its dry weight.
pub type Dampness = Int where 0 <= it <= 300

// The linen in one cart, without the cart itself.
pub type CartGrams = Int where 1 <= it <= 1_000_000
pub type Rooms = Int where 0 <= it <= 10_000

// In the one currency that the pool uses.
pub type Money = Decimal(2)
pub type Cost = Money where 0.01 <= it <= 1_000_000_000

pub type Days = Int where 1 <= it <= 365
