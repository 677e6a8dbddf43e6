// Converts between crates, pieces and kilos.
//
// A piece is often no round part of a crate, so converting with decimals would lose cents. Instead
// each product has its own tiny common unit, the grain, of which every quantity is a whole number.
import json { Json }
import sql { Row }

pub type Unit = crate | piece | kilo
pub Unit is Json
pub Unit is Row

pub type Thousandths = Decimal(3)
pub type Quantity = Thousandths where 0 <= it <= 10_000
pub type PositiveQuantity = Quantity where it > 0
pub type Weight = Thousandths where 0 < it <= 100
pub type PieceCount = Int where 1 <= it <= 1000
pub type Pieces = Int where 1 <= it <= 10_000  // On a line that's by the kilo.

pub type Grains = Int where 0 <= it <= 1_000_000_000_000_000

// What's known about a product. A crate's count and weight are exact, but no two pieces weigh the
// same. Any two of these give the third, so they can't contradict each other.
pub data Sizes is Json, Row {
  pieces_per_crate: PieceCount? = none,
  kilos_per_crate: Weight? = none,
  average_piece_kilos: Weight? = none,
}
  where pieces_per_crate is none or kilos_per_crate is none or average_piece_kilos is none,
    "can have at most two sizes, since the third follows from them"

// Whether a known size mentions the unit. All such units convert to each other.
fn Sizes.mentions(self, unit: Unit) -> Bool {
  match unit {
    :crate => @pieces_per_crate is not none or @kilos_per_crate is not none
    :piece => @pieces_per_crate is not none or @average_piece_kilos is not none
    :kilo => @kilos_per_crate is not none or @average_piece_kilos is not none
  }
}

pub fn Sizes.converts(self, a: Unit, b: Unit) -> Bool { a == b or (@mentions(a) and @mentions(b)) }

// The grains in a thousandth of the unit. Only compare those of units that convert.
pub fn Sizes.scale(self, unit: Unit) -> Int {
  claim 1 <= result <= 100_000_000

  (crate, piece, kilo) = match (@pieces_per_crate, @kilos_per_crate, @average_piece_kilos) {
    (some(count), some(net), _) => (count * net.units, net.units, count * 1000)
    (some(count), none, some(average)) => (count * average.units, average.units, 1000)
    (some(count), none, none) => (count, 1, 1)
    (none, net, average) => (net?.units else 1, average?.units else 1, 1000)
  }

  match unit {
    :crate => crate
    :piece => piece
    :kilo => kilo
  }
}

// The scales agree with every size that was given.
pub proof fn scales_follow_the_sizes(sizes: Sizes) {
  claim if sizes.pieces_per_crate is some(count) {
    sizes.scale(:crate) == count * sizes.scale(:piece)
  }

  claim if sizes.kilos_per_crate is some(net) {
    sizes.scale(:crate) * 1000 == net.units * sizes.scale(:kilo)
  }

  claim if sizes.average_piece_kilos is some(average) {
    sizes.scale(:piece) * 1000 == average.units * sizes.scale(:kilo)
  }
}

pub fn Sizes.grains(self, quantity: Quantity, unit: Unit) -> Grains {
  quantity.units * @scale(unit)
}

pub fn Sizes.grains_in(self, pieces: Pieces) -> Grains {
  claim result == pieces * @grains(1, :piece)

  pieces * 1000 * @scale(:piece)
}

// Rounds to three places, so it's only for showing.
pub fn Sizes.quantity(self, grains: Grains, unit: Unit) -> Thousandths {
  Thousandths.units(grains.mul_div(1, @scale(unit), :half_up) else never)
}

// Only a crate's own count and weight are exact.
pub spec fn Sizes.is_exact(self, a: Unit, b: Unit) -> Bool {
  match (a, b) {
    (:crate, :piece) | (:piece, :crate) => @pieces_per_crate is not none
    (:crate, :kilo) | (:kilo, :crate) => @kilos_per_crate is not none
    else => a == b
  }
}

// Whether comparing quantities in these units relies on an average piece weight. Dividing a crate's
// weight by its count gives an average too.
pub fn Sizes.needs_average(self, units: Set<Unit>) -> Bool {
  claim result == any a in units {
    any b in units { not @is_exact(a, b) }
  }

  (crate, piece, kilo) = (units.has(:crate), units.has(:piece), units.has(:kilo))
  (piece and kilo)
    or (crate and piece and @pieces_per_crate is none)
    or (crate and kilo and @kilos_per_crate is none)
}

// Whether the parts come to more than the limit, whatever pieces weigh.
pub fn Sizes.surely_exceed(self, parts: [(Quantity, Unit)], limit: Quantity, unit: Unit) -> Bool {
  // All three units together always take an average.
  Unit.all.any(other => {
    exact = parts.filter(part => part.1 == unit or part.1 == other)
    not @needs_average(Set.of([unit, other]))
      and exact.sum(part => i128(@grains(part.0, part.1))) > @grains(limit, unit)
  })
}

// A conversion that isn't marked as an estimate comes out the same, whatever pieces weigh.
pub proof fn exact_conversions_ignore_the_average(
  one: Sizes,
  other: Sizes,
  units: Set<Unit>,
  a: Unit,
  b: Unit,
) {
  require one.pieces_per_crate == other.pieces_per_crate
  require one.kilos_per_crate == other.kilos_per_crate
  require units.has(a), units.has(b), not one.needs_average(units)
  claim one.scale(a) * other.scale(b) == other.scale(a) * one.scale(b)
}
