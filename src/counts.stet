// Lines that are billed by weight, and say how many pieces that is.
import ./books { InvoiceLine, Problem }
import ./money { Euros, UnitPrice }
import ./units { Grains, Pieces, Quantity, Sizes, Thousandths, Unit }

// Returns the line's pieces if it's counted, and none if it's judged by its quantity. The problems
// are its product's.
pub fn pieces_of(line: InvoiceLine, problems: [Problem], sizes: Sizes) -> Pieces? {
  pieces = try line.pieces
  is_counted = (line.ordered is none or is_a_count(line.ordered_unit, sizes))
    and problems.all(each => {
      not line.days.has(each.day)
        or (is_a_count(each.unit, sizes) and is_a_count(each.ordered_unit, sizes))
    })

  if is_counted { pieces } else { none }
}

fn is_a_count(unit: Unit, sizes: Sizes) -> Bool {
  unit == :piece or (unit == :crate and sizes.pieces_per_crate is not none)
}

// ## What pieces weigh

// What the papers say about a problem's pieces. `pieces` and `kilos` are its counted line's.
pub data Weighing { pieces: Pieces, kilos: Quantity }

// It's a fraction, since only a claim is rounded.
data Grams { numerator: i128, denominator: i128 }

fn Weighing.of_one_piece(self) -> Grams { Grams { numerator: @kilos.units, denominator: @pieces } }

fn Weighing.weight_of(self, goods: Grains, sizes: Sizes) -> Grams {
  if goods == sizes.grains_in(@pieces) { return Grams { numerator: @kilos.units, denominator: 1 } }
  piece = @of_one_piece()
  Grams { numerator: piece.numerator * goods, denominator: piece.denominator * sizes.grains_in(1) }
}

// Whether no paper gives the weight of just these pieces.
pub fn Weighing.needs_average(self, goods: Grains, sizes: Sizes) -> Bool {
  goods != 0 and goods != sizes.grains_in(@pieces)
}

// Rounds to three places, so it's only for showing.
pub fn Weighing.kilos_of(self, goods: Grains, sizes: Sizes) -> Thousandths {
  weight = @weight_of(goods, sizes)
  Thousandths.units(Int(weight.numerator.div_round(weight.denominator, :half_up) else never))
}

// It's rounded down, like any other claim.
pub fn Weighing.value_of(self, goods: Grains, sizes: Sizes, per_kilo: UnitPrice) -> Euros {
  weight = @weight_of(goods, sizes)
  Euros.units(Int(weight.numerator * per_kilo.units / (100_000 * weight.denominator)))
}

// The pieces that cost this amount, to a thousandth, but no more than the line billed.
pub fn Weighing.goods_worth(
  self,
  amount: Euros,
  sizes: Sizes,
  per_kilo: UnitPrice,
  rounding: Round,
) -> Grains {
  piece = @of_one_piece()
  thousandths = (piece.denominator * amount.units * 100_000_000).div_round(
    piece.numerator * per_kilo.units,
    rounding,
  ) else panic("pieces that were charged for have a weight and a price")
  sizes.grains(Quantity.units(Int(min(thousandths, 1000 * @pieces))), :piece)
}
