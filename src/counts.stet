// Lines that are billed by weight, and say how many pieces that is.
import ./books { CreditLine, InvoiceLine, Problem }
import ./money { Cost, Euros, UnitPrice }
import ./rules
import ./units { Grains, Pieces, Quantity, Sizes, Thousandths, Unit }

part proofs/counts

// Returns the line's pieces if it's counted, and none if it's judged by its quantity. The problems
// are its product's.
pub fn pieces_of(line: InvoiceLine, problems: [Problem], sizes: Sizes) -> Pieces? {
  claim result == if rules.is_counted(line, problems, sizes) { line.pieces } else { none }

  pieces = try line.pieces
  is_counted = (line.ordered is none or is_a_count(line.ordered_unit, sizes))
    and problems.all(each => {
      not line.days.has(each.day)
        or (is_a_count(each.unit, sizes) and is_a_count(each.ordered_unit, sizes))
    })

  if is_counted { pieces } else { none }
}

fn is_a_count(unit: Unit, sizes: Sizes) -> Bool {
  unit == :piece or (unit == :crate and sizes.pieces_per_crate is not none)
}

// ## Weights

// It's a fraction, since only a claim is rounded.
pub data Grams { numerator: i128, denominator: i128 } where numerator >= 0 and denominator > 0

// The weight that costs just this much.
pub fn Grams.costing(cost: Cost, per_kilo: UnitPrice) -> Grams {
  require per_kilo > 0
  claim rules.cents_for(result, per_kilo.units) == cost / 100_000

  Grams { numerator: cost, denominator: per_kilo.units }
}

// In a Cost's unit. It's wider, since far more pieces may wait on a line than it billed.
pub fn Grams.cost_at(self, per_kilo: UnitPrice) -> i128 {
  claim result == rules.cents_for(self, 100_000 * per_kilo.units)
  claim result / 100_000 == rules.cents_for(self, per_kilo.units)

  @numerator * per_kilo.units / @denominator
}

// It's rounded down, like any other claim.
pub fn Grams.euros_at(self, per_kilo: UnitPrice) -> Euros {
  claim result.units == rules.cents_for(self, per_kilo.units)

  Euros.units(Int(@cost_at(per_kilo) / money.cent))
}

// Rounds to three places, so it's only for showing.
pub fn Grams.kilos(self) -> Thousandths {
  Thousandths.units(Int(@numerator.div_round(@denominator, :half_up) else never))
}

// ## What pieces weigh

// What the papers say about a problem's pieces. `pieces` and `kilos` are its counted line's, and
// `credits` are the lines that weigh it.
pub data Weighing { pieces: Pieces, kilos: Quantity, credits: List<CreditLine> }

// The credit lines that have pieces, and cover just one of a product's problems.
pub fn for_one_problem(credit_lines: [CreditLine], problems: [Problem]) -> List<CreditLine> {
  claim result == credit_lines.filter(line => rules.counts_for_one(line, problems))

  credit_lines.filter(line => {
    line.pieces is not none and problems.count(each => line.covers(each)) == 1
  })
}

// Returns none unless the problem's line is counted. `credits` come from `for_one_problem`.
pub fn weigh(
  problem: Problem,
  line: InvoiceLine,
  credits: [CreditLine],
  problems: [Problem],
  sizes: Sizes,
) -> Weighing? {
  claim (result is not none) == rules.is_counted(line, problems, sizes)
  claim if result is some(weighing) {
    line.pieces == weighing.pieces
      and line.quantity == weighing.kilos
      and weighing.credits
        == credits.filter(each => rules.names(each, problem) and rules.is_heavy_enough(each, line))
  }

  pieces = try pieces_of(line, problems, sizes)
  own = credits.filter(each => {
    each.covers(problem) and 2 * grams_on(each) * pieces >= line.quantity.units * pieces_on(each)
  })

  Weighing { pieces, kilos: line.quantity, credits: own }
}

fn pieces_on(credit: CreditLine) -> Int { credit.pieces else 0 }

fn grams_on(credit: CreditLine) -> Int { credit.quantity?.units else 0 }

// The pieces that its credit lines count.
pub fn Weighing.credited(self, sizes: Sizes) -> i128 {
  i128(@credits.sum(pieces_on)) * sizes.grains_in(1)
}

pub fn Weighing.is_credited(self) -> Bool { @credits.sum(pieces_on) > 0 }

fn Weighing.of_one_piece(self) -> Grams {
  if not @is_credited() {
    return Grams { numerator: @kilos.units, denominator: @pieces }
  }

  Grams { numerator: @credits.sum(grams_on), denominator: @credits.sum(pieces_on) }
}

pub fn Weighing.weight_of(self, goods: Grains, sizes: Sizes) -> Grams {
  claim every price: Int {
    rules.cents_for(result, price) == rules.due_by_weight(goods, self, price, sizes)
  }

  piece = @of_one_piece()
  (numerator, denominator) = (piece.numerator * goods, piece.denominator * sizes.grains_in(1))
  is_whole_line =
    goods == sizes.grains_in(@pieces) or (@is_credited() and numerator > denominator * @kilos.units)
  if is_whole_line { return Grams { numerator: @kilos.units, denominator: 1 } }
  Grams { numerator, denominator }
}

// Whether no paper gives the weight of just these pieces.
pub fn Weighing.needs_average(self, goods: Grains, sizes: Sizes) -> Bool {
  goods != 0 and goods != sizes.grains_in(@pieces) and goods != @credited(sizes)
}

pub fn Weighing.euros_for(self, goods: Grains, sizes: Sizes, per_kilo: UnitPrice) -> Euros {
  claim result.units == rules.due_by_weight(goods, self, per_kilo.units, sizes)

  @weight_of(goods, sizes).euros_at(per_kilo)
}

// The pieces that cost this amount, to a thousandth, but no more than the line billed.
pub fn Weighing.goods_for(
  self,
  amount: Euros,
  sizes: Sizes,
  per_kilo: UnitPrice,
  rounding: Round,
) -> Grains {
  piece = @of_one_piece()
  thousandths = (piece.denominator * amount.units * money.cent * 1000).div_round(
    piece.numerator * per_kilo.units,
    rounding,
  ) else panic("pieces that were charged for have a weight and a price")
  sizes.grains(Quantity.units(Int(min(thousandths, 1000 * @pieces))), :piece)
}
