// Lines that are billed by weight, and say how many pieces that is.
import ./books { CreditLine, InvoiceLine, Problem }
import ./money { Euros, UnitPrice }
import ./rules
import ./units { Grains, Pieces, Quantity, Sizes, Thousandths, Unit }

part proofs/counts

// Returns the line's pieces if it's counted, and none if it's judged by its quantity. The problems
// are its product's.
pub fn pieces_of(line: InvoiceLine, problems: [Problem], sizes: Sizes) -> Pieces? {
  claim result == if rules.is_counted(line, problems, sizes) { line.pieces } else { none }

  pieces = try line.pieces
  is_counted = (line.ordered is none or is_a_count(line.ordered_unit, sizes))
    and problems.all(each => {
      not line.days.has(each.day)
        or (is_a_count(each.unit, sizes) and is_a_count(each.ordered_unit, sizes))
    })

  if is_counted { pieces } else { none }
}

fn is_a_count(unit: Unit, sizes: Sizes) -> Bool {
  unit == :piece or (unit == :crate and sizes.pieces_per_crate is not none)
}

// ## What pieces weigh

// What the papers say about a problem's pieces. `pieces` and `kilos` are its counted line's, and
// `credits` are the lines that weigh it.
pub data Weighing { pieces: Pieces, kilos: Quantity, credits: List<CreditLine> }

// The credit lines that have pieces, and cover just one of a product's problems.
pub fn for_one_problem(credit_lines: [CreditLine], problems: [Problem]) -> List<CreditLine> {
  claim result == credit_lines.filter(line => rules.counts_for_one(line, problems))

  credit_lines.filter(line => {
    line.pieces is not none and problems.count(each => line.covers(each)) == 1
  })
}

// Returns none unless the problem's line is counted. `credits` come from `for_one_problem`.
pub fn weigh(
  problem: Problem,
  line: InvoiceLine,
  credits: [CreditLine],
  problems: [Problem],
  sizes: Sizes,
) -> Weighing? {
  claim (result is not none) == rules.is_counted(line, problems, sizes)
  claim if result is some(weighing) {
    line.pieces == weighing.pieces
      and line.quantity == weighing.kilos
      and weighing.credits
        == credits.filter(each => rules.names(each, problem) and rules.is_heavy_enough(each, line))
  }

  pieces = try pieces_of(line, problems, sizes)
  own = credits.filter(each => {
    each.covers(problem) and 2 * grams_on(each) * pieces >= line.quantity.units * pieces_on(each)
  })

  Weighing { pieces, kilos: line.quantity, credits: own }
}

fn pieces_on(credit: CreditLine) -> Int { credit.pieces else 0 }

fn grams_on(credit: CreditLine) -> Int { credit.quantity?.units else 0 }

// The pieces that its credit lines count.
pub fn Weighing.credited(self, sizes: Sizes) -> i128 {
  i128(@credits.sum(pieces_on)) * sizes.grains_in(1)
}

pub fn Weighing.is_credited(self) -> Bool { @credits.sum(pieces_on) > 0 }

// It's a fraction, since only a claim is rounded.
data Grams { numerator: i128, denominator: i128 }

fn Weighing.of_one_piece(self) -> Grams {
  if not @is_credited() {
    return Grams { numerator: @kilos.units, denominator: @pieces }
  }

  Grams { numerator: @credits.sum(grams_on), denominator: @credits.sum(pieces_on) }
}

fn Weighing.weight_of(self, goods: Grains, sizes: Sizes) -> Grams {
  piece = @of_one_piece()
  (numerator, denominator) = (piece.numerator * goods, piece.denominator * sizes.grains_in(1))
  is_whole_line =
    goods == sizes.grains_in(@pieces) or (@is_credited() and numerator > denominator * @kilos.units)
  if is_whole_line { return Grams { numerator: @kilos.units, denominator: 1 } }
  Grams { numerator, denominator }
}

// Whether no paper gives the weight of just these pieces.
pub fn Weighing.needs_average(self, goods: Grains, sizes: Sizes) -> Bool {
  goods != 0 and goods != sizes.grains_in(@pieces) and goods != @credited(sizes)
}

// Rounds to three places, so it's only for showing.
pub fn Weighing.kilos_of(self, goods: Grains, sizes: Sizes) -> Thousandths {
  weight = @weight_of(goods, sizes)
  Thousandths.units(Int(weight.numerator.div_round(weight.denominator, :half_up) else never))
}

// In hundred-thousandths of a cent, which is a gram at the least price that a kilo can have.
pub type Cost = Int where it >= 0

// In a Cost's unit. It's wider, since far more pieces may wait on a line than it billed.
pub fn Weighing.cost_of(self, goods: Grains, sizes: Sizes, per_kilo: UnitPrice) -> i128 {
  claim result == rules.due_by_weight(goods, self, 100_000 * per_kilo.units, sizes)
  claim result / 100_000 == rules.due_by_weight(goods, self, per_kilo.units, sizes)

  weight = @weight_of(goods, sizes)
  proof round_twice(weight.numerator * per_kilo.units, weight.denominator)
  weight.numerator * per_kilo.units / weight.denominator
}

// It's rounded down, like any other claim.
pub fn Weighing.euros_for(self, goods: Grains, sizes: Sizes, per_kilo: UnitPrice) -> Euros {
  claim result.units == rules.due_by_weight(goods, self, per_kilo.units, sizes)

  Euros.units(Int(@cost_of(goods, sizes, per_kilo) / 100_000))
}

// The pieces that cost this amount, to a thousandth, but no more than the line billed.
pub fn Weighing.goods_for(
  self,
  amount: Euros,
  sizes: Sizes,
  per_kilo: UnitPrice,
  rounding: Round,
) -> Grains {
  piece = @of_one_piece()
  thousandths = (piece.denominator * amount.units * 100_000_000).div_round(
    piece.numerator * per_kilo.units,
    rounding,
  ) else panic("pieces that were charged for have a weight and a price")
  sizes.grains(Quantity.units(Int(min(thousandths, 1000 * @pieces))), :piece)
}
