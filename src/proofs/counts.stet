// The lemmas of counts.stet.
part of counts

// The same pieces are worth the same, whatever the product's sizes are.
pub proof fn values_ignore_the_average(
  weighing: Weighing,
  pieces: Quantity,
  per_kilo: UnitPrice,
  one: Sizes,
  other: Sizes,
) {
  claim weighing.euros_for(one.grains(pieces, :piece), one, per_kilo)
    == weighing.euros_for(other.grains(pieces, :piece), other, per_kilo)

  the_scale_cancels(weighing, pieces.units, per_kilo.units, one)
  the_scale_cancels(weighing, pieces.units, per_kilo.units, other)
}

// With no sizes, a grain is a thousandth of a piece.
proof fn the_scale_cancels(weighing: Weighing, goods: Int, price: Int, sizes: Sizes) {
  require goods >= 0, price >= 0

  spec scale = sizes.scale(:piece)

  claim rules.due_by_weight(goods * scale, weighing, price, sizes)
    == rules.due_by_weight(goods, weighing, price, Sizes {})

  spec pieces = rules.credited_pieces(weighing)
  spec grams = rules.credited_grams(weighing)
  cancel(goods, 1000 * weighing.pieces, scale)
  cancel(goods * weighing.kilos.units * price, 100_000_000 * weighing.pieces, scale)
  cancel(goods * grams, 1000 * pieces * weighing.kilos.units, scale)
  cancel(goods * grams * price, 100_000_000 * pieces, scale)
}

proof fn cancel(a: Int, b: Int, factor: Int) {
  require a >= 0, factor > 0
  claim (a * factor > b * factor) == (a > b) and (a * factor == b * factor) == (a == b)
  claim if b > 0 { a * factor / (b * factor) == a / b }
}
