const counted = Sizes { pieces_per_crate: 12 }
const weighed = Sizes { kilos_per_crate: 6 }
const counted_and_weighed = Sizes { pieces_per_crate: 12, kilos_per_crate: 5 }
const melons = Sizes { pieces_per_crate: 6, average_piece_kilos: 1.2 }
const lemons = Sizes { kilos_per_crate: 10, average_piece_kilos: 0.125 }

// Returns the converted quantity, and whether it's an estimate.
fn convert(sizes: Sizes, quantity: Quantity, from: Unit, to: Unit) -> (Thousandths, Bool)? {
  if not sizes.converts(from, to) { return none }
  (sizes.quantity(sizes.grains(quantity, from), to), sizes.needs_average(Set.of([from, to])))
}

test convert {
  Sizes {}, 3, :piece, :piece           => (3, false)
  Sizes {}, 3, :piece, :kilo            => none
  counted, 2, :crate, :piece            => (24, false)
  counted, 1, :piece, :crate            => (0.083, false)
  counted, 1, :crate, :kilo             => none
  weighed, 1.5, :crate, :kilo           => (9, false)
  weighed, 1, :crate, :piece            => none
  counted_and_weighed, 1, :crate, :kilo => (5, false)
  counted_and_weighed, 6, :piece, :kilo => (2.5, true)
  melons, 3, :piece, :kilo              => (3.6, true)
  melons, 1, :crate, :kilo              => (7.2, true)
  melons, 1, :crate, :piece             => (6, false)
  lemons, 1, :crate, :piece             => (80, true)
  lemons, 5, :kilo, :crate              => (0.5, false)
}
