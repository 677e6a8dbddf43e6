import ./samples { Measure, counted, short }

const crates_of_four = Sizes { pieces_per_crate: 4, average_piece_kilos: 1.2 }

test "a line is counted if its order and the notes of its days are all counts" {
  is_crate_counted = each(true, false)
  sizes = if is_crate_counted {
    crates_of_four
  } else {
    Sizes { kilos_per_crate: 5, average_piece_kilos: 1.2 }
  }

  unit = each(Unit.all)
  other: Measure = (6, unit)
  expected: Pieces? = if unit == :piece or (unit == :crate and is_crate_counted) { 5 } else { none }

  (line, plain) = (counted(2, 3, 5, 6.6, 28), short(2, (1, :piece), of: (6, :piece)))
  expect pieces_of(counted(2, 3, 5, 6.6, 28, ordered: other), [plain], sizes) == expected
  expect pieces_of(line, [plain, short(3, other, of: (30, :piece))], sizes) == expected
  expect pieces_of(line, [plain, short(3, (1, :piece), of: other)], sizes) == expected

  // Other days don't matter, and nor does the unit of an order that isn't there.
  expect pieces_of(line, [plain, short(4, other, of: other)], sizes) == 5
  expect pieces_of(InvoiceLine { ..line, ordered_unit: unit }, [plain], sizes) == 5
}
