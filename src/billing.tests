import ./samples { billed, invoice, short }

test "a delivery's line is the one that charged for its day" {
  problem = short(4, (1, :kilo), of: (5, :kilo))
  (its_own, later, free) =
    (billed(2, 4, (5, :kilo), 3), billed(5, 9, (5, :kilo), 9), billed(4, 4, (1, :kilo), 0))
  expect billing_of(problem, [invoice(1, 9)], [later, free, its_own]) == :charged(2)
  expect billing_of(problem, [invoice(1, 9)], [its_own, its_own]) == :charged_twice
  expect billing_of(problem, [invoice(1, 9)], [later, free]) == :not_charged(1)
  expect billing_of(problem, [invoice(5, 9)], [later]) == :awaited
}

test "a piece of a crate is priced without rounding the quantity" {
  sizes = Sizes { pieces_per_crate: 12 }
  expect euros_for(sizes.grains(1, :piece), sizes, billed(1, 1, (1, :crate), 24)) == 2
}

test "a part of a cent isn't claimed" {
  sizes = Sizes {}
  expect euros_for(sizes.grains(2.5, :kilo), sizes, billed(1, 1, (5, :kilo), 3.25)) == 8.12
}
