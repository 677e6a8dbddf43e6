// A supplier of one product, for which each delivery's missing crates share one fate. Five crates
// of six kilos are ordered on each of twelve days. The test writes the papers that the supplier
// would, and expects the matching to find what was forgotten.
import ./books { Books }
import ./matching
import ./money { Credit, Euros, UnitPrice }
import ./samples {
  Few, Measure, SixKiloCrate, billed, crates, credit, invoice, product, replaced, short,
}
import ./units { Sizes }

type Fate = fine | left_off | replaced | credited | forgotten

data Delivery { crates_short: Few, fate: Fate, noted: SixKiloCrate }

fn crates_that_were(fate: Fate, deliveries: [Delivery]) -> Int {
  deliveries.sum(each => if each.fate == fate { Int(each.crates_short) } else { 0 })
}

test "only what the supplier forgot is owed, however its papers lump the days" (
  deliveries: [Delivery; 12],
  kilo_prices: [Few; 12],
  days_per_line: Few,
  days_per_credit: Few,
  credits_have_quantities: Bool,
) {
  sizes = Sizes { kilos_per_crate: 6 }
  var books = Books { products: [product(:kilo, sizes)], invoices: [invoice(0, 11)] }
  crate_prices = List.filled_by(12, day => 6 * kilo_prices[day / days_per_line])
  var forgotten = 0
  for day, each in deliveries {
    if each.fate == :fine { continue }
    goods = crates(each.crates_short, each.noted.holds)
    books.problems.push(short(day, goods, of: (5, :crate)))
    if each.fate == :replaced { books.replacements.push(replaced(day, on: day + 1, goods)) }
    if each.fate == :forgotten { forgotten += each.crates_short * crate_prices[day] }
  }

  for first in 0..12 by days_per_line {
    ordered = 5 * days_per_line
    kept = ordered - crates_that_were(:left_off, deliveries[first..first + days_per_line])
    price = UnitPrice.units(kilo_prices[first / days_per_line] * 10_000)
    last = first + days_per_line - 1
    books.invoice_lines.push(billed(first, last, crates(kept, (6, :kilo)), price, crates(ordered)))
  }

  for first in 0..12 by days_per_credit {
    var count = 0, euros = 0
    for day in first..first + days_per_credit {
      due = crates_that_were(:credited, deliveries[day..day + 1])
      count += due
      euros += due * crate_prices[day]
    }

    if count == 0 { continue }
    goods: Measure? = if credits_have_quantities { crates(count) } else { none }
    books.credit_lines.push(
      credit(first, first + days_per_credit - 1, Credit.units(euros * 100), 1, goods)
    )
  }

  matches = matching.match_up(books)
  expect matches.findings.all(each => each.unpaid() is not none and not each.is_estimate)

  // Each claim is rounded down to a cent, so this compares their values before rounding.
  crate = sizes.grains(1, :crate)
  settlements = matches.findings.map(each => each.settlement)
  credited = books.credit_lines.sum(line => Euros(line.amount)).to_int(:floor)
  expect settlements.sum(each => each.open() * crate_prices[each.problem.id])
    == (forgotten + credited) * crate

  // Every credit is matched. But if the papers allow several stories, the one that's found may
  // split a crate, to the nearest thousandth, which is worth under 3 cents here.
  splits = settlements.count(each => each.open() % crate != 0)
  expect matches.unmatched.sum(each => each.amount).units <= 3 * splits
}
