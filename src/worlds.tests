// Matches generated books, and looks for the harm that the rules in NOTES.md forbid.
import ./books { Books, CreditLine, InvoiceLine, Problem, Product }
import ./matching { Finding }
import ./money { Credit, Euros, UnitPrice }
import ./samples {
  Few, Measure, SixKiloCrate, Tenths, billed, crates, credit, invoice, product, replaced, short,
  whole,
}
import ./units { Quantity, Sizes, Thousandths, Unit, Weight }

// ## A supplier whose story is known
// Five crates of six kilos are ordered each day. The test writes the papers that the supplier
// would, and expects the matching to find what was forgotten.

type Fate = fine | left_off | replaced | credited | forgotten

data Delivery { crates_short: Few, fate: Fate, noted: SixKiloCrate }

fn crates_that_were(fate: Fate, deliveries: [Delivery]) -> Int {
  deliveries.sum(each => if each.fate == fate { Int(each.crates_short) } else { 0 })
}

test "only what the supplier forgot is owed, however its papers lump the days" (
  deliveries: [Delivery; 12],
  kilo_prices: [Few; 12],
  days_per_line: Few,
  days_per_credit: Few,
  credits_have_quantities: Bool,
) {
  sizes = Sizes { kilos_per_crate: 6 }
  var books = Books { products: [product(:kilo, sizes)], invoices: [invoice(0, 11)] }
  crate_prices = List.filled_by(12, day => 6 * kilo_prices[day / days_per_line])
  var forgotten = 0
  for day, each in deliveries {
    if each.fate == :fine { continue }
    goods = crates(each.crates_short, each.noted.holds)
    books.problems.push(short(day, goods, of: (5, :crate)))
    if each.fate == :replaced { books.replacements.push(replaced(day, on: day + 1, goods)) }
    if each.fate == :forgotten { forgotten += each.crates_short * crate_prices[day] }
  }

  for first in 0..12 by days_per_line {
    ordered = 5 * days_per_line
    kept = ordered - crates_that_were(:left_off, deliveries[first..first + days_per_line])
    price = UnitPrice.units(kilo_prices[first / days_per_line] * 10_000)
    last = first + days_per_line - 1
    books.invoice_lines.push(billed(first, last, crates(kept, (6, :kilo)), price, crates(ordered)))
  }

  for first in 0..12 by days_per_credit {
    var count = 0, euros = 0
    for day in first..first + days_per_credit {
      due = crates_that_were(:credited, deliveries[day..day + 1])
      count += due
      euros += due * crate_prices[day]
    }

    if count == 0 { continue }
    goods: Measure? = if credits_have_quantities { crates(count) } else { none }
    books.credit_lines.push(
      credit(first, first + days_per_credit - 1, Credit.units(euros * 100), 1, goods)
    )
  }

  matches = matching.match_up(books)
  expect matches.findings.all(each => each.unpaid() is not none and not each.is_estimate)

  // Each claim is rounded down to a cent, so this compares their values before rounding.
  crate = sizes.grains(1, :crate)
  settlements = matches.findings.map(each => each.settlement)
  credited = books.credit_lines.sum(line => Euros(line.amount)).to_int(:floor)
  expect settlements.sum(each => each.open() * crate_prices[each.problem.id])
    == (forgotten + credited) * crate

  // Every credit is matched. But if the papers allow several stories, the one that's found may
  // split a crate, to the nearest thousandth, which is worth under 3 cents here.
  splits = settlements.count(each => each.open() % crate != 0)
  expect matches.unmatched.sum(each => each.amount).units <= 3 * splits
}

// ## Any papers at all

type Day = Int where 1 <= it <= 8
type Extra = Int where 0 <= it <= 2

// These are smaller than a `samples.Some`, so that they often tie.
type Goods = (Few, Unit)

fn measure(goods: Goods, times: Int = 1) -> Measure { whole(goods.0 * times, goods.1) }

type Entry =
  | problem(day: Day, goods: Goods, ordered: Goods)
  | replacement(day: Day, goods: Goods)
  | line(day: Day, more_days: Extra, goods: Goods, price: Extra, ordered: Goods?)
  | credit(day: Day, more_days: Extra, amount: Few, goods: Goods?)

fn books_of(entries: [Entry], sizes: Sizes) -> Books {
  var books = Books { products: [product(:kilo, sizes)] }
  for entry in entries {
    match entry {
      :problem(day, goods, ordered) => if not books.problems.any(each => each.id == day) {
        books.problems.push(short(day, measure(goods), of: measure(ordered, times: 3)))
      }
      :replacement(day, goods) => books.replacements.push(replaced(day, on: day, measure(goods)))
      :line(day, more_days, goods, price, ordered) => {
        books.invoices.push(invoice(day, day + more_days))
        books.invoice_lines.push(
          billed(
            day,
            day + more_days,
            measure(goods, times: 3),
            UnitPrice.units(price * 13_333),
            ordered.map(each => measure(each, times: 3)),
          )
        )
      }
      :credit(day, more_days, amount, goods) => books.credit_lines.push(
        credit(
          day,
          day + more_days,
          Credit.units(amount * 150),
          1,
          goods.map(each => measure(each)),
        )
      )
    }
  }

  books
}

fn figures(finding: Finding) -> Text {
  settlement = finding.settlement
  made_good = settlement.made_good.map(
    each => (each.source, settlement.sizes.quantity(each.goods, settlement.problem.unit))
  )
  "{made_good} {settlement.expected() else -1} {finding.credits}"
}

test "what isn't marked as an estimate is the same whatever pieces weigh" (
  entries: [Entry; 16],
  is_counted: Bool,
  one: Tenths,
  other: Tenths,
) {
  crate = if is_counted { Sizes { pieces_per_crate: 3 } } else { Sizes { kilos_per_crate: 2 } }
  [first, second] = [one, other].map(tenths => {
    matching.match_up(books_of(entries, Sizes {
      ..crate,
      average_piece_kilos: Weight.units(tenths * 100),
    }))
  }) else panic("there are two")

  for at, finding in first.findings {
    expect finding.is_estimate or figures(finding) == figures(second.findings[at])
  }

  expect first.unmatched.all(each => each.is_estimate or second.unmatched.has(each))
}

test "no more is claimed than was charged, and every cent of credit is accounted for" (
  entries: [Entry; 16],
) {
  books = books_of(entries, Sizes { kilos_per_crate: 2, average_piece_kilos: 0.7 })
  matches = matching.match_up(books)
  for line in books.invoice_lines {
    claimed = matches.findings.filter(each => each.settlement.line == line)
    cents = claimed.sum(each => each.settlement.expected()?.units else 0)
    expect cents * 100_000 <= line.quantity.units * line.unit_price.units
  }

  expect matches.findings.all(each => (each.unpaid() else 0) >= 0)
  expect matches.findings.sum(each => each.credited()) + matches.unmatched.sum(each => each.amount)
    == books.credit_lines.sum(line => Euros(line.amount))
}
