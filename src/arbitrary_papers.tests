// Matches papers that follow no story, and that the server might even refuse. Their few days and
// small numbers make them overlap and tie far more often than those of src/random_books.tests.
import ./books { Books }
import ./matching { Finding }
import ./money { Credit, Euros, UnitPrice }
import ./samples { Few, Measure, Tenths, billed, credit, invoice, product, replaced, short, whole }
import ./units { Sizes, Unit, Weight }

type Day = Int where 1 <= it <= 8
type Extra = Int where 0 <= it <= 2

// These are smaller than a `samples.Some`, so that they often tie.
type Goods = (Few, Unit)

fn measure(goods: Goods, times: Int = 1) -> Measure { whole(goods.0 * times, goods.1) }

type Entry =
  | problem(day: Day, goods: Goods, ordered: Goods)
  | replacement(day: Day, goods: Goods)
  | line(day: Day, more_days: Extra, goods: Goods, price: Extra, ordered: Goods?)
  | credit(day: Day, more_days: Extra, amount: Few, goods: Goods?)

fn books_of(entries: [Entry], sizes: Sizes) -> Books {
  var books = Books { products: [product(:kilo, sizes)] }
  for entry in entries {
    match entry {
      :problem(day, goods, ordered) => if not books.problems.any(each => each.id == day) {
        books.problems.push(short(day, measure(goods), of: measure(ordered, times: 3)))
      }
      :replacement(day, goods) => books.replacements.push(replaced(day, on: day, measure(goods)))
      :line(day, more_days, goods, price, ordered) => {
        books.invoices.push(invoice(day, day + more_days))
        books.invoice_lines.push(
          billed(
            day,
            day + more_days,
            measure(goods, times: 3),
            UnitPrice.units(price * 13_333),
            ordered.map(each => measure(each, times: 3)),
          )
        )
      }
      :credit(day, more_days, amount, goods) => books.credit_lines.push(
        credit(
          day,
          day + more_days,
          Credit.units(amount * 150),
          1,
          goods.map(each => measure(each)),
        )
      )
    }
  }

  books
}

fn figures(finding: Finding) -> Text {
  settlement = finding.settlement
  made_good = settlement.made_good.map(
    each => (each.source, settlement.sizes.quantity(each.goods, settlement.problem.unit))
  )
  "{made_good} {settlement.expected() else -1} {finding.credits}"
}

test "what isn't marked as an estimate is the same whatever pieces weigh" (
  entries: [Entry; 16],
  is_counted: Bool,
  one: Tenths,
  other: Tenths,
) {
  crate = if is_counted { Sizes { pieces_per_crate: 3 } } else { Sizes { kilos_per_crate: 2 } }
  [first, second] = [one, other].map(tenths => {
    matching.match_up(books_of(entries, Sizes {
      ..crate,
      average_piece_kilos: Weight.units(tenths * 100),
    }))
  }) else panic("there are two")

  for at, finding in first.findings {
    expect finding.is_estimate or figures(finding) == figures(second.findings[at])
  }

  expect first.unmatched.all(each => each.is_estimate or second.unmatched.has(each))
}

test "no more is claimed than was charged, and every cent of credit is accounted for" (
  entries: [Entry; 16],
) {
  books = books_of(entries, Sizes { kilos_per_crate: 2, average_piece_kilos: 0.7 })
  matches = matching.match_up(books)
  for line in books.invoice_lines {
    claimed = matches.findings.filter(each => each.settlement.line == line)
    cents = claimed.sum(each => each.settlement.expected()?.units else 0)
    expect cents * 100_000 <= line.quantity.units * line.unit_price.units
  }

  expect matches.findings.all(each => (each.unpaid() else 0) >= 0)
  expect matches.findings.sum(each => each.credited()) + matches.unmatched.sum(each => each.amount)
    == books.credit_lines.sum(line => Euros(line.amount))
}
