import json
import ./books { Product }
import ./drawn { Draw }
import ./samples { billed, invoice, short }
import ./units { Sizes, Weight }

type Tenths = Int where 1 <= it <= 40

test "across products, what isn't marked as an estimate is the same whatever pieces weigh" (
  draw: Draw,
  averages: [Tenths; 3],
) {
  books = drawn.of_supplier(draw.books(), 1)
  var reweighed = copy books
  for at, edit product in reweighed.products {
    if product.sizes.average_piece_kilos is none { continue }
    product.sizes = Sizes { ..product.sizes, average_piece_kilos: Weight.units(averages[at] * 100) }
  }

  (one, other) = (of(books), of(reweighed))
  for at, entry in one.problems {
    expect entry.is_estimate == other.problems[at].is_estimate
    expect entry.is_estimate or json.encode(entry) == json.encode(other.problems[at])
    expect entry.matches.all(each => each.is_estimate == entry.is_estimate)
  }

  expect one.unmatched_credits.all(each => each.is_estimate or other.unmatched_credits.has(each))
  expect one.is_estimate or other.is_estimate or one.owed == other.owed
}

test "across products, no more is claimed than was charged" (draw: Draw) {
  books = drawn.of_supplier(draw.books(), 1)
  found = of(books)
  for line in books.invoice_lines.filter(line => line.unit_price > 0) {
    own = found.problems.filter(entry => {
      entry.problem.value.product_id == line.product_id and line.days.has(entry.problem.value.day)
    })

    cents = own.sum(entry => entry.expected?.units else 0)
    expect cents * 100_000 <= line.quantity.units * line.unit_price.units
  }
}

test "goods that are shown in the invoice's unit are an estimate, even while their claim waits" {
  melons = Product {
    id: 1,
    supplier_id: 1,
    name: "Melons",
    unit: :kilo,
    sizes: Sizes { average_piece_kilos: 1.2 },
  }

  [entry] = of(Books {
    products: [melons],
    problems: [short(4, (3, :piece), of: (10, :piece))],
    invoices: [invoice(4, 8)],
    invoice_lines: [billed(4, 8, (30, :kilo), 4)],
  }).problems else panic("there's one")

  expect entry.status == :needs_ordered_total and entry.charged?.open_quantity == 3.6
  expect entry.is_estimate
}
