import json
import ./books { InvoiceLine, Product }
import ./random_books { Draw }
import ./samples { Tenths, billed, counted, invoice, replaced, short }
import ./units { Sizes, Weight }

test "across products, what isn't marked as an estimate is the same whatever pieces weigh" (
  draw: Draw,
  averages: [Tenths; 3],
) {
  books = random_books.of_supplier(draw.any_books(), 1)
  var reweighed = copy books
  for at, edit product in reweighed.products {
    if product.sizes.average_piece_kilos is none { continue }
    product.sizes = Sizes { ..product.sizes, average_piece_kilos: Weight.units(averages[at] * 100) }
  }

  (one, other) = (of(books), of(reweighed))
  for at, entry in one.problems {
    expect entry.is_estimate == other.problems[at].is_estimate
    expect entry.is_estimate or json.encode(entry) == json.encode(other.problems[at])
    expect entry.matches.all(each => each.is_estimate == entry.is_estimate)
  }

  expect one.unmatched_credits.all(each => each.is_estimate or other.unmatched_credits.has(each))
  expect one.is_estimate or other.is_estimate or one.owed == other.owed
}

test "across products, no more is claimed than was charged" (draw: Draw) {
  books = random_books.of_supplier(draw.any_books(), 1)
  found = of(books)
  for line in books.invoice_lines.filter(line => line.unit_price > 0) {
    own = found.problems.filter(entry => {
      entry.problem.value.product_id == line.product_id and line.days.has(entry.problem.value.day)
    })

    cents = own.sum(entry => entry.expected?.units else 0)
    expect cents * 100_000 <= line.quantity.units * line.unit_price.units
  }
}

test "goods that are shown in the invoice's unit are an estimate, even while their claim waits" {
  melons = samples.product(:kilo, Sizes { average_piece_kilos: 1.2 }, name: "Melons")

  [entry] = of(Books {
    products: [melons],
    problems: [short(4, (3, :piece), of: (10, :piece))],
    invoices: [invoice(4, 8)],
    invoice_lines: [billed(4, 8, (30, :kilo), 4)],
  }).problems else panic("there's one")

  expect entry.status == :needs_ordered_total and entry.charged?.open_quantity == 3.6
  expect entry.is_estimate
}

test "pieces that wait for a counted line's order are shown at that line's average" {
  sizes = Sizes { average_piece_kilos: 1.2 }
  [entry] = of(Books {
    products: [samples.product(:piece, sizes, name: "Bar")],
    problems: [short(4, (3, :piece), of: (10, :piece))],
    invoices: [invoice(4, 8)],
    invoice_lines: [counted(4, 8, 30, 39, 28)],
  }).problems else panic("there's one")

  expect entry.status == :needs_ordered_total and entry.charged?.open_quantity == 3.9
  expect entry.is_estimate
}

// ## Replacements that can't be checked

fn is_unordered(line: InvoiceLine, books: Books) -> Bool {
  charged =
    books.invoice_lines.filter(each => each.product_id == line.product_id and each.unit_price > 0)
  line.unit_price > 0
    and line.ordered is none
    and line.days.first.through(line.days.last).any(day => {
      charged.count(each => each.days.has(day)) > 1
        or not books.problems.any(each => each.product_id == line.product_id and each.day == day)
    })
}

// This is none if a free line is too small for the replacements of its days, and may have this one.
fn is_on_a_free_line(replacement: Replacement, product: Product, books: Books) -> Bool? {
  line = books.invoice_lines.first_where(each => {
    each.product_id == product.id and each.unit_price == 0 and each.days.has(replacement.day)
  }) else return false

  free = product.sizes.grains(line.quantity, line.unit)
  if free < product.sizes.grains(replacement.quantity, replacement.unit) { return false }
  brought = books.replacements.filter(each => {
    line.days.has(each.day) and random_books.product_of(each, books) == product.id
  })

  if free < brought.sum(each => product.sizes.grains(each.quantity, each.unit)) { return none }
  true
}

test "a problem lists just the invoices that leave its replacements unchecked" (draw: Draw) {
  books = random_books.of_supplier(draw.books(), 1)
  for entry in of(books).problems {
    product =
      books.products.first_where(each => each.id == entry.problem.value.product_id) else never
    unordered = books.invoice_lines.filter(
      line => line.product_id == product.id and is_unordered(line, books)
    )
    used =
      entry.replacements.filter(each => entry.matches.any(way => way.replacement_id == each.id))

    var numbers = List<Text>()
    for invoice in books.invoices {
      on_free_lines = used
        .filter(
          each => unordered.any(line => line.invoice_id == invoice.id and line.days.has(each.day))
        )
        .map(each => is_on_a_free_line(each, product, books))
      if on_free_lines.has(false)
          or (on_free_lines.has(none) and entry.invoices_to_check.has(invoice.number)) {
        numbers.push(invoice.number)
      }
    }

    expect entry.invoices_to_check == numbers
  }
}

// Two of five crates were missing on day 4, and came on day 5.
fn replaced_crates(lines: [InvoiceLine]) -> Books {
  Books {
    products: [samples.product(:crate)],
    problems: [short(4, (2, :crate), of: (5, :crate))],
    replacements: [replaced(4, on: 5, (2, :crate))],
    invoices: [invoice(4, 8)],
    invoice_lines: lines,
  }
}

test "the kitchen's notes can give the order that checks a replacement" {
  var books = replaced_crates([billed(4, 5, (10, :crate), 20)])
  expect of(books).problems[0].status == :replacement_unchecked

  books.problems.push(short(5, (1, :crate), of: (5, :crate)))
  expect of(books).problems.map(each => each.status) == [:settled, :owed]
}

test "a replacement that's only partly on a free line is unchecked" {
  lines = [
    billed(4, 4, (5, :crate), 20),
    billed(5, 5, (6, :crate), 20),
    billed(5, 5, (1, :crate), 0),
  ]
  expect of(replaced_crates(lines)).problems[0].status == :replacement_unchecked
}

test "a free line only vouches for as many replacements as it holds" {
  var books = replaced_crates([
    billed(3, 3, (5, :crate), 20),
    billed(4, 4, (5, :crate), 20),
    billed(5, 5, (7, :crate), 20),
    billed(5, 5, (2, :crate), 0),
  ])
  books.problems.push(short(3, (2, :crate), of: (5, :crate)))
  books.replacements.push(Replacement { ..replaced(3, on: 5, (2, :crate)), id: 6 })
  expect of(books).problems.map(each => each.status) == [:replacement_unchecked, :settled]
}

test "a problem that waits or was written off keeps its status, and lists what to check" {
  var books = replaced_crates([billed(4, 5, (10, :crate), 20)])
  books.problems[0].quantity = 3
  is_written_off = each(false, true)
  books.problems[0].is_written_off = is_written_off
  entry = of(books).problems[0]
  expect entry.status == if is_written_off { :written_off } else { :needs_ordered_total }
  expect entry.invoices_to_check == ["F-1"]
}
