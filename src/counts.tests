import json
import time
import ./books { Books, Product }
import ./random_books { Draw }
import ./matching
import ./money { Credit }
import ./samples { Measure, counted, credit_note, invoice, replaced, short, weighed, whole }
import ./statement { Match }
import ./units { Weight }

const crates_of_four = Sizes { pieces_per_crate: 4, average_piece_kilos: 1.2 }

test "a line is counted if its order and the notes of its days are all counts" {
  is_crate_counted = each(true, false)
  sizes = if is_crate_counted {
    crates_of_four
  } else {
    Sizes { kilos_per_crate: 5, average_piece_kilos: 1.2 }
  }

  unit = each(Unit.all)
  other: Measure = (6, unit)
  expected: Pieces? = if unit == :piece or (unit == :crate and is_crate_counted) { 5 } else { none }

  (line, plain) = (counted(2, 3, 5, 6.6, 28), short(2, (1, :piece), of: (6, :piece)))
  expect pieces_of(counted(2, 3, 5, 6.6, 28, ordered: other), [plain], sizes) == expected
  expect pieces_of(line, [plain, short(3, other, of: (30, :piece))], sizes) == expected
  expect pieces_of(line, [plain, short(3, (1, :piece), of: other)], sizes) == expected

  // Other days don't matter, and nor does the unit of an order that isn't there.
  expect pieces_of(line, [plain, short(4, other, of: other)], sizes) == 5
  expect pieces_of(InvoiceLine { ..line, ordered_unit: unit }, [plain], sizes) == 5
}

fn may_replace_kilos(line: InvoiceLine, books: Books) -> Bool {
  books.problems.any(problem => {
    is_in_reach =
      problem.day <= line.days.last and time.days_between(problem.day, line.days.first) <= 14
    brought =
      books.replacements.filter(each => each.problem_id == problem.id and line.days.has(each.day))
    problem.product_id == line.product_id
      and ((is_in_reach and problem.unit == :kilo) or brought.any(each => each.unit == :kilo))
  })
}

// A free line goes by its weight against kilos, which src/free_goods.tests checks.
test "a counted line makes good just what that many pieces would" (draw: Draw) {
  books = Books {
    ..random_books.of_supplier(draw.books_with_pieces(), each(1, 2)),
    credit_lines: [],
  }

  var by_the_piece = copy books
  for edit line in by_the_piece.invoice_lines {
    product = books.products.first_where(each => each.id == line.product_id) else never
    problems = books.problems.filter(each => each.product_id == product.id)
    pieces = pieces_of(line, problems, product.sizes) else continue
    if line.unit_price == 0 and may_replace_kilos(line, books) { continue }
    line = InvoiceLine { ..line, quantity: whole(pieces, :piece).0, unit: :piece, pieces: none }
  }

  plain = statement.of(by_the_piece).problems
  for at, entry in statement.of(books).problems {
    expect entry.matches.map(each => Match { ..each, is_estimate: plain[at].is_estimate })
      == plain[at].matches
    expect entry.invoices_to_check == plain[at].invoices_to_check
    expect entry.is_estimate or not plain[at].is_estimate
  }
}

test "pieces change nothing on a line that isn't counted, or that weighs no problem" (draw: Draw) {
  books = random_books.of_supplier(draw.books_with_pieces(), each(1, 2))
  var plain = copy books
  for edit line in plain.invoice_lines {
    product = books.products.first_where(each => each.id == line.product_id) else never
    problems = books.problems.filter(each => each.product_id == product.id)
    line.pieces = pieces_of(line, problems, product.sizes)
  }

  weighings = matching.match_up(books).findings.filter_map(each => each.settlement.weighing)
  for edit line in plain.credit_lines {
    if not weighings.any(each => each.credits.has(line)) { line.pieces = none }
  }

  expect json.encode(statement.of(books)) == json.encode(statement.of(plain))
}

test "no more pieces are claimed than a line billed, and no claim is for more than it charged" (
  draw: Draw,
) {
  books = random_books.of_supplier(draw.books_with_pieces(), each(1, 2))
  all = matching.match_up(books).findings.map(each => each.settlement)
  for own in all {
    (some(line), some(weighing), none) = (own.line, own.weighing, own.wait) else continue
    expect all.filter(each => each.line == line).sum(each => Int(each.open()))
      <= own.sizes.grains_in(weighing.pieces)
    expect (own.expected() else never).units * 100_000
      <= line.quantity.units * line.unit_price.units
  }
}

// ## A fishmonger whose story is known
// Four fish are ordered each day, and no two weigh the same. A replacement comes the next day, and
// a credit is for one fish at its real weight, to the nearest cent.

type Fate = fine | left_off | replaced | credited | forgotten
type FishGrams = Int where 800 <= it <= 1600
type UpToEight = Int where 1 <= it <= 8

data Fish { grams: FishGrams, fate: Fate }

const per_kilo: UnitPrice = 28.35

fn papers(deliveries: [[Fish; 4]], days_per_line: Int, average: Weight = 1.2) -> Books {
  sizes = Sizes { average_piece_kilos: average }
  var books = Books {
    products: [samples.product(:piece, sizes, name: "Bar")],
    invoices: [invoice(0, 30)],
    credit_notes: [credit_note()],
  }

  for day, all in deliveries {
    refused = all.count(fish => fish.fate != :fine)
    if refused > 0 {
      books.problems.push(short(day, whole(refused, :piece), of: whole(4, :piece)))
    }

    brought = all.count(fish => fish.fate == :replaced)
    if brought > 0 {
      books.replacements.push(replaced(day, on: day + 1, whole(brought, :piece)))
    }

    for fish in all.filter(fish => fish.fate == :credited) {
      cents = (fish.grams * per_kilo.units + 50_000) / 100_000
      books.credit_lines.push(weighed(day, 1, Quantity.units(fish.grams), Credit.units(cents)))
    }
  }

  for first in 0..deliveries.size by days_per_line {
    end = min(first + days_per_line, deliveries.size)
    billed = deliveries[first..end].flat_map(all => all.filter(fish => fish.fate != :left_off))
    pieces = Pieces.of(billed.size) else continue
    kilos = Quantity.units(billed.sum(fish => Int(fish.grams)))
    books.invoice_lines.push(
      counted(first, end - 1, pieces, kilos, per_kilo, whole(4 * (end - first), :piece))
    )
  }

  books
}

test "just the fish that were billed and not replaced are claimed, whatever the average is" (
  deliveries: [[Fish; 4]; 8],
  days_per_line: UpToEight,
  average: Weight,
) {
  found = statement.of(papers(deliveries, days_per_line))
  due = deliveries.sum(all => all.count(fish => fish.fate is :credited | :forgotten))
  expect found.problems.sum(each => each.claimed_quantity else panic("nothing waits"))
    == Thousandths(due)
  expect json.encode(found) == json.encode(statement.of(papers(deliveries, days_per_line, average)))
}

test "if no fish was forgotten, each claim is for just what its credited fish weighed" (
  story: [[Fish; 4]; 8],
  days_per_line: UpToEight,
) {
  var deliveries = story
  for edit all in deliveries {
    for edit fish in all {
      if fish.fate == :forgotten { fish.fate = :credited }
    }
  }

  books = papers(deliveries, days_per_line)
  for entry in statement.of(books).problems {
    problem = entry.problem.value
    credited = deliveries[problem.id].filter(fish => fish.fate == :credited)
    grams = credited.sum(fish => Int(fish.grams))
    expected = Euros.units(grams * per_kilo.units / 100_000)
    expect entry.claimed_quantity == Thousandths(credited.size) and not entry.is_estimate
    expect entry.expected == expected and (entry.charged?.open_quantity.units else 0) == grams

    // Credits that were each rounded down may leave a cent.
    paid = books.credit_lines.filter(line => line.covers(problem)).sum(line => Euros(line.amount))
    expect entry.owed == max(expected - paid, 0)
  }
}

test "a line's claims together are for no more than it billed" (
  deliveries: [[Fish; 4]; 8],
  days_per_line: UpToEight,
  is_overstated: Bool,
) {
  var books = papers(deliveries, days_per_line)
  if is_overstated {
    for edit line in books.credit_lines { line.quantity = 2 }
  }

  entries = statement.of(books).problems
  for line in books.invoice_lines {
    own = entries.filter(each => line.days.has(each.problem.value.day))
    expect own.sum(each => each.expected else panic("nothing waits")).units * 100_000
      <= line.quantity.units * per_kilo.units
  }
}

// A day's refused fish, and what a credit says that each of them weighed.
data Refused { count: UpToEight, grams: FishGrams? }

test "weighed fish get their weight first, oldest first, and the others share the rest" (
  days: [Refused; 4],
  kept: UpToEight?,
  is_ordered: Bool,
) {
  // The line's fish average 1.2 kilos, and cost a cent a gram.
  pieces = Pieces(days.sum(each => Int(each.count)) + (kept else 0))
  ordered: Measure? = if is_ordered { whole(pieces, :piece) } else { none }
  var books = papers([], days_per_line: 1)
  books.invoice_lines.push(counted(0, 9, pieces, Quantity.units(1200 * pieces), 10, ordered))

  var left = 1200 * pieces, weights = [0; 4], unweighed = 0
  for on, refused in days {
    books.problems.insert(
      0,
      short(on, whole(refused.count, :piece), of: whole(refused.count, :piece)),
    )
    grams = refused.count * (refused.grams else {
      unweighed += refused.count
      continue
    })

    books.credit_lines.push(weighed(on, refused.count, Quantity.units(grams), Credit.units(grams)))
    weights[on] = min(grams, left)
    left -= weights[on]
  }

  for on, entry in statement.of(books).problems {
    Refused { count, grams } = days[on]
    weight = if grams is none { min(1200 * count, left * count / unweighed) } else { weights[on] }
    expect entry.expected == if is_ordered { some(Euros.units(weight)) } else { none }
    expect entry.is_estimate or grams.map(each => count * each) == weight

    // The weight that's shown is rounded to the nearest gram.
    shown = if grams is none {
      min(1200 * count, (2 * left * count + unweighed) / (2 * unweighed))
    } else {
      weight
    }

    expect entry.charged?.open_quantity.units == shown
  }
}

test "fish at their line's average aren't cut, even if that's no round weight" {
  var books = papers([], days_per_line: 1)
  books.problems = [1, 2, 3].map(on => short(on, whole(1, :piece), of: whole(1, :piece)))
  books.invoice_lines = [counted(1, 3, 3, 3.5, 28)]
  expect matching.match_up(books).findings.all(each => each.settlement.cut is none)
}
