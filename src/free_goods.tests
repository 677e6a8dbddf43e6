// What the goods on a free line make up for.
import json
import time
import ./books { Books, CreditLine, InvoiceLine, Problem, Product, Replacement }
import ./random_books { Draw }
import ./matching { Finding }
import ./money { Credit, Euros }
import ./samples {
  Few, Measure, SixKiloCrate, billed, counted, crates, credit, credit_note, invoice, product,
  refused, replaced, short, whole,
}
import ./statement
import ./units { Pieces, Quantity, Sizes, Thousandths, Weight }

// ## Free goods that went back

// A crate that was brought to make up for a problem.
type Welcome = refused | kept | noted

// A day when only free crates come. The supplier may list them on one line or on two.
data Attempt { crates: [Welcome?; 3], refusal: SixKiloCrate, is_split: Bool }

fn Attempt.count(self, is_counted: fn(Welcome) -> Bool) -> Int {
  @crates.count(crate => crate is some(welcome) and is_counted(welcome))
}

test "we're owed just the crates that we paid for and didn't get to keep" (
  attempts: [Attempt; 4],
  days_per_line: Few,
) {
  sizes = Sizes { kilos_per_crate: 6 }
  var books = Books {
    products: [product(:crate, sizes)],
    problems: [short(9, crates(12), of: crates(12))],
    invoices: [invoice(9, 20)],
    invoice_lines: [billed(9, 9, crates(12), 18)],
  }

  for at, attempt in attempts {
    on = 10 + at
    (sent_back, noted) = (attempt.count(it => it == :refused), attempt.count(it => it == :noted))
    if noted > 0 { books.replacements.push(replaced(9, on, crates(noted))) }
    if sent_back == 0 { continue }
    order = crates(attempt.count(_ => true))
    books.problems.push(refused(on, crates(sent_back, attempt.refusal.holds), of: order))
  }

  for first in 0..attempts.size by days_per_line {
    end = min(first + days_per_line, attempts.size)
    all = attempts[first..end].sum(attempt => attempt.count(_ => true))
    part = if attempts[first].is_split { all / 2 } else { 0 }
    for count in [part, all - part].filter(count => count > 0) {
      books.invoice_lines.push(billed(10 + first, 9 + end, crates(count), 0))
    }
  }

  kept = attempts.sum(attempt => attempt.count(it => it != :refused))
  found = statement.of(books)
  expect found.owed == Euros(18 * (12 - kept)) and not found.is_estimate
  expect found.problems[1..].all(entry => entry.status == :settled)
}

// Two of five crates were missing on day 2, and all five were billed.
fn two_crates_short(lines: [InvoiceLine], problems: [Problem]) -> Books {
  sizes = Sizes { kilos_per_crate: 6, average_piece_kilos: 1.2 }
  Books {
    products: [product(:crate, sizes)],
    problems: [short(2, crates(2), of: crates(5))] + problems,
    invoices: [invoice(2, 9)],
    invoice_lines: [billed(2, 2, crates(5), 18)] + lines,
  }
}

test "a refusal isn't taken from free lines if a line charges for its day" {
  lines = [billed(3, 3, crates(0), 18), billed(3, 3, crates(2), 0)]
  expect statement.of(two_crates_short(lines, [refused(3, crates(2), of: crates(2))])).owed == 0
}

test "a noted replacement leaves a refusal the free line that it needs" {
  lines = [billed(3, 4, crates(1), 0), billed(4, 4, crates(1), 0)]
  var books = two_crates_short(lines, [refused(3, crates(1), of: crates(1))])
  books.replacements.push(replaced(2, on: 4, crates(1)))
  expect statement.of(books).owed == 18
}

test "if an average decides whether the free lines hold the order, the claim is an estimate" {
  (pieces, owed) = each((Quantity(10), Euros(36)), (Quantity(11), Euros(0)))
  refusal = refused(3, crates(2), of: (pieces, :piece))
  entry = statement.of(two_crates_short([billed(3, 3, crates(2), 0)], [refusal])).problems[0]
  expect entry.owed == owed and entry.is_estimate
}

// ## Problems that wait

fn is_owed(finding: Finding) -> Bool {
  (finding.unpaid() else 0) > 0 and not finding.settlement.problem.is_written_off
}

fn reaches(free: InvoiceLine, problem: Problem) -> Bool {
  free.product_id == problem.product_id
    and problem.day <= free.days.last
    and time.days_between(problem.day, free.days.first) <= 14
}

test "no problem is owed while one that waits has free goods that it could use" (draw: Draw) {
  // A match only names its invoice, so each line gets its own.
  var books = random_books.of_supplier(draw.books_with_free_goods(), each(1, 2))
  for at, edit line in books.invoice_lines { line.invoice_id = at }

  findings = matching.match_up(books).findings
  for waiting in findings.filter(each => each.settlement.wait is not none) {
    for part in waiting.settlement.made_good {
      :free_line(at) = part.source else continue
      free = books.invoice_lines[at]
      expect not findings.any(each => is_owed(each) and reaches(free, each.settlement.problem))
    }
  }
}

test "problems that have no invoice yet don't change what the others are owed" (draw: Draw) {
  // Another problem on a credit line's days would stop it from weighing one.
  var books = random_books.of_supplier(draw.books_with_free_goods(), each(1, 2))
  for edit line in books.credit_lines { line.pieces = none }

  // A replacement bears on the lines of its own day.
  is_awaited = books.problems.map(problem => {
    not books.invoices.any(each => each.days.has(problem.day))
      and not books.replacements.any(each => each.problem_id == problem.id)
  })

  var without = Books { ..books, problems: [] }
  for at, problem in books.problems {
    if not is_awaited[at] { without.problems.push(problem) }
  }

  expect statement.of(books).owed == statement.of(without).owed
}

// Day 12 has no invoice yet. Returns the goods that each problem has open, and the unmatched
// credit.
fn beside_one_that_waits(
  take books: Books,
  credit_lines: [CreditLine],
) -> (List<Thousandths>, Euros) {
  books.problems.push(short(12, crates(2), of: crates(5)))
  books.invoices.push(invoice(13, 13))
  books.invoice_lines.push(billed(13, 13, crates(2), 0))
  books.credit_lines = credit_lines
  matches = matching.match_up(books)
  (
    matches.findings.map(each => each.settlement.quantity(each.settlement.open())),
    matches.unmatched.sum(each => each.amount),
  )
}

test "a problem that waits only gets the free goods that a credit pays for" {
  books = two_crates_short([], [])
  expect beside_one_that_waits(books, []) == ([0, 2], 0)
  expect beside_one_that_waits(books, [credit(2, 2, 18)]) == ([1, 1], 0)
  expect beside_one_that_waits(books, [credit(2, 2, 10)]) == ([0.555, 1.445], 0.01)
  expect beside_one_that_waits(books, [credit(2, 2, 40)]) == ([2, 0], 4)
}

test "a credit frees goods for a problem that waits, by way of what a lumped line left off" {
  // The free line only reaches day 2, which is left off if the older problem is credited.
  var books = two_crates_short([], [short(-5, crates(2), of: crates(5))])
  books.invoices = [invoice(-5, 9)]
  books.invoice_lines = [billed(-5, 2, crates(8), 18, ordered: crates(10))]
  expect beside_one_that_waits(books, []) == ([0, 0, 2], 0)
  expect beside_one_that_waits(books, [credit(-5, -5, 36)]) == ([2, 0, 0], 0)
}

test "a lump sum frees no more goods than it pays for" {
  books = two_crates_short(
    [billed(3, 3, crates(5), 18), billed(4, 4, crates(2), 0)],
    [short(3, crates(2), of: crates(5))],
  )
  expect beside_one_that_waits(books, [credit(2, 3, 18, product_id: none)]) == ([1, 0, 1], 0)
}

// ## Free lines that have both a weight and pieces

test "if the kitchen notes only kilos, a free line's pieces change nothing" (draw: Draw) {
  var books = random_books.of_supplier(draw.books_with_free_goods(), each(1, 2))
  for edit each in books.problems { each.unit = :kilo }
  for edit each in books.replacements { each.unit = :kilo }

  var plain = copy books
  for edit line in plain.invoice_lines {
    if line.unit_price == 0 { line.pieces = none }
  }

  expect json.encode(statement.of(books)) == json.encode(statement.of(plain))
}

type Fate = left_off | credited | forgotten | replaced | replaced_and_noted
type FishGrams = Int where 300 <= it <= 3000

data Refusal { count: Few, fate: Fate, is_in_kilos: Bool }

test "a free fish makes up for just one fish, whether that was noted in kilos or in pieces" (
  refusals: [Refusal; 6],
  grams: FishGrams,
  average: Weight,
  is_split: Bool,
) {
  // The fish all weigh the same, and cost a cent a gram.
  sizes = Sizes { average_piece_kilos: average }
  var books = Books {
    products: [product(:piece, sizes)],
    invoices: [invoice(0, 9)],
    credit_notes: [credit_note()],
  }

  for on, refusal in refusals {
    kilos = Quantity.units(refusal.count * grams)
    goods: Measure = if refusal.is_in_kilos { (kilos, :kilo) } else { whole(refusal.count, :piece) }

    books.problems.push(short(on, goods, of: goods))
    if refusal.fate == :left_off { continue }
    books.invoice_lines.push(counted(on, on, refusal.count, kilos, 10))
    if refusal.fate == :replaced_and_noted {
      books.replacements.push(Replacement { ..replaced(on, on: 9, goods), id: on })
    } else if refusal.fate == :credited {
      books.credit_lines.push(credit(on, on, Credit.units(kilos.units)))
    }
  }

  free = refusals
    .filter(each => each.fate is :replaced | :replaced_and_noted)
    .sum(each => Int(each.count))
  part = if is_split { free / 2 } else { 0 }
  for count in [part, free - part].filter(count => count > 0) {
    books.invoice_lines.push(counted(9, 9, Pieces(count), Quantity.units(count * grams), 0))
  }

  forgotten = refusals.filter(each => each.fate == :forgotten).sum(each => Int(each.count))
  found = statement.of(books)
  expect found.owed.units == forgotten * grams and found.unmatched_credits.is_empty()
}

test "kilos that wait get the weight that pieces have left of a free line" {
  books = Books {
    products: [product(:piece, Sizes { average_piece_kilos: 1.2 })],
    problems: [short(2, (1, :piece), of: (6, :piece)), short(4, (3, :kilo), of: (6, :kilo))],
    invoices: [invoice(2, 2), invoice(5, 5)],
    invoice_lines: [billed(2, 2, (6, :piece), 20), counted(5, 5, 2, 4, 0)],
  }

  [piece, kilos] = statement.of(books).problems else panic("there are two")
  expect piece.status == :settled and kilos.status == :awaiting_invoice
  expect kilos.matches.map(each => each.quantity) == [2]
}
