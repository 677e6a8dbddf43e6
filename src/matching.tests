import ./samples { billed, counted, credit, invoice, short, weighed }
import ./units { Sizes }

fn product(id: Int) -> Product {
  samples.product(:kilo, Sizes { kilos_per_crate: 6, average_piece_kilos: 1.2 }, id)
}

// Product 1 was 12 kilos short at 3 euros on day 4, and 6 kilos at 4 euros on day 6. Product 2 was
// 1 kilo short at 10 euros on day 7. So 36, 24 and 10 euros are due.
fn week() -> Books {
  Books {
    products: [product(1), product(2)],
    problems: [
      Problem { ..short(7, (1, :kilo), of: (2, :kilo)), product_id: 2 },
      short(6, (1, :crate), of: (5, :crate)),
      short(4, (2, :crate), of: (5, :crate)),
    ],
    invoices: [invoice(1, 31)],
    invoice_lines: [
      billed(4, 4, (30, :kilo), 3),
      billed(6, 6, (30, :kilo), 4),
      InvoiceLine { ..billed(7, 7, (2, :kilo), 10), product_id: 2 },
    ],
  }
}

// What's unpaid for each problem, and what's left of the credits.
fn after(credit_lines: [CreditLine], books: Books = week()) -> (List<Euros>, Euros) {
  matches = match_up(Books { ..books, credit_lines })
  unpaid = matches.findings.map(finding => finding.unpaid() else panic("it waits"))
  (unpaid, matches.unmatched.sum(each => each.amount))
}

test "a credit only counts toward its product and its days" {
  expect after([]) == ([36, 24, 10], 0)
  expect after([credit(4, 8, 100)]) == ([0, 0, 10], 40)
  expect after([credit(5, 8, 100)]) == ([36, 0, 10], 76)
  expect after([credit(1, 3, 100)]) == ([36, 24, 10], 100)
}

test "a lump sum pays a problem of that very amount, or else the oldest" {
  expect after([credit(4, 8, 10, product_id: none)]) == ([36, 24, 0], 0)
  expect after([credit(4, 8, 65, product_id: none)]) == ([0, 0, 5], 0)
}

test "overlapping credits all count" {
  lines = [credit(4, 8, 30), credit(4, 4, 36, product_id: none)]
  expect after(lines) == ([0, 0, 10], 6)
  expect after(lines.reversed()) == ([0, 0, 10], 6)
}

test "a credit waits for its problem's invoice" {
  matches =
    match_up(Books { ..week(), invoices: [], invoice_lines: [], credit_lines: [credit(4, 4, 36)] })
  expect matches.findings.all(finding => finding.unpaid() is none)
  expect matches.unmatched.map(each => each.amount) == [36]
}

test "a problem that shares a credit with an estimate is one too" {
  var books = week()
  books.problems[2] = short(4, (3, :piece), of: (30, :kilo))
  books.credit_lines = [credit(4, 8, 20)]
  expect match_up(books).findings.map(finding => finding.is_estimate) == [true, true, false]
  books.credit_lines = [credit(4, 4, 20), credit(6, 6, 20)]
  expect match_up(books).findings.map(finding => finding.is_estimate) == [true, false, false]
  expect match_up(books).unmatched.map(each => each.is_estimate) == [true]
}

test "a credit's quantity is converted, and shows which deliveries were underpaid" {
  expect after([credit(4, 8, 54)]) == ([0, 6, 10], 0)
  expect after([credit(4, 8, 45, goods: (3, :crate))]) == ([6, 9, 10], 0)
  expect after([credit(4, 8, 18, goods: (6, :kilo))]) == ([36, 6, 10], 0)
}

test "a credit in pieces for a problem in crates of kilos is an estimate" {
  books = Books { ..week(), credit_lines: [credit(4, 4, 36, goods: (10, :piece))] }
  expect match_up(books).findings.map(finding => finding.is_estimate) == [true, false, false]
}

test "what a lumped line left off is the problem that wasn't credited" {
  books = Books {
    products: [product(1)],
    problems: [short(4, (2, :kilo), of: (5, :kilo)), short(6, (2, :kilo), of: (5, :kilo))],
    invoices: [invoice(4, 8)],
    invoice_lines: [billed(4, 8, (8, :kilo), 3, ordered: (10, :kilo))],
  }

  on = each(4, 6)
  line = each(
    credit(on, on, 6, goods: (2, :kilo)),
    credit(on, on, 6),
    credit(on, on, 6, product_id: none),
  )
  expect after([line], books) == ([0, 0], 0)
}

test "a credit that spans two prices finds the problem that it's for" {
  books = Books {
    products: [product(1)],
    problems: [7, 8, 10].map(on => short(on, (2, :kilo), of: (5, :kilo))),
    invoices: [invoice(1, 14)],
    invoice_lines: [
      billed(7, 7, (5, :kilo), 3),
      billed(8, 14, (8, :kilo), 4, ordered: (10, :kilo)),
    ],
  }

  (unpaid, unmatched) = after([credit(7, 8, 8, goods: (2, :kilo))], books)
  expect unpaid.sum() == 6 and unmatched == 0
}

test "a credit that's too small doesn't split what was left off" {
  books = Books {
    products: [product(1)],
    problems: [4, 6].map(on => short(on, (2, :kilo), of: (5, :kilo))),
    invoices: [invoice(4, 8)],
    invoice_lines: [billed(4, 8, (8, :kilo), 3, ordered: (10, :kilo))],
  }

  expect after([credit(4, 4, 5, goods: (2, :kilo))], books) == ([1, 0], 0)
}

test "a free line moves to a cheaper problem, to make room for a credit" {
  books = Books {
    products: [product(1)],
    problems: [
      short(6, (2, :kilo), of: (5, :kilo)),
      short(8, (1, :kilo), of: (5, :kilo)),
      short(10, (1, :kilo), of: (5, :kilo)),
    ],
    invoices: [invoice(1, 14)],
    invoice_lines: [
      billed(6, 8, (9, :kilo), 6, ordered: (10, :kilo)),
      billed(10, 10, (5, :kilo), 12),
      billed(9, 11, (1, :kilo), 0),
    ],
  }

  expect after([credit(6, 6, 6), credit(10, 10, 12)], books) == ([0, 0, 0], 0)
}

test "a credit for a product chooses before a lump sum" {
  lines = [credit(4, 6, 30, product_id: none), credit(4, 8, 40)]
  findings = match_up(Books { ..week(), credit_lines: lines }).findings
  expect findings[0].credits.map(each => (each.line.product_id, each.amount)) == [(1, 36)]
}

test "an estimate reaches another product by a lump sum, and goes on by a lumped line" {
  books = Books {
    products: [product(1), product(2)],
    problems: [
      Problem { ..short(3, (1, :piece), of: (5, :piece)), product_id: 2 },
      short(4, (2, :kilo), of: (5, :kilo)),
      short(6, (2, :kilo), of: (5, :kilo)),
      short(9, (2, :kilo), of: (5, :kilo)),
    ],
    invoices: [invoice(1, 9)],
    invoice_lines: [
      InvoiceLine { ..billed(3, 3, (6, :kilo), 3), product_id: 2 },
      billed(4, 8, (8, :kilo), 3, ordered: (10, :kilo)),
      billed(9, 9, (5, :kilo), 3),
    ],
    credit_lines: [credit(3, 4, 6, product_id: none)],
  }

  expect match_up(books).findings.map(each => each.is_estimate) == [true, true, true, false]
}

test "a lump sum for all that's due leaves not a cent to ask for" {
  books = Books {
    products: [product(1)],
    problems: [
      short(4, (3, :kilo), of: (5, :kilo)),
      short(6, (1.5, :kilo), of: (5, :kilo)),
      short(7, (2.35, :kilo), of: (5, :kilo)),
    ],
    invoices: [invoice(4, 8)],
    invoice_lines: [billed(4, 8, (12.5, :kilo), 2.35, ordered: (15, :kilo))],
  }

  expect after([], books) == ([1.17, 3.52, 5.52], 0)
  expect after([credit(4, 8, 10.21)], books) == ([0, 0, 0], 0)
}

test "paying for the rest of a problem doesn't take its free goods away" {
  // The first problem has no invoice yet.
  books = Books {
    products: [product(1)],
    problems: [short(4, (3, :kilo), of: (5, :kilo)), short(6, (4, :kilo), of: (5, :kilo))],
    invoices: [invoice(6, 7)],
    invoice_lines: [billed(6, 6, (5, :kilo), 3), billed(7, 7, (2, :kilo), 0)],
  }

  expect match_up(books).findings[1].unpaid() == 6
  paid = Books { ..books, credit_lines: [credit(6, 6, 6, goods: (2, :kilo))] }
  expect match_up(paid).findings[1].unpaid() == 0
}

test "what answers a reminder doesn't go to the rest that was written off" {
  // Day 4 was credited 5 of its 6 euros, and day 6 was left off.
  written_off = Problem {
    ..short(4, (2, :kilo), of: (5, :kilo)),
    is_written_off: true,
    expected_at_write_off: 6,
    credited_at_write_off: 5,
  }

  books = Books {
    products: [product(1)],
    problems: [written_off] + [6, 9].map(on => short(on, (2, :kilo), of: (5, :kilo))),
    invoices: [invoice(4, 10)],
    invoice_lines: [billed(4, 8, (8, :kilo), 3, ordered: (10, :kilo)), billed(9, 9, (5, :kilo), 3)],
  }

  expect after([credit(4, 4, 5)], books) == ([1, 0, 6], 0)
  expect after([credit(4, 4, 5), credit(4, 9, 6)], books) == ([1, 0, 0], 0)
}

test "free goods go to a problem that's owed before one that was written off" {
  written_off = Problem {
    ..short(6, (2, :kilo), of: (5, :kilo)),
    is_written_off: true,
    expected_at_write_off: 6,
    credited_at_write_off: 0,
  }

  books = Books {
    products: [product(1)],
    problems: [short(4, (2, :kilo), of: (5, :kilo)), written_off],
    invoices: [invoice(4, 9)],
    invoice_lines: [4, 6].map(on => billed(on, on, (5, :kilo), 3)) + [billed(9, 9, (2, :kilo), 0)],
  }

  expect after([], books) == ([0, 6], 0)
}

// ## Counted lines

test "a weight's mark follows the pieces that end up open" {
  // The free piece is for day 6, unless that's credited. Day 6's piece is all that its line billed.
  books = Books {
    products: [product(1)],
    problems: [short(4, (1, :piece), of: (6, :piece)), short(6, (1, :piece), of: (1, :piece))],
    invoices: [invoice(4, 8)],
    invoice_lines: [counted(4, 4, 6, 6.6, 28), counted(6, 6, 1, 1.5, 28), counted(7, 7, 1, 1, 0)],
  }

  expect after([], books) == ([30.8, 0], 0)
  expect match_up(books).findings.all(each => each.is_estimate)

  credit_lines = [credit(6, 6, 42)]
  expect after(credit_lines, books) == ([0, 0], 0)
  expect not match_up(Books { ..books, credit_lines }).findings.any(each => each.is_estimate)
}

test "a credit line can't make the open pieces weigh more than their whole line" {
  books = Books {
    products: [product(1)],
    problems: [short(4, (2, :piece), of: (3, :piece))],
    invoices: [invoice(4, 4)],
    invoice_lines: [counted(4, 4, 3, 3.3, 10)],
  }

  expect after([weighed(4, 1, 1.6, 16)], books) == ([16], 0)
  expect after([weighed(4, 1, 2, 20)], books) == ([13], 0)
  expect after([weighed(4, 2, 4, 40)], books) == ([0], 7)
}

// Two pieces were refused on each of days 4 and 6, and the week's line left two off.
fn lumped_fish() -> Books {
  Books {
    products: [product(1)],
    problems: [4, 6].map(on => short(on, (2, :piece), of: (6, :piece))),
    invoices: [invoice(4, 8)],
    invoice_lines: [counted(4, 8, 28, 36.4, 28.35, ordered: (30, :piece))],
  }
}

test "a credit that's rounded up doesn't take part of a piece that another one weighed" {
  lines = [weighed(4, 1, 1.001, 28.38), weighed(6, 1, 1.2, 34.02)]
  expect after(lines, lumped_fish()) == ([0, 0], 0.01)
}

test "a weighed piece doesn't split what a counted line left off" {
  expect after([], lumped_fish()) == ([0, 73.71], 0)
  expect after([weighed(4, 1, 1, 28.35)], lumped_fish()) == ([28.35, 0], 0)
  expect after([weighed(6, 1, 1, 28.35)], lumped_fish()) == ([0, 28.35], 0)
}

test "the most pieces that a line can leave off don't overflow, however dear its one piece is" {
  sizes = Sizes { pieces_per_crate: 1000, average_piece_kilos: 100 }
  books = Books {
    products: [samples.product(:kilo, sizes)],
    problems: List.filled_by(366, on => short(on, (10_000, :crate), of: (10_000, :crate))),
    invoices: [invoice(0, 365)],
    invoice_lines: [counted(0, 365, 1, 10_000, 10_000)],
  }

  expect after([], books).0.sum() == 100_000_000
  expect after([credit(4, 4, 100_000_000)], books).0.sum() == 0
}
