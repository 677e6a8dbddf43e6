// Draws a month of a bistro's books for other files' tests, and has none of its own. The books
// follow no story. They have two suppliers and four products, and the server accepts all of them.
// Ids count from 1, as the database's do.
import random { Rng }
import ./books {
  Books, CreditLine, CreditNote, Invoice, InvoiceLine, Problem, ProblemKind, Product, Replacement,
}
import ./money { Credit, UnitPrice }
import ./samples { Measure, billed, credit, day, days, replaced, short, weighed }
import ./units { Pieces, PositiveQuantity, Quantity, Sizes, Unit }

// A failing test shrinks `day_count`, and not the rest.
pub data Draw { seed: u64, day_count: DayCount }
pub type DayCount = Int where 1 <= it <= 30

// `odd_unit_chance` is how often a quantity isn't in its product's own unit.
type Clerk { rng: Rng, odd_unit_chance: F64, day_count: Int, books: Books }

pub fn Draw.books(self) -> Books {
  var rng = random.new(@seed)
  odd_unit_chance = rng.choice([0.0, 0.02, 0.1, 0.5]) else never
  var clerk = Clerk {
    rng,
    odd_unit_chance,
    day_count: @day_count,
    books: Books { products: products() },
  }

  for product in products() {
    for on in 1..=@day_count { clerk.note_delivery(product, on) }
  }

  for supplier_id in 1..=2 {
    own = products().filter(product => product.supplier_id == supplier_id)
    for (first, last) in clerk.periods(1, @day_count, longest: 9) {
      if clerk.rng.chance(0.9) { clerk.enter_invoice(own, first, last) }
      if clerk.rng.chance(0.7) { clerk.enter_credit_note(own, first, last) }
    }
  }

  clerk.books
}

// The same books, with most of their lines by the kilo and with `pieces`. Some problems also get a
// credit line of their own, which may weigh them.
pub fn Draw.books_with_pieces(self) -> Books {
  var books = @books(), rng = random.new(@seed)
  for edit line in books.invoice_lines {
    if not rng.chance(0.8) { continue }
    sizes = books.products[line.product_id - 1].sizes
    pieces = Pieces(sizes.quantity(sizes.grains(line.quantity, line.unit), :piece).to_int(:ceiling))
    line = InvoiceLine { ..line, quantity: weight_of(pieces, edit rng), unit: :kilo, pieces }
  }

  for edit line in books.credit_lines {
    quantity = line.quantity else continue
    pieces = Pieces(quantity.to_int(:floor))
    line = CreditLine { ..line, quantity: weight_of(pieces, edit rng), unit: :kilo, pieces }
  }

  for problem in books.problems {
    if not rng.chance(0.3) { continue }
    product = books.products[problem.product_id - 1]
    note = books.credit_notes.first_where(each => {
      each.supplier_id == product.supplier_id and each.days.has(problem.day)
    }) else continue

    pieces = Pieces(rng.between(1, 2))
    kilos = weight_of(pieces, edit rng)
    line = weighed(Int(problem.day.day), pieces, kilos, Credit.units(kilos.units / 5))
    books.credit_lines.push(CreditLine { ..line, credit_note_id: note.id, product_id: product.id })
  }

  books.credit_lines.sort_by(line => line.credit_note_id)
  books
}

fn weight_of(pieces: Pieces, edit rng: Rng) -> PositiveQuantity {
  PositiveQuantity.units(rng.between(200 * pieces, 700 * pieces))
}

// The same books, with or without pieces, where some lines are free and others have a small free
// line beside them.
pub fn Draw.books_with_free_goods(self) -> Books {
  var rng = random.new(@seed)
  var books = if rng.chance(0.5) { @books_with_pieces() } else { @books() }
  var gifts = List<InvoiceLine>()
  for edit line in books.invoice_lines {
    if rng.chance(0.1) { line.unit_price = 0 }
    if not rng.chance(0.2) { continue }
    count = Pieces(rng.between(1, 3))
    quantity = if line.pieces is none {
      Quantity.units(1000 * count)
    } else {
      weight_of(count, edit rng)
    }

    pieces = line.pieces.map(_ => count)
    gifts.push(InvoiceLine { ..line, quantity, pieces, unit_price: 0, ordered: none })
  }

  books.invoice_lines.append(gifts)
  books.invoice_lines.sort_by(line => line.invoice_id)
  books
}

// The test is run with each kind of books.
pub fn Draw.any_books(self) -> Books {
  match each(0..3) {
    0 => @books()
    1 => @books_with_pieces()
    else => @books_with_free_goods()
  }
}

fn products() -> List<Product> {
  [
    samples.product(:kilo, Sizes { kilos_per_crate: 2, average_piece_kilos: 0.7 }, 1, "Melons"),
    samples.product(:piece, Sizes { pieces_per_crate: 3, average_piece_kilos: 0.4 }, 2, "Salades"),
    Product {
      ..samples.product(
        :piece,
        Sizes { kilos_per_crate: 3, average_piece_kilos: 1.1 },
        3,
        "Truites",
      ),
      supplier_id: 2,
    },
    samples.product(:crate, Sizes { pieces_per_crate: 3, kilos_per_crate: 2 }, 4, "Choux"),
  ]
}

const daily_order = 6

// Most of these are whole numbers, so that quantities often tie.
fn Clerk.measure(edit self, product: Product, least: Int, most: Int) -> Measure {
  part = if least < most and @rng.chance(0.3) { @rng.below(1000) } else { 0 }
  unit = if @rng.chance(@odd_unit_chance) { @rng.choice(Unit.all) else never } else { product.unit }
  (Quantity.units(@rng.between(least, most) * 1000 + part), unit)
}

// Cuts the days into periods of up to `longest` days.
fn Clerk.periods(edit self, first: Int, last: Int, longest: Int) -> List<(Int, Int)> {
  var all = List<(Int, Int)>(), next = first
  while next <= last {
    end = min(next + @rng.below(longest), last)
    all.push((next, end))
    next = end + 1
  }

  all
}

// Takes the goods out of what's left of a limit, unless there isn't that much.
fn fits(goods: Measure, product: Product, edit left: Int) -> Bool {
  grains = product.sizes.grains(goods.0, goods.1)
  if grains > left { return false }
  left -= grains
  true
}

fn Clerk.note_delivery(edit self, product: Product, on: Int) {
  if not @rng.chance(0.35) { return }
  order = @measure(product, daily_order, daily_order)
  var left = Int(product.sizes.grains(order.0, order.1))
  for kind in ProblemKind.all {
    goods = @measure(product, 1, 3)
    if not @rng.chance(0.6) or not fits(goods, product, edit left) { continue }
    id = @books.problems.size + 1
    is_written_off = @rng.chance(0.1)
    problem = Problem {
      ..short(on, goods, of: order),
      id,
      product_id: product.id,
      kind,
      is_written_off,
      credited_at_write_off: if is_written_off { 0 } else { none },
    }

    @books.problems.push(problem)

    var lacking = Int(product.sizes.grains(goods.0, goods.1))
    for later in on..on + 4 {
      brought = @measure(product, 1, 2)
      if not @rng.chance(0.25) or not fits(brought, product, edit lacking) { continue }
      @books.replacements.push(Replacement {
        ..replaced(id, on: later, brought),
        id: @books.replacements.size + 1,
      })
    }
  }
}

fn Clerk.enter_invoice(edit self, own: [Product], first: Int, last: Int) {
  id = @books.invoices.size + 1
  @books.invoices.push(Invoice {
    id,
    supplier_id: own[0].supplier_id,
    number: "F-{id}",
    days: days(first, last),
  })

  for product in own {
    for (from, to) in @periods(first, last, longest: 3) {
      total = daily_order * (to - from + 1)
      for _ in 0..(@rng.weighted([0.08, 0.88, 0.04]) else never) {
        price = @rng.choice<UnitPrice>([1.3333, 2, 3.5]) else never
        ordered: Measure? = if @rng.chance(0.8) { @measure(product, total, total) } else { none }
        change = @rng.choice([-3, -1, 0, 0, 0, 1, 2]) else never
        line = billed(from, to, @measure(product, total + change, total + change), price, ordered)
        @books.invoice_lines.push(InvoiceLine { ..line, invoice_id: id, product_id: product.id })
      }

      if @rng.chance(0.08) {
        line = billed(from, to, @measure(product, 1, 3), 0)
        @books.invoice_lines.push(InvoiceLine { ..line, invoice_id: id, product_id: product.id })
      }
    }
  }
}

fn Clerk.enter_credit_note(edit self, own: [Product], first: Int, last: Int) {
  id = @books.credit_notes.size + 1
  @books.credit_notes.push(CreditNote {
    id,
    supplier_id: own[0].supplier_id,
    number: "AV-{id}",
    days: days(first, last),
  })

  for _ in 0..@rng.between(1, 3) {
    from = @rng.between(first, last)
    to = @rng.between(from, last)
    amount = Credit.units(@rng.choice([1, 133, 200, 350, 400, 700, 1500]) else never)
    product = @rng.choice(own) else never
    line = match @rng.below(3) {
      0 => credit(from, to, amount, product_id: none)
      1 => credit(from, to, amount, product.id)
      else => credit(from, to, amount, product.id, @measure(product, 1, 3))
    }

    @books.credit_lines.push(CreditLine { ..line, credit_note_id: id })
  }
}

// All of one supplier's papers, in the order that the server reads them.
pub fn of_supplier(all: Books, id: Int) -> Books {
  own = all.products.filter(each => each.supplier_id == id)
  problems = all.problems.filter(problem => own.any(each => each.id == problem.product_id))
  invoices = all.invoices.filter(each => each.supplier_id == id)
  credit_notes = all.credit_notes.filter(each => each.supplier_id == id)
  Books {
    products: own,
    problems,
    replacements: all.replacements
      .filter(replacement => problems.any(each => each.id == replacement.problem_id))
      .sorted_by(replacement => replacement.day),
    invoices,
    invoice_lines: all.invoice_lines
      .filter(line => invoices.any(each => each.id == line.invoice_id))
      .sorted_by(line => line.days.last),
    credit_notes,
    credit_lines: all.credit_lines.filter(
      line => credit_notes.any(each => each.id == line.credit_note_id)
    ),
  }
}

pub fn product_of(replacement: Replacement, books: Books) -> Int {
  books.problems.first_where(each => each.id == replacement.problem_id)?.product_id
    else panic("a replacement has its problem")
}
