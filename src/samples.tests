// Short ways to write records in tests. A day is a number, which counts from 1 January 2027.
import time { Date }
import ./books { CreditLine, CreditNote, Invoice, InvoiceLine, Problem, Product, Replacement }
import ./calendar { Days }
import ./money { Credit, UnitPrice }
import ./units { Pieces, PositiveQuantity, Quantity, Sizes, Thousandths, Unit }

pub type Measure = (Quantity, Unit)

pub fn whole(count: Int, unit: Unit) -> Measure { (Quantity(Thousandths(count)), unit) }

// This many crates, measured by what each of them holds.
pub fn crates(count: Int, each_holds: (Int, Unit) = (1, :crate)) -> Measure {
  whole(count * each_holds.0, each_holds.1)
}

// The ways to measure a crate of six kilos.
pub table SixKiloCrate | holds: (Int, Unit) {
  by_the_crate         | (1, :crate)
  by_the_kilo          | (6, :kilo)
}

// Numbers and measures for a test to draw.
pub type Few = Int where 1 <= it <= 4
pub type Count = Int where 1 <= it <= 12
pub type Tenths = Int where 1 <= it <= 40
pub data Some { count: Count, unit: Unit }

pub fn Some.measure(self) -> Measure { whole(@count, @unit) }

// One of supplier 1's products.
pub fn product(unit: Unit, sizes: Sizes = Sizes {}, id: Int = 1, name: Str = "") -> Product {
  Product { id, supplier_id: 1, name, unit, sizes }
}

// The test is run with each way of relating all three units.
pub fn any_product() -> Product {
  sizes = each(
    Sizes { kilos_per_crate: 2, average_piece_kilos: 0.7 },
    Sizes { pieces_per_crate: 3, average_piece_kilos: 0.4 },
    Sizes { pieces_per_crate: 3, kilos_per_crate: 2 },
  )
  product(:crate, sizes)
}

pub fn day(n: Int) -> Date {
  Date.of(2026, 12, 31)?.plus_days(n) else panic("that's a date")
}

pub fn days(first: Int, last: Int) -> Days { Days { first: day(first), last: day(last) } }

// A problem with product 1. Its id is its day.
pub fn short(on: Int, missing: Measure, of: Measure) -> Problem {
  Problem {
    id: on,
    product_id: 1,
    day: day(on),
    kind: :missing,
    quantity: missing.0,
    unit: missing.1,
    ordered: of.0,
    ordered_unit: of.1,
    note: "",
  }
}

// The same, for goods that came and were sent back.
pub fn refused(on: Int, goods: Measure, of: Measure) -> Problem {
  Problem { ..short(on, goods, of), kind: :refused }
}

pub fn replaced(problem_id: Int, on: Int, goods: Measure) -> Replacement {
  Replacement { id: on, problem_id, day: day(on), quantity: goods.0, unit: goods.1 }
}

pub fn invoice(first: Int, last: Int) -> Invoice {
  Invoice { id: 1, supplier_id: 1, number: "F-1", days: days(first, last) }
}

// A line of invoice 1, for product 1.
pub fn billed(
  first: Int,
  last: Int,
  goods: Measure,
  unit_price: UnitPrice,
  ordered: Measure? = none,
) -> InvoiceLine {
  InvoiceLine {
    invoice_id: 1,
    product_id: 1,
    days: days(first, last),
    quantity: goods.0,
    unit: goods.1,
    unit_price,
    ordered: ordered.map(each => each.0),
    ordered_unit: (ordered else goods).1,
  }
}

// The same, for pieces that are billed by the kilo.
pub fn counted(
  first: Int,
  last: Int,
  pieces: Pieces,
  kilos: Quantity,
  unit_price: UnitPrice,
  ordered: Measure? = none,
) -> InvoiceLine {
  InvoiceLine {
    ..billed(first, last, (kilos, :kilo), unit_price, ordered),
    pieces,
    ordered_unit: ordered.map(each => each.1) else :piece,
  }
}

pub fn credit_note() -> CreditNote {
  CreditNote { id: 1, supplier_id: 1, number: "AV-1", days: days(0, 365) }
}

// A line of credit note 1.
pub fn credit(
  first: Int,
  last: Int,
  amount: Credit,
  product_id: Int? = 1,
  goods: Measure? = none,
) -> CreditLine {
  CreditLine {
    credit_note_id: 1,
    product_id,
    days: days(first, last),
    quantity: if goods is some((quantity, _)) { PositiveQuantity(quantity) } else { none },
    unit: goods.map(each => each.1),
    amount,
  }
}

// The same, for pieces of one day that are credited by the kilo.
pub fn weighed(on: Int, pieces: Pieces, kilos: Quantity, amount: Credit) -> CreditLine {
  CreditLine { ..credit(on, on, amount, goods: (kilos, :kilo)), pieces }
}
