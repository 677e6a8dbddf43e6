// The records that people enter, as they're stored.
import json { Json }
import sql { Row }
import time { Date }
import ./calendar { Days }
import ./money { Credit, Euros, UnitPrice }
import ./units { Pieces, PositiveQuantity, Quantity, Sizes, Unit }

// One supplier's article. Every quantity of it is in a unit that converts to `unit`.
pub data Product is Json, Row { id: Int, supplier_id: Int, name: Text, unit: Unit, sizes: Sizes }

pub fn Product.accepts(self, unit: Unit) -> Bool { @sizes.converts(unit, @unit) }

pub type ProblemKind = missing | refused
pub ProblemKind is Json
pub ProblemKind is Row

// What the sous chef noted at the back door. `ordered` is all that should have come that day.
// A write-off records where the claim stood, unless it's older than those two columns.
pub data Problem is Json, Row {
  id: Int,
  product_id: Int,
  day: Date,
  kind: ProblemKind,
  quantity: Quantity,
  unit: Unit,
  ordered: Quantity,
  ordered_unit: Unit,
  note: Text,
  is_written_off: Bool = false,
  expected_at_write_off: Euros? = none,
  credited_at_write_off: Euros? = none,
}

// Goods that a driver brought to make up for a problem.
pub data Replacement is Json, Row {
  id: Int,
  problem_id: Int,
  day: Date,
  quantity: Quantity,
  unit: Unit,
}

// An invoice bills the deliveries of its `days`. A product that has no line wasn't charged for.
pub data Invoice is Json, Row { id: Int, supplier_id: Int, number: Text, days: Days }

// `ordered` is the total on the delivery slips of the line's days. A line with a price of 0 is for
// free goods. Here and on a credit line, `pieces` is how many pieces a quantity in kilos is.
pub data InvoiceLine is Json, Row {
  invoice_id: Int,
  product_id: Int,
  days: Days,
  quantity: Quantity,
  unit: Unit,
  pieces: Pieces? = none,
  unit_price: UnitPrice,
  ordered: Quantity?,
  ordered_unit: Unit,
}

// `days` are those of the deliveries that it's for, and not the day that it was issued.
pub data CreditNote is Json, Row { id: Int, supplier_id: Int, number: Text, days: Days }

// A line with no product is for any problem of its days. `quantity` and `unit` come together.
pub data CreditLine is Json, Row {
  credit_note_id: Int,
  product_id: Int?,
  days: Days,
  quantity: PositiveQuantity?,
  unit: Unit?,
  pieces: Pieces? = none,
  amount: Credit,
}

pub fn CreditLine.covers(self, problem: Problem) -> Bool {
  @days.has(problem.day) and (@product_id is none or @product_id == problem.product_id)
}

// What's been entered about one supplier.
pub data Books {
  products: List<Product>,
  problems: List<Problem> = [],
  replacements: List<Replacement> = [],
  invoices: List<Invoice> = [],
  invoice_lines: List<InvoiceLine> = [],
  credit_notes: List<CreditNote> = [],
  credit_lines: List<CreditLine> = [],
}
