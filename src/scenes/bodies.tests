// The bodies that tests send to the server. Their numbers and days are looser than the server's own
// types, so that a test can change any field to something that has to be refused.
import json { Json }
import ../books { ProblemKind }
import ../units { Sizes, Unit }

// A body that adds a row, if it's posted to its path.
pub trait Body { path(self) -> Text }

// The ids of the products that the scenes in src/scenes/steps.tests begin with.
pub const tomatoes = 1
pub const melons = 2
pub const eggs = 3
pub const bass = 4

pub data Period { first: Text, last: Text }

pub fn november(day: Int) -> Text { "2026-11-{day.zero_pad(2)}" }

pub fn january(day: Int) -> Text { "2027-01-{day.zero_pad(2)}" }

pub fn in_november(first: Int, last: Int) -> Period {
  Period { first: november(first), last: november(last) }
}

pub fn in_january(first: Int, last: Int) -> Period {
  Period { first: january(first), last: january(last) }
}

pub data NewSupplier is Json { name: Text }

pub NewSupplier is Body {
  fn path(self) -> Text { "/suppliers" }
}

pub data NewProduct is Json {
  supplier_id: Int = 1,
  name: Text,
  unit: Unit = :crate,
  sizes: Sizes? = none,
}

pub NewProduct is Body {
  fn path(self) -> Text { "/products" }
}

// ## At the back door
// Here and below, a day that's given as a number is in November 2026.

pub data NewProblem is Json {
  product_id: Int,
  day: Text,
  kind: ProblemKind,
  quantity: F64,
  unit: Unit,
  ordered: F64,
  ordered_unit: Unit? = none,
  note: Text? = none,
}

pub NewProblem is Body {
  fn path(self) -> Text { "/problems" }
}

pub fn problem(
  kind: ProblemKind,
  quantity: F64,
  of: F64,
  on: Int = 2,
  unit: Unit = :crate,
  product: Int = tomatoes,
) -> NewProblem {
  NewProblem { product_id: product, day: november(on), kind, quantity, unit, ordered: of }
}

pub fn refused_bass(
  quantity: F64 = 1,
  of: F64 = 6,
  on: Int = 2,
  unit: Unit = :piece,
) -> NewProblem {
  problem(:refused, quantity, of, on, unit, bass)
}

pub data NewReplacement { problem_id: Int = 0, day: Text, quantity: F64, unit: Unit }
pub NewReplacement is Json { skip problem_id }

pub NewReplacement is Body {
  fn path(self) -> Text { "/problems/{@problem_id}/replacements" }
}

pub fn replacement(problem_id: Int, quantity: F64, on: Int, unit: Unit = :crate) -> NewReplacement {
  NewReplacement { problem_id, day: november(on), quantity, unit }
}

// ## Invoices

pub data Line {
  product_id: Int,
  days: Period? = none,
  quantity: F64,
  unit: Unit,
  pieces: F64? = none,
  unit_price: F64,
  ordered: F64? = none,
  ordered_unit: Unit? = none,
}

pub fn line(
  quantity: F64,
  price: F64,
  ordered: F64? = none,
  unit: Unit = :crate,
  product: Int = tomatoes,
) -> Line {
  Line { product_id: product, quantity, unit, unit_price: price, ordered }
}

// Bass that are billed by the kilo.
pub fn counted(kilos: F64, pieces: F64, price: F64 = 28, ordered: F64? = none) -> Line {
  Line { ..line(kilos, price, ordered, :kilo, bass), pieces }
}

pub data NewInvoice is Json { supplier_id: Int = 1, number: Text, days: Period, lines: List<Line> }

pub NewInvoice is Body {
  fn path(self) -> Text { "/invoices" }
}

pub fn invoice(number: Str, on: Int, lines: [Line], until: Int? = none) -> NewInvoice {
  NewInvoice { number, days: in_november(on, until else on), lines }
}

// ## Credit notes

pub data Refund {
  product_id: Int? = none,
  days: Period? = none,
  quantity: F64? = none,
  unit: Unit? = none,
  pieces: F64? = none,
  amount: F64,
}

pub fn refund(amount: F64, product: Int? = tomatoes) -> Refund {
  Refund { product_id: product, amount }
}

// Bass that are credited by the kilo.
pub fn weighed(kilos: F64, amount: F64, pieces: F64 = 1) -> Refund {
  Refund { ..refund(amount, bass), quantity: kilos, unit: :kilo, pieces }
}

pub data NewCreditNote is Json {
  supplier_id: Int = 1,
  number: Text,
  days: Period,
  lines: List<Refund>,
}

pub NewCreditNote is Body {
  fn path(self) -> Text { "/credit-notes" }
}

pub fn credit_note(number: Str, on: Int, lines: [Refund], until: Int? = none) -> NewCreditNote {
  NewCreditNote { number, days: in_november(on, until else on), lines }
}

// ## One week's papers, which many tests vary

// Two of the five crates of tomatoes that were ordered for Monday 4 January.
pub const spoiled_tomatoes = NewProblem { ..problem(:refused, 2, of: 5), day: january(4) }

pub fn one_crate_on_tuesday(problem_id: Int) -> NewReplacement {
  NewReplacement { problem_id, day: january(5), quantity: 6, unit: :kilo }
}

// This bills all 30 kilos of Monday's tomatoes.
pub const full_line = Line { ..line(30, 3.5, unit: :kilo), days: in_january(4, 4) }

pub fn weeks_invoice(only: Line = full_line, number: Str = "F-101") -> NewInvoice {
  NewInvoice { number, days: in_january(4, 8), lines: [only] }
}

// This credits Monday's two crates, but at 3 euros a kilo and not 3.50.
pub const cheap_refund = Refund { ..refund(36), quantity: 12, unit: :kilo }

pub fn weeks_credit_note(only: Refund = cheap_refund, number: Str = "AV-7") -> NewCreditNote {
  NewCreditNote { number, days: in_january(4, 8), lines: [only] }
}
