// What's been entered about one product, and the form in which its papers offer goods to problems.
import ../billing { Billing }
import ../books { CreditLine, Invoice, InvoiceLine, Problem, Replacement }
import ../rules { Paper }
import ../settlement { Source }
import ../units { Sizes }
import ./sharing { Goods, Portion }

part proofs/history

// What's been entered about one product. Its problems are in order of their days, and the credit
// lines, which may be for other products too, in the order that they choose.
pub data History {
  sizes: Sizes,
  problems: [Problem],
  replacements: [Replacement],
  invoices: [Invoice],
  lines: [InvoiceLine],
  credit_lines: [CreditLine],
}

// The goods that each problem was short of.
pub fn shortfalls(history: History) -> List<Goods> {
  history.problems.map(each => Goods.of(history.sizes, each.quantity, each.unit))
}

// Goods that a paper left off or replaced. Its takers are positions among the problems.
pub data Offer { source: Source, portion: Portion }
