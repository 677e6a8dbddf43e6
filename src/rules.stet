// The rules in NOTES.md, in terms of the papers. Only claims use these, and they call none of the
// code that they judge, apart from converting units.
import time { Date }
import ./books { Books, CreditLine, Invoice, InvoiceLine, Problem, Product }
import ./calendar { Days }
import ./goods { Settlement }
import ./matching { Finding, Matches, Unmatched }

pub spec fn is_during(day: Date, days: Days) -> Bool { not (day < days.first or days.last < day) }

// ## The price

// The database gives each problem one product, so this says that each appears once.
pub spec fn has_each_problem(
  settlements: [Settlement],
  products: [Product],
  problems: [Problem],
) -> Bool {
  every problem: Problem {
    settlements.count(each => each.problem == problem)
      == products.sum(product => if product.id == problem.product_id {
        problems.count(each => each == problem)
      } else {
        0
      })
  }
}

pub spec fn is_its_line(line: InvoiceLine, problem: Problem) -> Bool {
  line.product_id == problem.product_id
    and line.unit_price != 0
    and is_during(problem.day, line.days)
}

// It has a line if just one charged for its product on its day. It's only held for a true reason.
pub spec fn has_its_line(
  settlement: Settlement,
  lines: [InvoiceLine],
  invoices: [Invoice],
) -> Bool {
  problem = settlement.problem
  count = lines.count(line => is_its_line(line, problem))
  match (settlement.line, settlement.hold) {
    (some(line), hold) => count == 1
      and lines.has(line)
      and is_its_line(line, problem)
      and (hold is none
        or (hold == :needs_ordered_total
          and line.ordered is none
          and line.days.first != line.days.last))
    (none, some(:billed_twice)) => count > 1
    (none, some(:needs_ordered_total)) => false
    (none, hold) =>
      count == 0 and (hold is none) == invoices.any(each => is_during(problem.day, each.days))
  }
}

pub spec fn is_priced(settlement: Settlement, books: Books) -> Bool {
  has_its_line(settlement, books.invoice_lines, books.invoices) and any product in books.products {
    product.id == settlement.problem.product_id and product.sizes == settlement.sizes
  }
}

// The goods that were neither left off nor replaced.
pub spec fn open(settlement: Settlement) -> Int {
  Settlement { problem, sizes, made_good, .. } = settlement
  sizes.grains(problem.quantity, problem.unit) - made_good.sum(each => each.goods)
}

// The whole cents that those cost at the settlement's line, unless it's held.
pub spec fn due(settlement: Settlement) -> Int {
  line = settlement.line else return 0
  if settlement.hold is not none { return 0 }
  open(settlement) * line.unit_price.units / (100_000 * settlement.sizes.scale(line.unit))
}

// ## Credits

pub spec fn names(line: CreditLine, problem: Problem) -> Bool {
  is_during(problem.day, line.days)
    and (line.product_id is none or line.product_id == problem.product_id)
}

pub spec fn credited(finding: Finding) -> Int { finding.credits.sum(each => each.amount.units) }

pub spec fn credited_by(line: CreditLine, finding: Finding) -> Int {
  finding.credits.sum(each => if each.line == line { each.amount.units } else { 0 })
}

pub spec fn unmatched(line: CreditLine, all: [Unmatched]) -> Int {
  all.sum(each => if each.line == line { each.amount.units } else { 0 })
}

// A credit note may have the same line twice.
pub spec fn entered(line: CreditLine, lines: [CreditLine]) -> Int {
  lines.sum(each => if each == line { each.amount.units } else { 0 })
}

// Every cent of a credit line goes to one problem, or is listed as unmatched.
pub spec fn counts_credits_once(matches: Matches, lines: [CreditLine]) -> Bool {
  every line: CreditLine {
    matches.findings.sum(finding => credited_by(line, finding)) + unmatched(line, matches.unmatched)
      == entered(line, lines)
  }
}

// A problem only gets credits that name it, and no more than it's due. If it gets less, those that
// name it are used up.
pub spec fn is_credited_fairly(finding: Finding, matches: Matches) -> Bool {
  Finding { settlement, credits, .. } = finding
  (every credit in credits { credit.amount > 0 and names(credit.line, settlement.problem) })
    and credited(finding) <= due(settlement)
    and every rest in matches.unmatched {
      if names(rest.line, settlement.problem) { credited(finding) == due(settlement) }
    }
}
