// The rules in NOTES.md, in terms of the papers. Only claims use these, and they call none of the
// code that they judge, apart from converting units.
import ./books { CreditLine, Problem }
import ./goods { Settlement }
import ./matching { Finding, Matches, Unmatched }

// ## What's due

// The goods that were neither left off nor replaced.
pub spec fn open(settlement: Settlement) -> Int {
  Settlement { problem, sizes, made_good, .. } = settlement
  sizes.grains(problem.quantity, problem.unit) - made_good.sum(each => each.goods)
}

// The whole cents that those cost at the settlement's line, unless it's held.
pub spec fn due(settlement: Settlement) -> Int {
  line = settlement.line else return 0
  if settlement.hold is not none { return 0 }
  open(settlement) * line.unit_price.units / (100_000 * settlement.sizes.scale(line.unit))
}

// ## Credits

pub spec fn names(line: CreditLine, problem: Problem) -> Bool {
  not (problem.day < line.days.first or line.days.last < problem.day)
    and (line.product_id is none or line.product_id == problem.product_id)
}

pub spec fn credited(finding: Finding) -> Int { finding.credits.sum(each => each.amount.units) }

pub spec fn credited_by(line: CreditLine, finding: Finding) -> Int {
  finding.credits.sum(each => if each.line == line { each.amount.units } else { 0 })
}

pub spec fn unmatched(line: CreditLine, all: [Unmatched]) -> Int {
  all.sum(each => if each.line == line { each.amount.units } else { 0 })
}

// A credit note may have the same line twice.
pub spec fn entered(line: CreditLine, lines: [CreditLine]) -> Int {
  lines.sum(each => if each == line { each.amount.units } else { 0 })
}

// Every cent of a credit line goes to one problem, or is listed as unmatched.
pub spec fn counts_credits_once(matches: Matches, lines: [CreditLine]) -> Bool {
  every line: CreditLine {
    matches.findings.sum(finding => credited_by(line, finding)) + unmatched(line, matches.unmatched)
      == entered(line, lines)
  }
}

// A problem only gets credits that name it, and no more than it's due. If it gets less, those that
// name it are used up.
pub spec fn is_credited_fairly(finding: Finding, matches: Matches) -> Bool {
  Finding { settlement, credits, .. } = finding
  (every credit in credits { credit.amount > 0 and names(credit.line, settlement.problem) })
    and credited(finding) <= due(settlement)
    and every rest in matches.unmatched {
      if names(rest.line, settlement.problem) { credited(finding) == due(settlement) }
    }
}
