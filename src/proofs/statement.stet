// The lemmas of statement.stet.
part of statement

proof fn a_priced_claim_is_within_its_charge(shown: Entry, finding: Finding, books: Books) {
  spec settlement = finding.settlement

  require rules.shows(shown, finding), rules.is_priced(settlement, books)
  require 0 <= rules.credited(finding) <= rules.due(settlement)

  claim rules.asks_no_more_than_was_charged(shown, books)

  if shown.owed != 0 and settlement.line is some(line) {
    spec whole = settlement.sizes.grains(settlement.problem.quantity, settlement.problem.unit)
    prove rules.open(settlement) <= whole
    prove shown.owed.units + shown.credited.units == rules.due(settlement)
  }
}

proof fn a_settled_problem_has_nothing_to_check(shown: Entry, finding: Finding, books: Books) {
  spec settlement = finding.settlement

  require rules.shows(shown, finding), rules.is_priced(settlement, books)
  require rules.lists_its_invoices_to_check(settlement, books)

  claim rules.is_settled_by_nothing_unchecked(shown, books)

  if shown.status == :settled {
    spec id = settlement.problem.product_id
    spec problems = rules.problems_of(id, books)
    spec lines = rules.lines_of(id, books)
    prove settlement.invoices_to_check.is_empty()
    prove every each in rules.replacements_of(problems, books) {
      if rules.is_for(:noted(each), settlement.problem)
          and shown.matches.any(way => way.replacement_id == each.id) {
        rules.is_replaced_by(settlement, each) and every line in lines {
          not rules.may_hide(line, each, problems, lines, settlement.sizes)
        }
      }
    }
  }
}
