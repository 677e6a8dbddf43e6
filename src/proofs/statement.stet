// The lemma of statement.stet.
part of statement

proof fn a_priced_claim_is_within_its_charge(shown: Entry, finding: Finding, books: Books) {
  spec settlement = finding.settlement

  require rules.shows(shown, finding), rules.is_priced(settlement, books)
  require 0 <= rules.credited(finding) <= rules.due(settlement)

  claim rules.asks_no_more_than_was_charged(shown, books)

  if shown.owed != 0 and settlement.line is some(line) {
    spec whole = settlement.sizes.grains(settlement.problem.quantity, settlement.problem.unit)
    prove rules.open(settlement) <= whole
    prove shown.owed.units + shown.credited.units == rules.due(settlement)
  }
}
