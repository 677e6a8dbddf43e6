// The lemmas of cuts.stet.
part of cuts

// Nothing else has changed, and each cut is an estimate.
pub spec fn are_cut_from(after: [Settlement], before: [Settlement]) -> Bool {
  after.size == before.size and every at, each in after {
    each == Settlement {
      ..before[at],
      cut: each.cut,
      is_estimate: before[at].is_estimate or each.cut is not none,
    }
  }
}

spec fn is_within_its_cost(settlement: Settlement) -> Bool {
  settlement.weighing is none or 100_000 * rules.due(settlement) <= rules.uncut(settlement)
}

proof fn a_cut_only_takes_off(line: InvoiceLine, after: [Settlement], before: [Settlement]) {
  require are_cut_from(after, before), every each in after { is_within_its_cost(each) }
  claim 100_000 * rules.due_on(line, after) <= rules.uncut_on(line, after)
  claim rules.uncut_on(line, after) == rules.uncut_on(line, before)
}
