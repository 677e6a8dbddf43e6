// The lemmas of cuts.stet.
part of cuts

// Nothing else has changed, and each cut is an estimate.
pub spec fn are_cut_from(after: [Settlement], before: [Settlement]) -> Bool {
  after.size == before.size and every at, each in after {
    each == Settlement {
      ..before[at],
      cut: each.cut,
      is_estimate: before[at].is_estimate or each.cut is not none,
    }
  }
}

spec fn cost_due_on(line: InvoiceLine, all: [Settlement]) -> Int {
  100_000 * rules.due_on(line, all)
}

proof fn a_cut_only_takes_off(line: InvoiceLine, after: [Settlement], before: [Settlement]) {
  require are_cut_from(after, before), every each in after { rules.is_within_its_weight(each) }
  claim cost_due_on(line, after) <= rules.uncut_on(line, after)
  claim rules.uncut_on(line, after) == rules.uncut_on(line, before)
}
