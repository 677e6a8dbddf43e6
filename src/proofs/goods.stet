// What each step of goods.stet is proved to hand on to the next.
part of goods

spec fn have_same_prices(a: [Settlement], b: [Settlement]) -> Bool {
  a.size == b.size and every at, each in a {
    each.problem == b[at].problem
      and each.sizes == b[at].sizes
      and each.line == b[at].line
      and each.hold == b[at].hold
  }
}

spec fn have_same_goods(a: [Settlement], b: [Settlement]) -> Bool {
  have_same_prices(a, b) and every at, each in a { each.made_good == b[at].made_good }
}

spec fn is_billing_of(found: Billing, problem: Problem, history: History) -> Bool {
  count = history.lines.count(line => rules.is_its_line(line, problem))
  match found {
    :charged(at) =>
      count == 1 and at < history.lines.size and rules.is_its_line(history.lines[at], problem)
    :charged_twice => count > 1
    :awaited | :not_charged(_) => count == 0
      and (found is :not_charged(_))
        == history.invoices.any(each => rules.is_during(problem.day, each.days))
  }
}

spec fn is_balance_of(found: Balance?, history: History, billings: [Billing], at: Int) -> Bool {
  if not (0 <= at < history.lines.size) { return false }
  line = history.lines[at]
  found is not none
    or line.unit_price == 0
    or (line.ordered is none
      and (line.days.first != line.days.last
        or every each in billings { not (each is :charged(own) and own == at) }))
}

spec fn are_read_from(history: History, billings: [Billing], balances: [Balance?]) -> Bool {
  billings.size == history.problems.size
    and balances.size == history.lines.size
    and (every at, each in billings { is_billing_of(each, history.problems[at], history) })
    and every at, each in balances { is_balance_of(each, history, billings, at) }
}
