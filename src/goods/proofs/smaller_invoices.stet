// The terms and lemmas of smaller_invoices.stet.
part of smaller_invoices

spec fn is_billing_of(found: Billing, problem: Problem, history: History) -> Bool {
  count = history.lines.count(line => rules.is_its_line(line, problem))
  match found {
    :charged(at) =>
      count == 1 and at < history.lines.size and rules.is_its_line(history.lines[at], problem)
    :charged_twice => count > 1
    :awaited | :not_charged(_) => count == 0
      and (found is :not_charged(_))
        == history.invoices.any(each => rules.is_during(problem.day, each.days))
  }
}

spec fn are_billings_of(history: History, billings: [Billing]) -> Bool {
  billings.size == history.problems.size
    and every at, each in billings { is_billing_of(each, history.problems[at], history) }
}

spec fn is_on(found: Billing, line: Int) -> Bool { found is :charged(own) and own == line }

proof fn is_charged_on(history: History, billings: [Billing], need: Size, at: Size) {
  require are_billings_of(history, billings), need < billings.size, at < history.lines.size
  require rules.is_only_on(history.lines[at], history.problems[need], history.lines)
  claim billings[need] == :charged(at)
}

spec fn is_balance_of(found: Balance?, history: History, billings: [Billing], at: Int) -> Bool {
  if not (0 <= at < history.lines.size and billings.size == history.problems.size) { return false }
  line = history.lines[at]
  balance = found
    else return line.unit_price == 0
      or (line.ordered is none
        and (line.days.first != line.days.last or every each in billings { not is_on(each, at) }))

  is_extra_of(balance, line, history)
    and (balance.under.grains == 0
      or not rules.bills_in_full(line, history.problems, history.sizes))
    and (every need in balance.problems { need < billings.size and is_on(billings[need], at) })
    and every need, each in billings {
      if is_on(each, at) {
        balance.problems.has(Size(need))
          and balance.under.grains
            >= rules.left_off(line, history.problems[need], history.problems, history.sizes)
      }
    }
}

pub spec fn extra(line: InvoiceLine, history: History) -> Int {
  rules.extra(line, history.problems, history.replacements, history.sizes)
}

spec fn is_extra_of(balance: Balance, line: InvoiceLine, history: History) -> Bool {
  line.unit_price != 0 and balance.over.grains <= extra(line, history)
}

proof fn extra_is_at_least(line: InvoiceLine, history: History, at: Size) {
  require line.ordered is none, at < history.problems.size
  require rules.is_its_line(line, history.problems[at])

  spec order = history.sizes.grains(history.problems[at].ordered, history.problems[at].ordered_unit)

  claim extra(line, history)
    >= rules.surplus(line, order, history.problems, history.replacements, history.sizes)
}

pub spec fn are_extras_of(history: History, balances: [Balance?]) -> Bool {
  balances.size == history.lines.size and every at, each in balances {
    if each is some(balance) { is_extra_of(balance, history.lines[at], history) }
  }
}

pub spec fn are_read_from(history: History, billings: [Billing], balances: [Balance?]) -> Bool {
  is_of_one_product(history)
    and are_billings_of(history, billings)
    and balances.size == history.lines.size
    and every at, each in balances {
      is_balance_of(each, history, billings, at)
        and if each is some(balance) { has_the_orders_units(balance, history.lines[at], history) }
    }
}

pub spec fn knows_the_order(found: Balance?, line: InvoiceLine, history: History) -> Bool {
  if found is none {
    line.unit_price == 0 or line.ordered is none
  } else {
    not rules.has_no_order(line, history.problems, history.lines)
  }
}

// Problems on as many days as the line has are on each of them.
proof fn fill_the_days(days: Days, by_day: Map<Date, List<Problem>>) {
  spec are_enough = by_day.size >= days.count()
    and every day in by_day.keys() { rules.is_during(day, days) }

  claim every day: Date {
    if are_enough and rules.is_during(day, days) { by_day.has(day) }
  }

  if are_enough {
    pigeonhole(by_day.keys(), day => day, days.first.through(days.last))
  }
}

proof fn charged_problems_are_noted(
  history: History,
  billings: [Billing],
  at: Size,
  charged: [Size],
) {
  require are_billings_of(history, billings), at < history.lines.size
  require every i in 1..charged.size { charged[i - 1] < charged[i] }
  require every need in charged { need < billings.size and is_on(billings[need], at) }
  claim charged.sum(need => noted_at(need, history))
    <= rules.most_noted(history.lines[at], history.problems, history.sizes)

  prove every i in 0..charged.size {
    charged[..i + 1].sum(need => noted_at(need, history))
      <= rules.most_noted(history.lines[at], history.problems[..charged[i] + 1], history.sizes)
  }
}

spec fn noted_at(need: Int, history: History) -> Int {
  if 0 <= need < history.problems.size {
    rules.noted(history.problems[need], history.sizes)
  } else {
    0
  }
}

spec fn has_the_orders_units(balance: Balance, line: InvoiceLine, history: History) -> Bool {
  every unit: Unit {
    if rules.is_in_order_of(line, unit, history.problems, history.lines) {
      balance.under.units.has(unit)
    }
  }
}

pub spec fn offer_what_was_left_off(
  offers: [Offer],
  history: History,
  billings: [Billing],
  balances: [Balance?],
) -> Bool {
  every need, problem in history.problems {
    if need < billings.size
        and billings[need] is :charged(at)
        and at < balances.size
        and at < history.lines.size
        and balances[at] is not none {
      line = history.lines[at]
      any offer in offers {
        is_offer_for(
          offer,
          :charged(line),
          rules.left_off(line, problem, history.problems, history.sizes),
          Size(need),
          history.problems,
        )
      }
    }
  }
}

pub spec fn carry_the_orders_units(
  offers: [Offer],
  history: History,
  billings: [Billing],
  balances: [Balance?],
) -> Bool {
  every need, found in billings {
    if found is :charged(at)
        and at < balances.size
        and at < history.lines.size
        and balances[at] is not none {
      every unit: Unit {
        if rules.is_in_order_of(history.lines[at], unit, history.problems, history.lines) {
          any offer in offers { carries(offer.portion, unit, need) }
        }
      }
    }
  }
}
