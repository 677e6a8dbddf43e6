// The terms and lemmas of earmarks.stet.
part of earmarks

spec fn carry_the_credits_units(
  portions: [Portion],
  settlements: [Settlement],
  lines: [CreditLine],
) -> Bool {
  every need, each in settlements {
    every unit: Unit {
      if rules.is_credited_in(each, unit, lines) {
        any portion in portions { carries(portion, unit, need) }
      }
    }
  }
}

proof fn credits_bring_their_units(
  history: History,
  portions: [Portion],
  open: [Goods],
  shared: Shared,
  before: [Settlement],
  own: Settlement,
  need: Size,
) {
  require need < before.size, need < open.size, have_same_goods([own], [before[need]])
  require knows_its_units(open[need].units, before[need], history)
  require carry_the_credits_units(portions, before, history.credit_lines)
  require passes_units_on(shared, portions, open)
  claim every unit: Unit {
    if bears_on(own, unit, history) { shared.lacking[need].units.has(unit) }
  }

  // These steps save a long search.
  prove rules.due(own) == rules.due(before[need])

  prove every unit: Unit {
    every portion in portions {
      if carries(portion, unit, need) { shared.lacking[need].units.has(unit) }
    }
  }
}
