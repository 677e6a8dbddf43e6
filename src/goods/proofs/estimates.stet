// The terms and lemmas of estimates.stet.
part of estimates

pub spec fn unit_of(line: InvoiceLine, history: History) -> Unit {
  rules.billed_unit(line, history.problems, history.sizes)
}

spec fn is_compared_with(settlement: Settlement, unit: Unit, history: History) -> Bool {
  rules.is_compared_with(settlement, unit, history.problems, history.replacements, history.lines)
}

// The line's own unit is added later.
pub spec fn has_its_units(units: Set<Unit>, settlement: Settlement, history: History) -> Bool {
  every unit: Unit {
    if is_compared_with(settlement, unit, history) {
      units.has(unit) or (settlement.line is some(line) and unit == unit_of(line, history))
    }
  }
}

pub spec fn knows_its_units(units: Set<Unit>, settlement: Settlement, history: History) -> Bool {
  every unit: Unit {
    if is_compared_with(settlement, unit, history) { units.has(unit) }
  }
}

pub spec fn bears_on(settlement: Settlement, unit: Unit, history: History) -> Bool {
  is_compared_with(settlement, unit, history)
    or rules.is_credited_in(settlement, unit, history.credit_lines)
}

pub spec fn is_marked(settlement: Settlement, history: History) -> Bool {
  settlement.is_estimate
    or (not rules.has_an_average_weight(settlement) and every a: Unit {
      every b: Unit {
        if bears_on(settlement, a, history) and bears_on(settlement, b, history) {
          settlement.sizes.is_exact(a, b)
        }
      }
    })
}
