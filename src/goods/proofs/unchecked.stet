// The terms and lemmas of unchecked.stet.
part of unchecked

pub spec fn lists_its_invoices(settlement: Settlement, history: History) -> Bool {
  rules.lists_what_may_hide(settlement, history.problems, history.replacements, history.lines)
    and rules.lists_no_other(settlement, history.replacements, history.lines)
}

spec fn are_the_unordered(
  unordered: [InvoiceLine],
  lines: [InvoiceLine],
  history: History,
) -> Bool {
  (every line in unordered {
    history.lines.has(line) and line.unit_price != 0 and line.ordered is none
  })
    and every line in lines {
      if line.unit_price != 0 and rules.has_no_order(line, history.problems, history.lines) {
        unordered.has(line)
      }
    }
}

spec fn are_the_doubtful(
  doubtful: [Replacement],
  replacements: [Replacement],
  history: History,
) -> Bool {
  History { sizes, lines, .. } = history
  (every each in doubtful { history.replacements.has(each) }) and every each in replacements {
    if listed_on(each.day, lines, history) < sizes.grains(each.quantity, each.unit) {
      doubtful.has(each)
    }
  }
}

spec fn is_on_a_replacements_day(
  line: InvoiceLine,
  settlement: Settlement,
  doubtful: [Replacement],
) -> Bool {
  any each in doubtful {
    rules.is_replaced_by(settlement, each) and rules.is_during(each.day, line.days)
  }
}

spec fn are_the_invoices_of(
  ids: [Int],
  settlement: Settlement,
  doubtful: [Replacement],
  unordered: [InvoiceLine],
) -> Bool {
  (every line in unordered {
    if is_on_a_replacements_day(line, settlement, doubtful) { ids.has(line.invoice_id) }
  })
    and every id in ids {
      any line in unordered {
        line.invoice_id == id and is_on_a_replacements_day(line, settlement, doubtful)
      }
    }
}

proof fn doubts_are_listed(
  settlement: Settlement,
  doubtful: [Replacement],
  unordered: [InvoiceLine],
  history: History,
) {
  require settlement.sizes == history.sizes, are_the_unordered(unordered, history.lines, history)
  require are_the_doubtful(doubtful, history.replacements, history)
  require are_the_invoices_of(settlement.invoices_to_check, settlement, doubtful, unordered)
  claim lists_its_invoices(settlement, history)
}
