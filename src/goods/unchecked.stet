// Finds the replacements that can't be checked. A line with no known order doesn't show whether it
// billed a replacement of its days. The replacement counts as free, and its problem names the
// invoice.
import ../books { InvoiceLine, Replacement }
import ../rules
import ../settlement { Settlement, have_same_goods }
import ./free_replacements { Invoiced, fit_the_free_lines, listed_on }
import ./history { History }
import ./smaller_invoices { Balance, knows_the_order }

part proofs/unchecked

pub fn list_invoices(
  history: History,
  edit settlements: List<Settlement>,
  balances: [Balance?],
  invoiced: Invoiced,
) {
  proved require fit_the_free_lines(invoiced, history) and balances.size == history.lines.size
  proved require every at, line in history.lines { knows_the_order(balances[at], line, history) }
  proved require every each in settlements { each.sizes == history.sizes }
  claim have_same_goods(settlements, old settlements)
  claim every at, each in settlements { each.is_estimate == (old settlements)[at].is_estimate }
  claim every each in settlements { lists_its_invoices(each, history) }

  var doubtful = List<Replacement>()
  for at, each in history.replacements {
    if invoiced.listed(at) < history.sizes.grains(each.quantity, each.unit) { doubtful.push(each) }
  }

  var unordered = List<InvoiceLine>()
  for at, line in history.lines {
    invariant are_the_unordered(unordered, history.lines[..at], history)

    if line.unit_price > 0 and balances[at] is none { unordered.push(line) }
  }

  for at, edit settlement in settlements {
    invariant every each in settlements[..at] { lists_its_invoices(each, history) }

    settlement.invoices_to_check = invoices_to_check(settlement, doubtful, unordered)
    proof doubts_are_listed(settlement, doubtful, unordered, history)
  }
}

// Ids rise in the order that invoices were entered.
fn invoices_to_check(
  settlement: Settlement,
  doubtful: [Replacement],
  unordered: [InvoiceLine],
) -> List<Int> {
  claim are_the_invoices_of(result, settlement, doubtful, unordered)

  used = doubtful.filter(each => {
    each.problem_id == settlement.problem.id
      and settlement.made_good.any(part => part.source == :replacement(each.id))
  })

  lines = unordered.filter(line => used.any(each => line.days.has(each.day)))
  prove every line in lines {
    unordered.has(line) and is_on_a_replacements_day(line, settlement, doubtful)
  }

  var ids = lines.map(line => line.invoice_id).sorted()
  ids.dedup()
  prove every id in ids {
    any line in lines { line.invoice_id == id }
  }

  ids
}
