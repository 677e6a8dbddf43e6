// Presents what became of one supplier's promises.
import format
import json { Json }
import ./books { Books, InvoiceLine, Problem, Replacement }
import ./calendar { Days }
import ./counts
import ./matching { Finding }
import ./money { Euros, UnitPrice }
import ./rules
import ./settlement { MadeGood, Settlement }
import ./units { Thousandths, Unit }

part proofs/statement

pub type Status =
  | settled
  | replacement_unchecked
  | owed
  | written_off
  | awaiting_invoice
  | needs_ordered_total
  | billed_twice

pub Status is Json

pub type Way = smaller_invoice | free_replacement | credit

// One way in which a promise was met. `document` is an invoice's or a credit note's number, and
// `quantity` is in the problem's unit.
pub data Match {
  by: Way,
  document: Text? = none,
  replacement_id: Int? = none,
  quantity: Thousandths? = none,
  amount: Euros? = none,
  is_estimate: Bool,
}

// `open_quantity` is what was neither left off nor replaced, in the invoice's unit.
pub data Charge { invoice: Text, unit_price: UnitPrice, unit: Unit, open_quantity: Thousandths }

// `claimed_quantity` and `expected` are missing while the problem waits for its invoice.
pub data Entry is Json {
  problem: format.Flat<Problem>,
  product: Text,
  replacements: List<Replacement>,
  status: Status,
  invoices_to_check: List<Text>,
  is_estimate: Bool,
  charged: Charge?,
  matches: List<Match>,
  claimed_quantity: Thousandths?,
  expected: Euros?,
  credited: Euros,
  owed: Euros,
}

pub data UnmatchedCredit {
  credit_note: Text,
  product: Text?,
  days: Days,
  amount: Euros,
  is_estimate: Bool,
}

// `is_estimate` says that part of `owed` is one.
pub data Statement is Json {
  owed: Euros,
  is_estimate: Bool,
  problems: List<Entry>,
  unmatched_credits: List<UnmatchedCredit>,
}

pub fn of(books: Books) -> Statement {
  // So what's claimed of `match_up` holds of the statement too.
  claim rules.presents(result, matching.match_up(books))
  claim rules.adds_up(result)
  claim every entry in result.problems { rules.asks_no_more_than_was_charged(entry, books) }
  claim every entry in result.problems { rules.spares_an_honest_count(entry, books) }
  claim every entry in result.problems { rules.flags_a_second_charge(entry, books) }
  claim every entry in result.problems { rules.is_settled_by_nothing_unchecked(entry, books) }

  matches = matching.match_up(books)
  names = Names.of(books)
  replacements = books.replacements.group_by(each => each.problem_id)
  problems = matches.findings.map(finding => {
    entry(finding, replacements.get(finding.settlement.problem.id) else [], names)
  })

  prove every at, each in problems { rules.asks_no_more_than_was_charged(each, books) } by {
    a_priced_claim_is_within_its_charge(each, matches.findings[at], books)
  }

  prove every at, each in problems { rules.spares_an_honest_count(each, books) } by {
    an_honest_count_is_spared(
      each,
      matches.findings[at],
      matches.findings.map(finding => finding.settlement),
      books,
    )
  }

  prove every at, each in problems { rules.is_settled_by_nothing_unchecked(each, books) } by {
    a_settled_problem_has_nothing_to_check(each, matches.findings[at], books)
  }

  Statement {
    owed: problems.sum(each => each.owed),
    is_estimate: problems.any(each => each.is_estimate and each.owed > 0),
    problems,
    unmatched_credits: matches.unmatched.map(each => UnmatchedCredit {
      credit_note: name_of(names.credit_notes, each.line.credit_note_id),
      product: each.line.product_id.map(id => name_of(names.products, id)),
      days: each.line.days,
      amount: each.amount,
      is_estimate: each.is_estimate,
    }),
  }
}

fn entry(finding: Finding, replacements: [Replacement], names: Names) -> Entry {
  claim if rules.credited(finding) <= rules.due(finding.settlement)
      and rules.credited(finding) >= 0 {
    rules.shows(result, finding)
  }

  Finding { settlement, is_estimate, .. } = finding
  (status, owed) = standing(finding.unpaid(), settlement)
  credits = finding.credits.map(credit => Match {
    by: :credit,
    document: name_of(names.credit_notes, credit.line.credit_note_id),
    amount: credit.amount,
    is_estimate,
  })

  Entry {
    problem: format.Flat(settlement.problem),
    product: name_of(names.products, settlement.problem.product_id),
    replacements,
    status,
    invoices_to_check: settlement.invoices_to_check.map(id => name_of(names.invoices, id)),
    is_estimate,
    charged: settlement.line.map(line => Charge {
      invoice: name_of(names.invoices, line.invoice_id),
      unit_price: line.unit_price,
      unit: line.unit,
      open_quantity: settlement.open_quantity(line),
    }),
    matches: settlement.made_good.map(each => goods_match(each, finding, names)) + credits,
    claimed_quantity: settlement.expected().map(_ => settlement.quantity(settlement.open())),
    expected: settlement.expected(),
    credited: finding.credited(),
    owed,
  }
}

// Returns a problem's status, and what the supplier is asked for.
fn standing(unpaid: Euros?, settlement: Settlement) -> (Status, Euros) {
  Settlement { problem, wait, invoices_to_check, .. } = settlement
  if unpaid == 0 {
    return (if invoices_to_check.is_empty() { :settled } else { :replacement_unchecked }, 0)
  }

  if problem.is_written_off { return (:written_off, 0) }
  if unpaid is some(amount) { return (:owed, amount) }
  match wait else panic("only a wait leaves the amount unknown") {
    :awaiting_invoice => (:awaiting_invoice, 0)
    :needs_ordered_total => (:needs_ordered_total, 0)
    :billed_twice => (:billed_twice, 0)
  }
}

fn goods_match(made_good: MadeGood, finding: Finding, names: Names) -> Match {
  quantity = finding.settlement.quantity(made_good.goods)
  free = Match { by: :free_replacement, quantity, is_estimate: finding.is_estimate }
  match made_good.source {
    :left_off(id) => Match { ..free, by: :smaller_invoice, document: name_of(names.invoices, id) }
    :free_line(id) => Match { ..free, document: name_of(names.invoices, id) }
    :replacement(id) => Match { ..free, replacement_id: id }
  }
}

data Names { products: Map<Int, Text>, invoices: Map<Int, Text>, credit_notes: Map<Int, Text> }

fn Names.of(books: Books) -> Names {
  Names {
    products: Map.of(books.products, each => (each.id, each.name)),
    invoices: Map.of(books.invoices, each => (each.id, each.number)),
    credit_notes: Map.of(books.credit_notes, each => (each.id, each.number)),
  }
}

fn name_of(names: Map<Int, Text>, id: Int) -> Text {
  names.get(id) else panic("the books have every row that they refer to")
}
