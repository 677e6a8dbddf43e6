// Finds what became of each of a supplier's problems: first its goods, and then the credit that's
// due for the rest.
import ./allocation { Allocation, Amount, Link, Marks }
import ./books { Books, CreditLine, Invoice, InvoiceLine, Problem, Product, Replacement }
import ./cuts
import ./goods
import ./goods/estimates
import ./goods/history { History }
import ./goods/unchecked
import ./lumped_goods { Pass }
import ./money { Euros }
import ./rules
import ./settlement { Settlement }
import ./sums
import ./units { Sizes }

part proofs/matching

pub data Credited { line: CreditLine, amount: Euros }

pub data Finding { settlement: Settlement, credits: List<Credited>, is_estimate: Bool }

pub fn Finding.credited(self) -> Euros { @credits.sum(credit => credit.amount) }

// This is none while it isn't known what credit is due.
pub fn Finding.unpaid(self) -> Euros? { (try @settlement.expected()) - @credited() }

// The part of a credit line that no problem accounts for.
pub data Unmatched { line: CreditLine, amount: Euros, is_estimate: Bool }

// The findings are in order of their days.
pub data Matches { findings: List<Finding>, unmatched: List<Unmatched> }

pub fn match_up(books: Books) -> Matches {
  spec all = result.findings.map(each => each.settlement)

  // Each problem appears once, with the only line that charged for it.
  claim rules.has_each_problem(all, books.products, books.problems)
  claim every each in all { rules.is_priced(each, books) }

  // Pieces on a counted line go by its weight, and by that of the credit lines that weigh them.
  claim every each in all { rules.is_weighed(each, books) }

  // Together they're due no more than the line billed, and they're only cut to make that so.
  claim every line: InvoiceLine { rules.holds_its_claims(line, all) }
  claim every each in all { rules.is_only_cut_to_fit(each, all) }

  // Goods that were left off or replaced aren't claimed, and those that no paper made good are.
  claim every each in all { rules.claims_nothing_made_good(each, all, books) }
  claim every each in all { rules.claims_what_was_billed(each, books) }

  // A replacement that may have been billed comes with the invoices to check.
  claim every each in all { rules.lists_its_invoices_to_check(each, books) }

  // Estimates are marked, and so are cuts. That the mark passes along a chain of shared lines is
  // only tested.
  claim every finding in result.findings {
    finding.is_estimate or not rules.relies_on_an_average(finding.settlement, books)
  }

  claim every finding in result.findings { finding.is_estimate or finding.settlement.cut is none }
  claim rules.share_their_marks(result, books.credit_lines)

  // A credit counts once, toward problems that it names, and is used before they're asked for.
  claim rules.counts_credits_once(result, books.credit_lines)
  claim every finding in result.findings { rules.is_credited_fairly(finding, result) }

  // A line that says more about what it's for chooses first.
  lines = books.credit_lines.sorted_by(
    line => (
      line.product_id is none,
      line.quantity is none,
      line.days.last,
      -line.days.first.day_number(),
    )
  )

  // lumped_goods.stet says why this takes up to three passes.
  plan = lumped_goods.plan(lines, settle_goods(books, lines, :draft))
  settlements = settle_goods(books, lines, :around_credits(plan.forecasts))
  matches = apply_credits(lines, settlements, plan.marks(lines, settlements))
  spare = lumped_goods.find_spare(matches, plan) else return matches
  again = settle_goods(books, lines, :for_the_waiting(plan.forecasts, spare))
  apply_credits(lines, again, plan.marks(lines, again))
}

fn apply_credits(lines: [CreditLine], settlements: [Settlement], planned: Marks<Mark>) -> Matches {
  claim result.findings.map(each => each.settlement) == settlements
  claim every finding in result.findings {
    finding.is_estimate or not finding.settlement.is_estimate
  }

  claim rules.share_their_marks(result, lines)
  claim rules.counts_credits_once(result, lines)
  claim every finding in result.findings { rules.is_credited_fairly(finding, result) }

  needs = cents_due(settlements)
  links = credit_links(lines, settlements, needs)
  offers = cents_of(lines)
  shared = allocation.allocate(offers, needs, serve_the_owed(offers, needs, links, settlements))
  marks = spread_marks(planned, lines, settlements, links)
  findings = findings_of(lines, settlements, shared.links, marks.needs)
  unmatched = unmatched_of(lines, shared.left, marks.offers)

  prove every line: CreditLine {
    given_by(line, lines, shared.links) + left_of(line, lines, shared.left)
      == rules.entered(line, lines)
  } by {
    lines_add_up(line, lines, shared)
  }

  Matches { findings, unmatched }
}

// The plan should have found every mark. Spreading them again along the final links makes sure.
fn spread_marks(
  planned: Marks<Mark>,
  lines: [CreditLine],
  settlements: [Settlement],
  links: [Link],
) -> Marks<Mark> {
  proved require every link in links { link.offer < lines.size and link.need < settlements.size }
  claim result.offers.size == lines.size and result.needs.size == settlements.size
  claim every at, each in settlements {
    if each.is_estimate { result.needs[at].has(:estimate) }
  }

  claim every link in links {
    result.offers[link.offer].has(:estimate) == result.needs[link.need].has(:estimate)
  }

  offers = List.filled_by(lines.size, at => planned.offers[at])
  needs = List.filled_by(
    settlements.size,
    at => mark_if(settlements[at].is_estimate or planned.needs[at].has(:estimate)),
  )
  allocation.spread(Marks { offers, needs }, links)
}

pub type Mark = exact | estimate

pub fn mark_if(is_estimate: Bool) -> Set<Mark> {
  Set.of([if is_estimate { Mark.estimate } else { :exact }])
}

fn cents_due(settlements: [Settlement]) -> List<Amount> {
  claim result.size == settlements.size
  claim every at in 0..result.size { result[at] == rules.due(settlements[at]) }

  settlements.map(each => Amount(each.expected()?.units else 0))
}

// Shares among the needs without what was written off of each. Sharing again from the result only
// gives that part what no other claim can use.
pub fn serve_the_owed(
  offers: [Amount],
  needs: [Amount],
  links: [Link],
  settlements: [Settlement],
) -> List<Link> {
  require links.all(link => link.offer < offers.size and link.need < needs.size)
  claim result.size == links.size
  claim every at, link in links {
    result[at].offer == link.offer and result[at].need == link.need
  }

  wanted = List.filled_by(needs.size, at => Amount(needs[at] - given_up(settlements[at]).units))
  allocation.allocate(offers, wanted, links).links
}

fn given_up(settlement: Settlement) -> Euros {
  kept = settlement.problem.credited_at_write_off else return 0
  max((settlement.expected() else 0) - kept, 0)
}

fn findings_of(
  lines: [CreditLine],
  settlements: [Settlement],
  links: [Link],
  marks: [Set<Mark>],
) -> List<Finding> {
  proved require every link in links {
    link.offer < lines.size
      and link.need < settlements.size
      and rules.names(lines[link.offer], settlements[link.need].problem)
  }

  claim has_given(result, lines, settlements, links)
  claim every at, each in result {
    at < marks.size and each.is_estimate == marks[at].has(:estimate)
  }

  var findings = List.filled_by(settlements.size, at => Finding {
    settlement: settlements[at],
    credits: [],
    is_estimate: marks[at].has(:estimate),
  })

  for at, link in links {
    invariant has_given(findings, lines, settlements, links[..at])

    if link.amount == 0 { continue }
    findings[link.need].credits.push(Credited {
      line: lines[link.offer],
      amount: Euros.units(link.amount),
    })
  }

  findings
}

fn unmatched_of(lines: [CreditLine], left: [Amount], marks: [Set<Mark>]) -> List<Unmatched> {
  proved require left.size == lines.size and marks.size == lines.size
  claim every rest in result {
    any at in 0..lines.size {
      rest.line == lines[at] and left[at] > 0 and rest.is_estimate == marks[at].has(:estimate)
    }
  }

  claim every line: CreditLine { rules.unmatched(line, result) == left_of(line, lines, left) }

  var unmatched = List<Unmatched>()
  for at, cents in left {
    invariant every line: CreditLine {
      rules.unmatched(line, unmatched) == left_of(line, lines, left[..at])
    }

    if cents == 0 { continue }
    is_estimate = marks[at].has(:estimate)
    unmatched.push(Unmatched { line: lines[at], amount: Euros.units(cents), is_estimate })
  }

  unmatched
}

fn settle_goods(books: Books, credit_lines: [CreditLine], pass: Pass) -> List<Settlement> {
  proved require is_permutation(credit_lines, books.credit_lines)
  claim rules.has_each_problem(result, books.products, books.problems)
  claim every each in result { follows_the_books(each, books) }
  claim keep_goods_out(result, books)
  claim every line: InvoiceLine { rules.holds_its_claims(line, result) }
  claim every each in result { rules.is_only_cut_to_fit(each, result) }

  in_order = books.problems.sorted_by(each => (each.day, each.id))
  problems = in_order.group_by(each => each.product_id)
  lines = books.invoice_lines.group_by(line => line.product_id)
  var settlements = List<Settlement>()
  for at, product in books.products {
    invariant rules.has_each_problem(settlements, books.products[..at], books.problems)
    invariant every each in settlements { follows_the_books(each, books) }
    invariant keep_goods_out(settlements, books)

    own_problems = problems.get(product.id) else []
    prove own_problems == in_order.filter(each => each.product_id == product.id)
    prove are_problems_of(product, own_problems, books)
    if own_problems.is_empty() { continue }
    own_lines = lines.get(product.id) else []
    own = settle_product(books, product, own_problems, own_lines, credit_lines, pass)
    proof joining_keeps_goods_out(settlements, own, books)
    settlements.append(own)
  }

  spec unsorted = settlements
  settlements.sort_by(each => (each.problem.day, each.problem.id))
  proof sorting_keeps_goods_out(settlements, unsorted, books)

  spec uncut = settlements
  cuts.fit_to_their_lines(edit settlements)
  proof cutting_keeps_the_rules(settlements, uncut, books)
  settlements
}

fn settle_product(
  books: Books,
  product: Product,
  problems: [Problem],
  lines: [InvoiceLine],
  credit_lines: [CreditLine],
  pass: Pass,
) -> List<Settlement> {
  proved require books.products.has(product)
  proved require is_permutation(credit_lines, books.credit_lines)
  proved require is_permutation(problems, rules.problems_of(product.id, books))
  proved require lines == rules.lines_of(product.id, books)
  claim every problem: Problem {
    result.count(each => each.problem == problem) == problems.count(each => each == problem)
  }

  claim every each in result { follows_the_books(each, books) }
  claim keep_goods_out(result, books)

  ids = Set.of(problems.map(problem => problem.id))
  replacements = books.replacements.filter(each => ids.has(each.problem_id))
  prove replacements == rules.replacements_of(problems, books)
  history = History {
    sizes: product.sizes,
    problems,
    replacements,
    invoices: books.invoices,
    lines,
    credit_lines,
  }

  settlements = goods.settle(history, pass)
  prove every each in settlements {
    follows_the_books(each, books) and rules.claims_nothing_made_good(each, settlements, books)
  } by {
    the_history_has_every_paper(each, settlements, history, product, books)
  }

  settlements
}

// Links each line to the problems that it may pay for: one of that very amount, and then the
// oldest.
pub fn credit_links(lines: [CreditLine], settlements: [Settlement], needs: [Amount]) -> List<Link> {
  claim every link in result {
    link.offer < lines.size
      and link.need < settlements.size
      and rules.names(lines[link.offer], settlements[link.need].problem)
  }

  claim every offer, line in lines {
    every need, settlement in settlements {
      if rules.names(line, settlement.problem) and rules.due(settlement) > 0 {
        any link in result { link.offer == offer and link.need == need }
      }
    }
  }

  var links = List<Link>()
  for offer, line in lines { links.append(links_from(offer, line, settlements, needs)) }
  links
}

fn links_from(
  offer: Size,
  line: CreditLine,
  settlements: [Settlement],
  needs: [Amount],
) -> List<Link> {
  claim every link in result {
    link.offer == offer
      and link.need < settlements.size
      and rules.names(line, settlements[link.need].problem)
  }

  claim every need, settlement in settlements {
    if rules.names(line, settlement.problem) and rules.due(settlement) > 0 {
      any link in result { link.need == need }
    }
  }

  var links = List<Link>()
  for need, settlement in settlements {
    invariant every done in 0..need {
      if rules.names(line, settlements[done].problem) and rules.due(settlements[done]) > 0 {
        any link in links { link.need == done }
      }
    }

    if line.covers(settlement.problem) and settlement.may_be_credited() {
      earmarks = settlement.earmarks.filter(earmark => earmark.line == offer)
      links.push(Link { offer, need, amount: earmarks.sum(earmark => earmark.amount).units })
    }
  }

  links.sorted_by(link => needs[link.need] != line.amount.units)
}

pub fn cents_of(lines: [CreditLine]) -> List<Amount> {
  lines.map(line => Amount(line.amount.units))
}
