// The lemmas of statement.stet.
part of statement

proof fn a_priced_claim_is_within_its_charge(shown: Entry, finding: Finding, books: Books) {
  spec settlement = finding.settlement

  require rules.shows(shown, finding), rules.is_priced(settlement, books)
  require rules.is_weighed(settlement, books)
  require 0 <= rules.credited(finding) <= rules.due(settlement)

  claim rules.asks_no_more_than_was_charged(shown, books)
}

proof fn a_settled_problem_has_nothing_to_check(shown: Entry, finding: Finding, books: Books) {
  spec settlement = finding.settlement

  require rules.shows(shown, finding), rules.is_priced(settlement, books)
  require rules.lists_its_invoices_to_check(settlement, books)

  claim rules.is_settled_by_nothing_unchecked(shown, books)

  if shown.status == :settled {
    spec id = settlement.problem.product_id
    spec problems = rules.problems_of(id, books)
    spec lines = rules.lines_of(id, books)
    spec replacements = rules.replacements_of(problems, books)
    prove settlement.invoices_to_check.is_empty()
    prove every each in replacements {
      if rules.is_for(:noted(each), settlement.problem)
          and shown.matches.any(way => way.replacement_id == each.id) {
        rules.is_replaced_by(settlement, each) and every line in lines {
          not rules.may_hide(line, each, problems, replacements, lines, settlement.sizes)
        }
      }
    }
  }
}

proof fn an_honest_count_is_spared(
  shown: Entry,
  finding: Finding,
  all: [Settlement],
  books: Books,
) {
  spec own = finding.settlement

  require rules.shows(shown, finding), 0 <= rules.credited(finding) <= rules.due(own)
  require all.has(own), rules.has_each_problem(all, books.products, books.problems)
  require rules.is_priced(own, books), rules.claims_nothing_made_good(own, all, books)

  claim rules.spares_an_honest_count(shown, books)

  if shown.owed != 0 and own.line is some(line) {
    nothing_open_is_worth_nothing(own)
    prove every other in books.invoice_lines {
      if rules.is_its_line(other, own.problem) { other == line }
    }

    if rules.counts_what_was_kept(line, own.problem, books) {
      is_alone_on(line, own, all, books)
      leaves_off_the_rest(line, own.problem, own.sizes, books)
      prove rules.got(own, :left_off(line.invoice_id)) <= own.made_good.sum(each => each.goods)
    }
  }
}

proof fn nothing_open_is_worth_nothing(own: Settlement) {
  claim rules.open(own) > 0 or rules.due(own) <= 0
}

proof fn leaves_off_the_rest(
  line: InvoiceLine,
  problem: Problem,
  sizes: units.Sizes,
  books: Books,
) {
  require rules.counts_what_was_kept(line, problem, books)

  spec problems = rules.problems_of(problem.product_id, books)

  require rules.is_counted(line, problems, sizes)

  claim rules.left_off(line, problem, problems, sizes) >= sizes.grains(problem.quantity, :piece)
}

proof fn is_alone_on(line: InvoiceLine, own: Settlement, all: [Settlement], books: Books) {
  require all.has(own), rules.has_each_problem(all, books.products, books.problems)
  require rules.counts_what_was_kept(line, own.problem, books)

  claim every each in books.problems {
    if rules.is_its_line(line, each) { each == own.problem }
  }

  claim rules.taken_off(:charged(line), all) == rules.got(own, :left_off(line.invoice_id))

  prove every each in all { books.problems.has(each.problem) }

  prove books.problems.count(each => each == own.problem) == 1
  prove every each in all {
    rules.is_its_line(line, each.problem) == (each.problem == own.problem)
  }
}
