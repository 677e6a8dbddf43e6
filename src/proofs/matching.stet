// The lemmas of matching.stet.
part of matching

// ## From one product to the whole books

spec fn are_problems_of(product: Product, own: [Problem], books: Books) -> Bool {
  every problem: Problem {
    own.count(each => each == problem)
      == if product.id == problem.product_id {
        books.problems.count(each => each == problem)
      } else {
        0
      }
  }
}

proof fn other_products_lines_are_ignored(
  settlement: Settlement,
  lines: [InvoiceLine],
  invoices: [Invoice],
) {
  spec own = lines.filter(line => line.product_id == settlement.problem.product_id)

  require rules.has_its_line(settlement, own, invoices)

  claim rules.has_its_line(settlement, lines, invoices)
}

spec fn keep_goods_out(all: [Settlement], books: Books) -> Bool {
  every each in all { rules.claims_nothing_made_good(each, all, books) }
}

proof fn are_counted_alike(a: [Problem], b: [Problem], sizes: Sizes) {
  require is_permutation(a, b)
  claim every line: InvoiceLine {
    rules.is_counted(line, a, sizes) == rules.is_counted(line, b, sizes)
      and rules.billed(line, a, sizes) == rules.billed(line, b, sizes)
      and rules.billed_unit(line, a, sizes) == rules.billed_unit(line, b, sizes)
  }
}

proof fn free_lines_meet_the_same(
  a: [Problem],
  b: [Problem],
  replacements: [Replacement],
  sizes: Sizes,
) {
  require is_permutation(a, b)
  claim every line: InvoiceLine {
    rules.free_range(line, a, replacements, sizes) == rules.free_range(line, b, replacements, sizes)
      and rules.free_unit(line, a, replacements, sizes)
        == rules.free_unit(line, b, replacements, sizes)
  }

  are_counted_alike(a, b, sizes)
}

proof fn send_back_the_same(a: [Problem], b: [Problem], lines: [InvoiceLine], sizes: Sizes) {
  require is_permutation(a, b)
  claim every line in lines {
    a.sum(each => rules.sent_back(each, line.days, lines, a, sizes))
      == b.sum(each => rules.sent_back(each, line.days, lines, b, sizes))
  }

  are_counted_alike(a, b, sizes)
  prove every each: Problem {
    rules.refuses_free_goods(each, lines, a, sizes)
      == rules.refuses_free_goods(each, lines, b, sizes)
  }
}

proof fn order_of_problems_is_ignored(
  settlement: Settlement,
  all: [Settlement],
  problems: [Problem],
  replacements: [Replacement],
  books: Books,
) {
  spec id = settlement.problem.product_id
  spec own = books.problems.filter(each => each.product_id == id)
  spec lines = books.invoice_lines.filter(line => line.product_id == id)

  require is_permutation(problems, own)
  require replacements
    == books.replacements.filter(each => problems.any(problem => problem.id == each.problem_id))
  require rules.keeps_goods_out(settlement, all, problems, replacements, lines)

  claim rules.claims_nothing_made_good(settlement, all, books)

  prove replacements
    == books.replacements.filter(each => own.any(problem => problem.id == each.problem_id))

  are_counted_alike(problems, own, settlement.sizes)
  free_lines_meet_the_same(problems, own, replacements, settlement.sizes)
  send_back_the_same(problems, own, lines, settlement.sizes)
  prove every line: InvoiceLine {
    rules.extra(line, problems, replacements, settlement.sizes)
      == rules.extra(line, own, replacements, settlement.sizes)
  }

  prove every each in replacements {
    rules.billed_on(each.day, lines, problems, replacements, settlement.sizes)
      == rules.billed_on(each.day, lines, own, replacements, settlement.sizes)
  }
}

proof fn more_takes_off_more(
  settlement: Settlement,
  some_of: [Settlement],
  all: [Settlement],
  books: Books,
) {
  require rules.claims_nothing_made_good(settlement, some_of, books)
  require every paper: rules.Paper {
    rules.taken_off(paper, some_of) <= rules.taken_off(paper, all)
  }

  claim rules.claims_nothing_made_good(settlement, all, books)
}

proof fn joining_keeps_goods_out(a: [Settlement], b: [Settlement], books: Books) {
  require keep_goods_out(a, books), keep_goods_out(b, books)
  claim keep_goods_out(a + b, books)

  prove every each in a { rules.claims_nothing_made_good(each, a + b, books) } by {
    more_takes_off_more(each, a, a + b, books)
  }

  prove every each in b { rules.claims_nothing_made_good(each, a + b, books) } by {
    more_takes_off_more(each, b, a + b, books)
  }
}

proof fn sorting_keeps_goods_out(sorted: [Settlement], all: [Settlement], books: Books) {
  require is_permutation(sorted, all), keep_goods_out(all, books)
  claim keep_goods_out(sorted, books)

  prove every each in all { rules.claims_nothing_made_good(each, sorted, books) }
}

spec fn follows_the_books(settlement: Settlement, books: Books) -> Bool {
  rules.is_priced(settlement, books)
    and rules.is_weighed(settlement, books)
    and rules.claims_what_was_billed(settlement, books)
    and rules.lists_its_invoices_to_check(settlement, books)
    and (settlement.is_estimate or not rules.relies_on_an_average(settlement, books))
    and (settlement.is_estimate or settlement.cut is none)
}

proof fn cutting_keeps_the_rules(after: [Settlement], before: [Settlement], books: Books) {
  require cuts.are_cut_from(after, before)
  require rules.has_each_problem(before, books.products, books.problems)
  require keep_goods_out(before, books), every each in before { follows_the_books(each, books) }
  claim rules.has_each_problem(after, books.products, books.problems)
  claim every each in after { follows_the_books(each, books) }
  claim keep_goods_out(after, books)

  prove every paper: rules.Paper {
    rules.taken_off(paper, after) == rules.taken_off(paper, before)
  }

  prove every at, each in after { rules.claims_nothing_made_good(each, after, books) } by {
    more_takes_off_more(before[at], before, after, books)
  }
}

spec fn is_drawn_from(history: History, id: Int, books: Books) -> Bool {
  is_permutation(history.problems, rules.problems_of(id, books))
    and history.replacements == rules.replacements_of(history.problems, books)
    and history.invoices == books.invoices
    and history.lines == rules.lines_of(id, books)
    and is_permutation(history.credit_lines, books.credit_lines)
}

proof fn the_history_has_every_paper(
  settlement: Settlement,
  all: [Settlement],
  history: History,
  product: Product,
  books: Books,
) {
  require books.products.has(product), is_drawn_from(history, product.id, books)
  require settlement.problem.product_id == product.id, history.sizes == product.sizes
  require goods.follows_the_history(settlement, all, history)
  claim follows_the_books(settlement, books)
  claim rules.claims_nothing_made_good(settlement, all, books)

  other_products_lines_are_ignored(settlement, books.invoice_lines, books.invoices)
  order_of_problems_is_ignored(settlement, all, history.problems, history.replacements, books)
  the_history_has_every_unit(settlement, history, books)
  the_history_has_every_weight(settlement, history, books)
  the_history_has_every_order(settlement, history, books)
  have_the_same_replacements(history.problems, rules.problems_of(product.id, books), books)
}

proof fn have_the_same_replacements(a: [Problem], b: [Problem], books: Books) {
  require is_permutation(a, b)
  claim rules.replacements_of(a, books) == rules.replacements_of(b, books)
}

proof fn the_history_has_every_order(settlement: Settlement, history: History, books: Books) {
  require is_drawn_from(history, settlement.problem.product_id, books)
  require unchecked.lists_its_invoices(settlement, history)
  claim rules.lists_its_invoices_to_check(settlement, books)

  spec own = rules.problems_of(settlement.problem.product_id, books)
  free_lines_meet_the_same(history.problems, own, history.replacements, settlement.sizes)
  prove every each in history.replacements {
    rules.listed_on(
      each.day, history.lines, history.problems, history.replacements, settlement.sizes,
    ) == rules.listed_on(each.day, history.lines, own, history.replacements, settlement.sizes)
  }

  have_the_same_replacements(
    history.problems,
    rules.problems_of(settlement.problem.product_id, books),
    books,
  )
}

proof fn the_history_has_every_weight(settlement: Settlement, history: History, books: Books) {
  require is_drawn_from(history, settlement.problem.product_id, books)
  require rules.has_its_weighing(settlement, history.problems, history.credit_lines)
  claim rules.is_weighed(settlement, books)

  spec problem = settlement.problem
  spec own = rules.problems_of(problem.product_id, books)
  are_counted_alike(history.problems, own, settlement.sizes)
  prove every credit: CreditLine {
    rules.counts_for_one(credit, history.problems) == rules.counts_for_one(credit, own)
  }

  if settlement.line is some(line) {
    spec weighing = history.credit_lines.filter(each => rules.weighs(each, problem, line, own))
    prove is_permutation(
      weighing,
      books.credit_lines.filter(each => rules.weighs(each, problem, line, own)),
    )
  }
}

proof fn the_history_has_every_unit(settlement: Settlement, history: History, books: Books) {
  require is_drawn_from(history, settlement.problem.product_id, books)
  require estimates.is_marked(settlement, history)
  claim settlement.is_estimate or not rules.relies_on_an_average(settlement, books)

  are_counted_alike(
    history.problems,
    rules.problems_of(settlement.problem.product_id, books),
    settlement.sizes,
  )

  free_lines_meet_the_same(
    history.problems,
    rules.problems_of(settlement.problem.product_id, books),
    history.replacements,
    settlement.sizes,
  )

  // This step saves a long search.
  have_the_same_replacements(
    history.problems,
    rules.problems_of(settlement.problem.product_id, books),
    books,
  )
}

// ## Following a credit along its links

spec fn given_by(line: CreditLine, lines: [CreditLine], links: [Link]) -> Int {
  links.sum(link => if link.offer < lines.size and lines[link.offer] == line {
    link.amount
  } else {
    0
  })
}

spec fn left_of(line: CreditLine, lines: [CreditLine], left: [Amount]) -> Int {
  range_list(0, left.size)
    .sum(at => if at < lines.size and lines[at] == line { left[at] } else { 0 })
}

// The findings have just what these links gave.
spec fn has_given(
  findings: [Finding],
  lines: [CreditLine],
  settlements: [Settlement],
  links: [Link],
) -> Bool {
  findings.size == settlements.size
    and (every at, finding in findings {
      finding.settlement == settlements[at]
        and rules.credited(finding)
          == links.sum(link => if link.need == at { link.amount } else { 0 })
        and every credit in finding.credits {
          credit.amount > 0 and rules.names(credit.line, finding.settlement.problem)
        }
    })
    and every line: CreditLine {
      findings.sum(finding => rules.credited_by(line, finding)) == given_by(line, lines, links)
    }
}

proof fn lines_add_up(line: CreditLine, lines: [CreditLine], shared: Allocation) {
  require shared.left.size == lines.size
  require every at in 0..lines.size {
    shared.left[at] + shared.links.sum(link => if link.offer == at { link.amount } else { 0 })
      == lines[at].amount.units
  }

  claim given_by(line, lines, shared.links) + left_of(line, lines, shared.left)
    == rules.entered(line, lines)

  sums.by_place(
    shared.links,
    link => link.offer,
    link => link.amount,
    lines.size,
    at => 0 <= at < lines.size and lines[at] == line,
    at => if 0 <= at < lines.size {
      lines[at].amount.units - (shared.left.get(at) else 0)
    } else {
      0
    },
  )
  sums.by_index(lines, each => if each == line { each.amount.units } else { 0 })
}
