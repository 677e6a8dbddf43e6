// What each step of goods.stet is proved to hand on to the next.
part of goods

pub spec fn follows_the_history(
  settlement: Settlement,
  all: [Settlement],
  history: History,
) -> Bool {
  History { sizes, problems, replacements, invoices, lines, .. } = history
  settlement.sizes == sizes
    and settlement.cut is none
    and rules.has_its_line(settlement, lines, invoices)
    and rules.has_its_weighing(settlement, problems, history.credit_lines)
    and rules.keeps_goods_out(settlement, all, problems, replacements, lines)
    and rules.keeps_goods_in(settlement, problems, replacements, lines)
    and is_marked(settlement, history)
    and lists_its_invoices(settlement, history)
}

// ## Reading the invoices

spec fn is_read_from(
  settlement: Settlement,
  found: Billing,
  history: History,
  balances: [Balance?],
) -> Bool {
  if settlement.line is some(line) {
    found is :charged(at)
      and at < history.lines.size
      and at < balances.size
      and history.lines[at] == line
      and (settlement.wait is not none or balances[at] is not none)
  }
}

// ## From papers to offers, and on to problems

// What the links gave in the paper's name, to problems that it's for.
spec fn given_for(paper: Paper, offers: [Offer], problems: [Problem], links: [Link]) -> Int {
  links.sum(
    link => if link.offer < offers.size
        and link.need < problems.size
        and offers[link.offer].source == rules.source_of(paper)
        and rules.is_for(paper, problems[link.need]) {
      link.amount
    } else {
      0
    }
  )
}

spec fn have_received(settlements: [Settlement], offers: [Offer], links: [Link]) -> Bool {
  (every need, each in settlements {
    each.made_good.sum(part => part.goods) == given_to(need, links)
  })
    and every paper: Paper {
      rules.taken_off(paper, settlements)
        == given_for(paper, offers, settlements.map(each => each.problem), links)
    }
}

// An offer that may go to a problem which is still open has been given in full.
proof fn is_taken_off(
  paper: Paper,
  least: Int,
  need: Size,
  offers: [Offer],
  shared: Shared,
  settlements: [Settlement],
  problems: [Problem],
  needs: [Goods],
) {
  require is_shared(shared, offers.map(offer => offer.portion), needs)
  require have_received(settlements, offers, shared.links)
  require problems == settlements.map(each => each.problem)
  require need < shared.lacking.size, shared.lacking[need].grains > 0
  require any offer in offers { is_offer_for(offer, paper, least, need, problems) }
  claim rules.taken_off(paper, settlements) >= least

  if offers.find_where(offer => is_offer_for(offer, paper, least, need, problems)) is some(at) {
    prove given_for(paper, offers, problems, shared.links) >= given_by(at, shared.links)
  }
}

proof fn offers_are_taken_off(
  history: History,
  billings: [Billing],
  balances: [Balance?],
  offers: [Offer],
  needs: [Goods],
  shared: Shared,
  settlements: [Settlement],
  need: Size,
) {
  require need < settlements.size, need < billings.size, needs.size == settlements.size

  spec own = settlements[need]

  require history.problems == settlements.map(each => each.problem)
  require own.sizes == history.sizes, is_read_from(own, billings[need], history, balances)
  require needs[need].grains == history.sizes.grains(own.problem.quantity, own.problem.unit)
  require offer_what_was_left_off(offers, history, billings, balances)
  require offer_the_replacements(offers, history), offer_the_free_lines(offers, history)
  require is_shared(shared, offers.map(offer => offer.portion), needs)
  require have_received(settlements, offers, shared.links)

  claim rules.keeps_goods_out(
    own, settlements, history.problems, history.replacements, history.lines,
  )

  if rules.open(own) == 0 { return }
  if own.line is some(line) and own.wait is none {
    is_taken_off(
      :charged(line),
      rules.left_off(line, own.problem, history.problems, own.sizes),
      need,
      offers,
      shared,
      settlements,
      history.problems,
      needs,
    )
  }

  prove every each in history.replacements {
    if rules.is_for(:noted(each), own.problem) {
      rules.taken_off(:noted(each), settlements)
        >= history.sizes.grains(each.quantity, each.unit) - billed_on(each.day, history)
    }
  } by {
    is_taken_off(
      :noted(each),
      history.sizes.grains(each.quantity, each.unit) - billed_on(each.day, history),
      need,
      offers,
      shared,
      settlements,
      history.problems,
      needs,
    )
  }

  prove every line in history.lines {
    if rules.is_for(:free(line), own.problem) {
      rules.taken_off(:free(line), settlements) >= least_unnoted(line, history)
    }
  } by {
    is_taken_off(
      :free(line),
      least_unnoted(line, history),
      need,
      offers,
      shared,
      settlements,
      history.problems,
      needs,
    )
  }
}

// ## Problems that no paper made good

proof fn nothing_is_taken_off(
  history: History,
  billings: [Billing],
  offers: [Offer],
  needs: [Goods],
  shared: Shared,
  need: Size,
) {
  require spare_the_untouched(offers, history, billings)
  require is_shared(shared, offers.map(offer => offer.portion), needs)
  claim if is_untouched(need, history, billings) { given_to(need, shared.links) == 0 }
}

// ## From papers to the estimate mark

proof fn offers_bring_their_units(
  history: History,
  billings: [Billing],
  balances: [Balance?],
  offers: [Offer],
  needs: [Goods],
  shared: Shared,
  own: Settlement,
  need: Size,
) {
  require need < needs.size, need < billings.size, need < history.problems.size
  require own.problem == history.problems[need], needs[need].units.has(own.problem.unit)
  require own.sizes == history.sizes, is_read_from(own, billings[need], history, balances)
  require carry_the_orders_units(offers, history, billings, balances)
  require carry_the_replacements_units(offers, history), carry_the_free_lines_units(offers, history)
  require passes_units_on(shared, offers.map(offer => offer.portion), needs)
  claim has_its_units(shared.lacking[need].units, own, history)

  prove every unit: Unit {
    every offer in offers {
      if carries(offer.portion, unit, need) { shared.lacking[need].units.has(unit) }
    }
  }
}
