// Finds how much of each problem with one product was left off an invoice or replaced for free.
// Only the rest can be claimed. `settle` takes the steps in order, and each has a file in
// src/goods/.
import ./allocation { Link }
import ./billing { Billing }
import ./books { InvoiceLine, Problem }
import ./counts
import ./goods/earmarks
import ./goods/estimates { has_its_units, is_marked }
import ./goods/free_line {
  FreeLine, are_the_free_lines, carry_the_free_lines_units, least_unnoted, offer_the_free_lines,
}
import ./goods/free_replacements {
  Invoiced, billed_on, carry_the_replacements_units, is_found_in, offer_the_replacements,
}
import ./goods/hidden_goods
import ./goods/history {
  History, Offer, is_of_one_product, is_offer_for, is_untouched, shortfalls, spare_the_untouched,
}
import ./goods/sharing { Goods, Shared, carries, given_by, given_to, is_shared, passes_units_on }
import ./goods/smaller_invoices {
  Balance, are_read_from, carry_the_orders_units, offer_what_was_left_off,
}
import ./goods/unchecked { lists_its_invoices }
import ./lumped_goods { Pass }
import ./rules { Paper }
import ./settlement { MadeGood, Movable, Settlement, Wait, have_same_prices }
import ./units { Grains, Unit }

part proofs/goods

// Returns a settlement for each problem. `pass` only matters if goods could be for several
// problems.
pub fn settle(history: History, pass: Pass) -> List<Settlement> {
  proved require is_of_one_product(history)
  claim result.map(each => each.problem) == history.problems
  claim every each in result { follows_the_history(each, result, history) }

  billings = history.problems.map(each => billing.billing_of(each, history.invoices, history.lines))
  balances =
    List.filled_by(history.lines.size, at => smaller_invoices.balance_of(history, billings, at))
  var settlements = priced(history, billings, balances)

  free_lines = free_line.all_in(history)
  invoiced = free_replacements.find_on_invoices(history, balances, free_lines)
  offers = offers_of(history, billings, balances, free_lines, invoiced)
  portions = offers.map(offer => offer.portion)
  needs = shortfalls(history)
  shared =
    sharing.share_by(portions, needs, deal => lumped_goods.deal_out(edit deal, settlements, pass))
  hand_out(edit settlements, offers, shared.links)

  spec handed_out = settlements
  prove every at, each in handed_out {
    rules.keeps_goods_out(each, handed_out, history.problems, history.replacements, history.lines)
      and rules.keeps_goods_in(each, history.problems, history.replacements, history.lines)
      and has_its_units(shared.lacking[at].units, each, history)
  } by {
    offers_are_taken_off(history, billings, balances, offers, needs, shared, handed_out, Size(at))
    nothing_is_taken_off(history, billings, offers, needs, shared, Size(at))
    offers_bring_their_units(history, billings, balances, offers, needs, shared, each, Size(at))
  }

  // An estimate may be credited even if nothing is open, so the marks come first.
  open = estimates.open_goods(settlements, shared.lacking)
  estimates.mark(edit settlements, open)
  earmarks.earmark_credits(history, edit settlements, open)
  unchecked.list_invoices(history, edit settlements, balances, invoiced)
  prove every paper: Paper {
    rules.taken_off(paper, settlements) == rules.taken_off(paper, handed_out)
  }

  settlements
}

fn priced(history: History, billings: [Billing], balances: [Balance?]) -> List<Settlement> {
  proved require are_read_from(history, billings, balances)
  claim result.size == history.problems.size
  claim every at, each in result {
    each.problem == history.problems[at]
      and each.sizes == history.sizes
      and each.made_good.is_empty()
      and each.cut is none
      and is_read_from(each, billings[at], history, balances)
      and rules.has_its_line(each, history.lines, history.invoices)
      and rules.has_its_weighing(each, history.problems, history.credit_lines)
  }

  credits = counts.for_one_problem(history.credit_lines, history.problems)
  List.filled_by(history.problems.size, at => {
    problem = history.problems[at]
    line: InvoiceLine? = if billings[at] is :charged(own) { history.lines[own] } else { none }
    Settlement {
      problem,
      sizes: history.sizes,
      line,
      weighing: if line is some(own) {
        counts.weigh(problem, own, credits, history.problems, history.sizes)
      } else {
        none
      },
      wait: wait_of(billings[at], balances),
    }
  })
}

fn hand_out(edit settlements: List<Settlement>, offers: [Offer], links: [Link]) {
  proved require every each in settlements { each.made_good.is_empty() }
  claim have_same_prices(settlements, old settlements)
  claim have_received(settlements, offers, links)

  for at, link in links {
    invariant have_same_prices(settlements, old settlements)

    // Each problem has just the goods that the links so far gave it.
    invariant every need, each in settlements {
      each.made_good.sum(part => part.goods) == given_to(need, links[..at])
    }

    invariant every paper: Paper {
      rules.taken_off(paper, settlements)
        == given_for(paper, offers, (old settlements).map(each => each.problem), links[..at])
    }

    offer = offers[link.offer]
    edit settlement = settlements[link.need]
    goods = Grains(link.amount)
    if goods > 0 {
      settlement.made_good.push(MadeGood { source: offer.source, goods })
    }

    if offer.portion.takers.size > 1 {
      settlement.movable.push(Movable { offer: link.offer, goods })
    }
  }
}

// The earlier offers are used first.
fn offers_of(
  history: History,
  billings: [Billing],
  balances: [Balance?],
  free_lines: [FreeLine],
  invoiced: Invoiced,
) -> List<Offer> {
  proved require are_read_from(history, billings, balances)
  proved require are_the_free_lines(free_lines, history)
  proved require is_found_in(invoiced, history)
  claim offer_what_was_left_off(result, history, billings, balances)
  claim offer_the_replacements(result, history)
  claim offer_the_free_lines(result, history)
  claim spare_the_untouched(result, history, billings)
  claim carry_the_orders_units(result, history, billings, balances)
  claim carry_the_replacements_units(result, history)
  claim carry_the_free_lines_units(result, history)

  smaller = smaller_invoices.offers_of(history, billings, balances)
  replaced = free_replacements.offers_of(history, invoiced.free)
  hidden = hidden_goods.find_hidden(
    history,
    hidden_goods.suspects_of(history, billings, balances, invoiced),
    smaller,
    replaced,
  )
  smaller + hidden + replaced + free_line.offers_of(history, free_lines, invoiced.free)
}

fn wait_of(billing: Billing, balances: [Balance?]) -> Wait? {
  match billing {
    :awaited => :awaiting_invoice
    :charged_twice => :billed_twice
    :charged(line) => if balances[line] is none { :needs_ordered_total } else { none }
    :not_charged(_) => none
  }
}
