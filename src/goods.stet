// Finds how much of each problem with one product was left off an invoice or replaced for free.
// Only the rest can be claimed.
import ./allocation { Amount, Link }
import ./billing { Billing }
import ./books { InvoiceLine, Problem }
import ./counts
import ./goods/earmarks
import ./goods/estimates { has_its_units, is_marked }
import ./goods/free_line {
  FreeLine, are_the_free_lines, carry_the_free_lines_units, least_unnoted, offer_the_free_lines,
}
import ./goods/free_replacements {
  Invoiced, billed_on, carry_the_replacements_units, is_found_in, offer_the_replacements,
}
import ./goods/hidden_goods
import ./goods/history {
  History, Offer, is_of_one_product, is_offer_for, is_untouched, shortfalls, spare_the_untouched,
}
import ./goods/sharing {
  Deal, Goods, Room, Shared, carries, given_by, given_to, is_shared, passes_units_on, positions,
}
import ./goods/smaller_invoices {
  Balance, are_read_from, carry_the_orders_units, offer_what_was_left_off,
}
import ./goods/unchecked { lists_its_invoices }
import ./money { Euros }
import ./rules { Paper }
import ./settlement { MadeGood, Movable, Settlement, Wait, have_same_prices }
import ./units { Grains, Unit }

part proofs/goods

// The credit that a problem is likely to get, and any more that covers it and has no other use.
// `written_off` is what was expected when it was written off. None of those is more than the
// problem is worth. `open` has its open goods if none are moved.
pub data Prospect { open: Grains, written_off: Euros? = none, likely: Euros = 0, spare: Euros = 0 }

// Returns a settlement for each problem. `planned` has the credit that problems are likely to get,
// by their ids, and their goods are left open if there's a choice. So are pieces that a credit line
// weighs, even with no plan, since a plan is in money and theirs is at a weight of their own.
// A problem that waits only gets the lumped goods that no other can use, or that another can
// `spare`. That has every problem that's owed nothing, unless it's empty.
pub fn settle(
  history: History,
  planned: Map<Int, Prospect>,
  spare: Map<Int, Grains> = Map(),
) -> List<Settlement> {
  proved require is_of_one_product(history)
  claim result.map(each => each.problem) == history.problems
  claim every each in result { follows_the_history(each, result, history) }

  billings = history.problems.map(each => billing.billing_of(each, history.invoices, history.lines))
  balances =
    List.filled_by(history.lines.size, at => smaller_invoices.balance_of(history, billings, at))
  var settlements = priced(history, billings, balances)

  free_lines = free_line.all_in(history)
  invoiced = free_replacements.find_on_invoices(history, balances, free_lines)
  offers = offers_of(history, billings, balances, free_lines, invoiced)
  portions = offers.map(offer => offer.portion)
  needs = shortfalls(history)
  shared = sharing.share_by(
    portions,
    needs,
    deal => deal_out(edit deal, settlements, needs, planned, spare),
  )
  hand_out(edit settlements, offers, shared.links)

  spec handed_out = settlements
  prove every at, each in handed_out {
    rules.keeps_goods_out(each, handed_out, history.problems, history.replacements, history.lines)
      and rules.keeps_goods_in(each, history.problems, history.replacements, history.lines)
      and has_its_units(shared.lacking[at].units, each, history)
  } by {
    offers_are_taken_off(history, billings, balances, offers, needs, shared, handed_out, Size(at))
    nothing_is_taken_off(history, billings, offers, needs, shared, Size(at))
    offers_bring_their_units(history, billings, balances, offers, needs, shared, each, Size(at))
  }

  // An estimate may be credited even if nothing is open, so the marks come first.
  open = estimates.open_goods(settlements, shared.lacking)
  estimates.mark(edit settlements, open)
  earmarks.earmark_credits(history, edit settlements, open)
  unchecked.list_invoices(history, edit settlements, balances, invoiced)
  prove every paper: Paper {
    rules.taken_off(paper, settlements) == rules.taken_off(paper, handed_out)
  }

  settlements
}

fn priced(history: History, billings: [Billing], balances: [Balance?]) -> List<Settlement> {
  proved require are_read_from(history, billings, balances)
  claim result.size == history.problems.size
  claim every at, each in result {
    each.problem == history.problems[at]
      and each.sizes == history.sizes
      and each.made_good.is_empty()
      and each.cut is none
      and is_read_from(each, billings[at], history, balances)
      and rules.has_its_line(each, history.lines, history.invoices)
      and rules.has_its_weighing(each, history.problems, history.credit_lines)
  }

  credits = counts.for_one_problem(history.credit_lines, history.problems)
  List.filled_by(history.problems.size, at => {
    problem = history.problems[at]
    line: InvoiceLine? = if billings[at] is :charged(own) { history.lines[own] } else { none }
    Settlement {
      problem,
      sizes: history.sizes,
      line,
      weighing: if line is some(own) {
        counts.weigh(problem, own, credits, history.problems, history.sizes)
      } else {
        none
      },
      wait: wait_of(billings[at], balances),
    }
  })
}

fn hand_out(edit settlements: List<Settlement>, offers: [Offer], links: [Link]) {
  proved require every each in settlements { each.made_good.is_empty() }
  claim have_same_prices(settlements, old settlements)
  claim have_received(settlements, offers, links)

  for at, link in links {
    invariant have_same_prices(settlements, old settlements)

    // Each problem has just the goods that the links so far gave it.
    invariant every need, each in settlements {
      each.made_good.sum(part => part.goods) == given_to(need, links[..at])
    }

    invariant every paper: Paper {
      rules.taken_off(paper, settlements)
        == given_for(paper, offers, (old settlements).map(each => each.problem), links[..at])
    }

    offer = offers[link.offer]
    edit settlement = settlements[link.need]
    goods = Grains(link.amount)
    if goods > 0 {
      settlement.made_good.push(MadeGood { source: offer.source, goods })
    }

    if offer.portion.takers.size > 1 {
      settlement.movable.push(Movable { offer: link.offer, goods })
    }
  }
}

fn offers_of(
  history: History,
  billings: [Billing],
  balances: [Balance?],
  free_lines: [FreeLine],
  invoiced: Invoiced,
) -> List<Offer> {
  proved require are_read_from(history, billings, balances)
  proved require are_the_free_lines(free_lines, history)
  proved require is_found_in(invoiced, history)
  claim offer_what_was_left_off(result, history, billings, balances)
  claim offer_the_replacements(result, history)
  claim offer_the_free_lines(result, history)
  claim spare_the_untouched(result, history, billings)
  claim carry_the_orders_units(result, history, billings, balances)
  claim carry_the_replacements_units(result, history)
  claim carry_the_free_lines_units(result, history)

  smaller = smaller_invoices.offers_of(history, billings, balances)
  replaced = free_replacements.offers_of(history, invoiced.free)
  hidden = hidden_goods.find_hidden(
    history,
    hidden_goods.suspects_of(history, billings, balances, invoiced),
    smaller,
    replaced,
  )
  smaller + hidden + replaced + free_line.offers_of(history, free_lines, invoiced.free)
}

fn wait_of(billing: Billing, balances: [Balance?]) -> Wait? {
  match billing {
    :awaited => :awaiting_invoice
    :charged_twice => :billed_twice
    :charged(line) => if balances[line] is none { :needs_ordered_total } else { none }
    :not_charged(_) => none
  }
}

// ## Who gets lumped goods

// The problems that wait are left out, until the others have what they need.
fn deal_out(
  edit deal: Deal,
  settlements: [Settlement],
  needs: [Goods],
  planned: Map<Int, Prospect>,
  spare: Map<Int, Grains>,
) {
  ready = List<Amount>.filled_by(needs.size, at => if settlements[at].wait is none {
    needs[at].grains
  } else {
    0
  })

  deal.round(ready)
  rooms = room_for_credits(settlements, planned, cramped_of(settlements, needs, deal))
  if not rooms.is_empty() { deal.round(ready, rooms) }
  if not spare.is_empty() { serve_the_waiting(edit deal, settlements, needs, spare) }
  if settlements.any(each => each.wait is not none) { deal.round(needs.map(each => each.grains)) }
}

// Moves spare goods to the problems that wait, unless one that's owed could use those goods.
fn serve_the_waiting(
  edit deal: Deal,
  settlements: [Settlement],
  needs: [Goods],
  spare: Map<Int, Grains>,
) {
  var limits = deal.given(), rooms = List<Room>(), owed = Set<Size>()
  for need, each in settlements {
    if each.wait is not none {
      limits[need] = needs[need].grains
    } else if spare.get(each.problem.id) is some(goods) {
      rooms.push(Room { need, goods })
    } else {
      _ = owed.add(need)
    }
  }

  wanted = Set.of(deal.links.filter(link => owed.has(link.need)).map(link => link.offer))
  barred = positions(deal.links, link => {
    wanted.has(link.offer) and settlements[link.need].wait is not none
  })

  deal.round(limits, rooms, Set.of(barred))
}

// ## Credited goods

// These only make goods move to other problems. They ask first for the goods that were open when a
// problem was written off, then for the pieces that were weighed, then for those that each credit
// pays for, then for those that a spare credit could pay for in full, and then for the rest of each
// problem that needed room. A credit that fits moves nothing, or paying for what's open would open
// more.
fn room_for_credits(
  settlements: [Settlement],
  planned: Map<Int, Prospect>,
  cramped: Set<Size>,
) -> List<Room> {
  var closed = List<Room>(), counted = List<Room>(), paid_for = List<Room>()
  var hoped_for = List<Room>(), rest = List<Room>()
  for at, settlement in settlements {
    Settlement { problem, sizes, line, .. } = settlement
    pieces = settlement.weighed()
    if pieces == 0 and not planned.has(problem.id) { continue }
    Prospect { open, written_off, likely, spare } =
      (planned.get(problem.id) else Prospect { open: 0 })
    price = line else panic("only what was charged is credited")
    kept = goods_written_off(written_off else 0, open, settlement, price)
    closed.push(room(kept, at))
    if pieces > kept { counted.push(room(pieces - kept, at)) }
    paid = goods_paid_by(likely, open, settlement, price)
    paid_for.push(room(max(paid - max(kept, pieces), 0), at))
    hoped_for.push(room(settlement.goods_for(spare, price, :floor), at))
    if (written_off else likely) > settlement.euros_for(open, price) or cramped.has(at) {
      rest.push(room(sizes.grains(problem.quantity, problem.unit), at))
    }
  }

  closed + counted + paid_for + hoped_for + rest
}

// The problems that have fewer pieces open than were weighed, unless goods are moved.
fn cramped_of(settlements: [Settlement], needs: [Goods], unmoved: Deal) -> Set<Size> {
  weighed = positions(settlements, each => each.weighed() > 0)
  given = unmoved.given()
  Set.of(weighed.filter(at => needs[at].grains - given[at] < settlements[at].weighed()))
}

fn room(goods: Amount, need: Size) -> Room { Room { need, goods } }

// A write-off only records money. If that's for less than the `open` goods, some had been moved to
// the problem, and rounding up would move a little of those on to another.
fn goods_written_off(
  amount: Euros,
  open: Grains,
  settlement: Settlement,
  price: InvoiceLine,
) -> Grains {
  if amount < settlement.euros_for(open, price) {
    return min(settlement.goods_for(amount, price, :floor), open)
  }

  goods_paid_by(amount, open, settlement, price)
}

// This is rounded up, but not past the `open` goods if those are worth enough.
fn goods_paid_by(
  amount: Euros,
  open: Grains,
  settlement: Settlement,
  price: InvoiceLine,
) -> Grains {
  goods = settlement.goods_for(amount, price, :ceiling)
  if amount <= settlement.euros_for(open, price) { min(goods, open) } else { goods }
}
