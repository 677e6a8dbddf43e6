// Finds how much of each problem with one product was left off an invoice or replaced for free.
// Only the rest can be claimed.
import time
import ./allocation { Amount, Link, Marks }
import ./billing { Billing }
import ./books { CreditLine, Invoice, InvoiceLine, Problem, Replacement }
import ./calendar { Days }
import ./money { Euros }
import ./units { Grains, Quantity, Sizes, Thousandths, Unit }

// Free goods that nobody noted at the door make up for problems of up to this many days before.
const free_goods_reach = 14

// What's been entered about one product. Its problems are in order of their days, and the credit
// lines, which may be for other products too, in the order that they choose.
pub data History {
  sizes: Sizes,
  problems: [Problem],
  replacements: [Replacement],
  invoices: [Invoice],
  lines: [InvoiceLine],
  credit_lines: [CreditLine],
}

pub type Source = left_off(invoice_id: Int) | replacement(id: Int) | free_line(invoice_id: Int)

pub data MadeGood { source: Source, goods: Grains }

// Why it can't yet be told how much was left off, or at what price.
pub type Hold = awaiting_invoice | needs_ordered_total | billed_twice

// The part of a credit line that its quantity says is for a problem. `line` is its position.
pub data Earmark { line: Size, amount: Euros }

// A problem's part of goods that could be for other problems too, even if that part is nothing.
// `offer` tells them from the product's other such goods.
pub data Movable { offer: Size, goods: Grains }

pub data Settlement {
  problem: Problem,
  sizes: Sizes,
  line: InvoiceLine?,
  hold: Hold?,
  made_good: List<MadeGood> = [],
  movable: List<Movable> = [],
  earmarks: List<Earmark> = [],
  is_estimate: Bool = false,
}

// The goods that were neither left off nor replaced.
pub fn Settlement.open(self) -> Grains {
  @sizes.grains(@problem.quantity, @problem.unit) - @made_good.sum(each => each.goods)
}

// In the unit that the problem was noted in.
pub fn Settlement.quantity(self, goods: Grains) -> Thousandths {
  @sizes.quantity(goods, @problem.unit)
}

// The credit that's due for the open goods, or none if that isn't known yet.
pub fn Settlement.expected(self) -> Euros? {
  if @open() == 0 { return 0 }
  if @hold is not none { return none }
  billing.value_of(@open(), @sizes, @line else panic("goods that weren't charged are all left off"))
}

// Whether a credit is due, or might be with another average or with the movable goods elsewhere.
pub fn Settlement.may_be_credited(self) -> Bool {
  @hold is none and @line is not none and (@open() > 0 or @is_estimate or not @movable.is_empty())
}

// Returns a settlement for each problem. `planned` has the credit that problems are likely to get,
// by their ids, and their goods are left open if there's a choice.
pub fn settle(history: History, planned: Map<Int, Euros>) -> List<Settlement> {
  billings = history.problems.map(each => billing.billing_of(each, history.invoices, history.lines))
  balances = List.filled_by(history.lines.size, at => balance_of(history, billings, at))
  var settlements = List.filled_by(history.problems.size, at => Settlement {
    problem: history.problems[at],
    sizes: history.sizes,
    line: if billings[at] is :charged(line) { history.lines[line] } else { none },
    hold: hold_of(billings[at], balances),
  })

  offers = left_off(history, billings, balances) + free_goods(history, balances)
  shared = share(
    offers.map(offer => offer.portion) + room_for_credits(settlements, planned),
    history.problems.map(each => Goods.of(history.sizes, each.quantity, each.unit)),
  )

  for link in shared.links {
    offer = offers.get(link.offer) else continue
    edit settlement = settlements[link.need]
    goods = Grains(link.amount)
    if goods > 0 {
      settlement.made_good.push(MadeGood { source: offer.source, goods })
    }

    if offer.portion.takers.size > 1 {
      settlement.movable.push(Movable { offer: link.offer, goods })
    }
  }

  var open = shared.lacking
  for at, edit settlement in settlements {
    open[at].grains = settlement.open()
    settlement.is_estimate = history.sizes.needs_average(open[at].units)
  }

  earmark_credits(history, edit settlements, open)
  settlements
}

fn hold_of(billing: Billing, balances: [Balance?]) -> Hold? {
  match billing {
    :awaited => :awaiting_invoice
    :charged_twice => :billed_twice
    :charged(line) => if balances[line] is none { :needs_ordered_total } else { none }
    :not_charged(_) => none
  }
}

// ## Sharing goods

// `units` has the unit of every quantity that this one was worked out from.
data Goods { grains: Amount, units: Set<Unit> }

fn Goods.of(sizes: Sizes, quantity: Quantity, unit: Unit) -> Goods {
  Goods { grains: sizes.grains(quantity, unit), units: Set.of([unit]) }
}

// Goods, and the positions of the needs that they may go to, with the likeliest first.
data Portion { goods: Goods, takers: List<Size> }

data Offer { source: Source, portion: Portion }

data Shared { links: List<Link>, left: List<Goods>, lacking: List<Goods> }

fn share(portions: [Portion], needs: [Goods]) -> Shared {
  var links = List<Link>()
  for offer, portion in portions {
    // The very same quantity is likelier still.
    for need in portion.takers.sorted_by(at => needs[at].grains != portion.goods.grains) {
      links.push(Link { offer, need })
    }
  }

  offers = portions.map(portion => portion.goods)
  given =
    allocation.allocate(offers.map(each => each.grains), needs.map(each => each.grains), links)
  marks = allocation.spread(
    Marks { offers: offers.map(each => each.units), needs: needs.map(each => each.units) },
    links,
  )
  Shared {
    links: given.links,
    left: List.filled_by(offers.size, at => Goods {
      grains: given.left[at],
      units: marks.offers[at],
    }),
    lacking: List.filled_by(needs.size, at => Goods {
      grains: given.lacking[at],
      units: marks.needs[at],
    }),
  }
}

fn positions<T>(items: [T], is_wanted: fn(T) -> Bool) -> List<Size> {
  var found = List<Size>()
  for at, item in items {
    if is_wanted(item) { found.push(at) }
  }

  found
}

// ## Smaller invoices

// How much less or more a line billed than was ordered, and the problems that it charged for.
data Balance { under: Goods, over: Goods, problems: List<Size> }

// Returns none for a free line, or if it isn't known what was ordered.
fn balance_of(history: History, billings: [Billing], at: Size) -> Balance? {
  (sizes, line) = (history.sizes, history.lines[at])
  if line.unit_price == 0 { return none }
  charged = positions(billings, each => each == :charged(at))
  problems = charged.map(problem => history.problems[problem])

  // Counting at least what was short means that no more is ever claimed than was billed.
  noted_days = problems.group_by(problem => problem.day).values()
  var ordered = noted_days.sum(same_day => least_ordered(sizes, same_day))
  var used = Set.of([line.unit] + problems.map(problem => problem.ordered_unit))
  used.extend(problems.map(problem => problem.unit))
  if line.ordered is some(total) {
    ordered = max(ordered, sizes.grains(total, line.ordered_unit))
    _ = used.add(line.ordered_unit)
  } else if noted_days.size < line.days.count() {
    return none
  }

  billed = sizes.grains(line.quantity, line.unit)
  Balance {
    under: Goods { grains: max(ordered - billed, 0), units: used },
    over: Goods { grains: max(billed - ordered, 0), units: used },
    problems: charged,
  }
}

fn least_ordered(sizes: Sizes, same_day: [Problem]) -> Int {
  var ordered = same_day.sum(problem => Int(sizes.grains(problem.quantity, problem.unit)))
  for problem in same_day {
    ordered = max(ordered, sizes.grains(problem.ordered, problem.ordered_unit))
  }

  ordered
}

fn left_off(history: History, billings: [Billing], balances: [Balance?]) -> List<Offer> {
  var offers = List<Offer>()
  for at, problem in history.problems {
    :not_charged(invoice_id) = billings[at] else continue
    goods = Goods.of(history.sizes, problem.quantity, problem.unit)
    offers.push(Offer { source: :left_off(invoice_id), portion: Portion { goods, takers: [at] } })
  }

  for at, line in history.lines {
    balance = balances[at] else continue
    portion = Portion { goods: balance.under, takers: balance.problems }
    offers.push(Offer { source: :left_off(line.invoice_id), portion })
  }

  offers
}

// ## Free replacements

// A replacement that was noted at the door may also be on an invoice. If it's there as a free line,
// the two are the same goods. If it's billed on top of the order, it wasn't free.
fn free_goods(history: History, balances: [Balance?]) -> List<Offer> {
  (sizes, replacements) = (history.sizes, history.replacements)
  free_lines = history.lines.filter(line => line.unit_price == 0)
  var invoiced = free_lines.map(line => Portion {
    goods: Goods.of(sizes, line.quantity, line.unit),
    takers: brought_on(line.days, replacements),
  })

  for at, line in history.lines {
    balance = balances[at] else continue
    invoiced.push(Portion { goods: balance.over, takers: brought_on(line.days, replacements) })
  }

  shared = share(invoiced, replacements.map(each => Goods.of(sizes, each.quantity, each.unit)))
  var free = shared.lacking
  for link in shared.links {
    if link.offer < free_lines.size { free[link.need].grains += link.amount }
  }

  var offers = List<Offer>()
  for at, replacement in replacements {
    takers = positions(history.problems, problem => problem.id == replacement.problem_id)
    offers.push(Offer {
      source: :replacement(replacement.id),
      portion: Portion { goods: free[at], takers },
    })
  }

  for at, line in free_lines {
    takers = positions(history.problems, problem => may_make_up_for(line.days, problem)).reversed()
    offers.push(Offer {
      source: :free_line(line.invoice_id),
      portion: Portion { goods: shared.left[at], takers },
    })
  }

  offers
}

fn brought_on(days: Days, replacements: [Replacement]) -> List<Size> {
  positions(replacements, replacement => days.has(replacement.day))
}

fn may_make_up_for(free_days: Days, problem: Problem) -> Bool {
  problem.day <= free_days.last
    and time.days_between(problem.day, free_days.first) <= free_goods_reach
}

// ## Credited goods

// These come after the real offers, so they only make those move to other problems. They ask first
// for the goods that each credit pays for, and then for the rest of its problem.
fn room_for_credits(settlements: [Settlement], planned: Map<Int, Euros>) -> List<Portion> {
  var paid_for = List<Portion>(), rest = List<Portion>()
  for at, settlement in settlements {
    Settlement { problem, sizes, line, .. } = settlement
    amount = planned.get(problem.id) else continue
    price = line else panic("only what was charged is credited")
    quantity = billing.quantity_worth(amount, problem.unit, sizes, price)
    paid_for.push(Portion { goods: Goods.of(sizes, quantity, problem.unit), takers: [at] })
    rest.push(Portion { goods: Goods.of(sizes, problem.quantity, problem.unit), takers: [at] })
  }

  paid_for + rest
}

// Splits each credit line that has a quantity among the open goods that it covers.
fn earmark_credits(history: History, edit settlements: List<Settlement>, open: [Goods]) {
  var lines = List<Size>(), portions = List<Portion>()
  for at, line in history.credit_lines {
    (some(quantity), some(unit)) = (line.quantity, line.unit) else continue
    takers = positions(settlements, each => line.covers(each.problem) and each.may_be_credited())
    if takers.is_empty() { continue }
    lines.push(at)
    portions.push(Portion { goods: Goods.of(history.sizes, quantity, unit), takers })
  }

  shared = share(portions, open)
  for link in shared.links {
    if link.amount == 0 { continue }
    line = lines[link.offer]
    amount = history.credit_lines[line].amount.mul_div(
      link.amount,
      portions[link.offer].goods.grains,
      :floor,
    ) else panic("it's only a part of the line")
    settlements[link.need].earmarks.push(Earmark { line, amount })
  }

  for at, lacking in shared.lacking {
    settlements[at].is_estimate = history.sizes.needs_average(lacking.units)
  }
}
