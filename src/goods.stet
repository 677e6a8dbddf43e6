// Finds how much of each problem with one product was left off an invoice or replaced for free.
// Only the rest can be claimed.
import time
import ./allocation { Amount, Link, Marks }
import ./billing { Billing }
import ./books { CreditLine, Invoice, InvoiceLine, Problem, Replacement }
import ./calendar { Days }
import ./money { Euros }
import ./units { Grains, Quantity, Sizes, Unit }

// Free goods that nobody noted at the door make up for problems of up to this many days before.
const free_goods_reach = 14

// What's been entered about one product. Its problems are in order of their days, and the credit
// lines, which may be for other products too, in the order that they choose.
pub data History {
  sizes: Sizes,
  problems: [Problem],
  replacements: [Replacement],
  invoices: [Invoice],
  lines: [InvoiceLine],
  credit_lines: [CreditLine],
}

pub type Source = left_off(invoice_id: Int) | replacement(id: Int) | free_line(invoice_id: Int)

pub data MadeGood { source: Source, goods: Grains }

// Why it can't yet be told how much was left off, or at what price.
pub type Hold = awaiting_invoice | needs_ordered_total | billed_twice

// The part of a credit line that its quantity says is for a problem. `line` is its position.
pub data Earmark { line: Size, amount: Euros }

pub data Settlement {
  problem: Problem,
  sizes: Sizes,
  line: InvoiceLine?,
  hold: Hold?,
  made_good: List<MadeGood> = [],
  earmarks: List<Earmark> = [],
  is_estimate: Bool = false,
}

// The goods that were neither left off nor replaced.
pub fn Settlement.open(self) -> Grains {
  @sizes.grains(@problem.quantity, @problem.unit) - @made_good.sum(each => each.goods)
}

// The credit that's due for the open goods, or none if that isn't known yet.
pub fn Settlement.expected(self) -> Euros? {
  if @open() == 0 { return 0 }
  if @hold is not none { return none }
  billing.value_of(@open(), @sizes, @line else panic("goods that weren't charged are all left off"))
}

// Returns a settlement for each problem.
pub fn settle(history: History) -> List<Settlement> {
  billings = history.problems.map(each => billing.billing_of(each, history.invoices, history.lines))
  balances = List.filled_by(history.lines.size, at => balance_of(history, billings, at))
  var settlements = List.filled_by(history.problems.size, at => Settlement {
    problem: history.problems[at],
    sizes: history.sizes,
    line: if billings[at] is :charged(line) { history.lines[line] } else { none },
    hold: hold_of(billings[at], balances),
  })

  offers = left_off(history, billings, balances) + free_goods(history, balances)
  credited = credited_goods(history, settlements)
  shared = share(
    offers.map(offer => offer.portion) + credited.map(each => each.portion),
    history.problems.map(each => Goods.of(history.sizes, each.quantity, each.unit)),
  )

  for at, lacking in shared.lacking {
    settlements[at].is_estimate = history.sizes.needs_average(lacking.units)
  }

  for link in shared.links {
    if link.amount == 0 { continue }
    edit settlement = settlements[link.need]
    if offers.get(link.offer) is some(offer) {
      settlement.made_good.push(MadeGood { source: offer.source, goods: link.amount })
    } else if credited[link.offer - offers.size].earmark(history, link.amount) is some(earmark) {
      settlement.earmarks.push(earmark)
    }
  }

  settlements
}

fn hold_of(billing: Billing, balances: [Balance?]) -> Hold? {
  match billing {
    :awaited => :awaiting_invoice
    :charged_twice => :billed_twice
    :charged(line) => if balances[line] is none { :needs_ordered_total } else { none }
    :not_charged(_) => none
  }
}

// ## Sharing goods

// `units` has the unit of every quantity that this one was worked out from.
data Goods { grains: Amount, units: Set<Unit> }

fn Goods.of(sizes: Sizes, quantity: Quantity, unit: Unit) -> Goods {
  Goods { grains: sizes.grains(quantity, unit), units: Set.of([unit]) }
}

// Goods, and the positions of the needs that they may go to, with the likeliest first.
data Portion { goods: Goods, takers: List<Size> }

data Offer { source: Source, portion: Portion }

data Shared { links: List<Link>, left: List<Goods>, lacking: List<Goods> }

fn share(portions: [Portion], needs: [Goods]) -> Shared {
  var links = List<Link>()
  for offer, portion in portions {
    // The very same quantity is likelier still.
    for need in portion.takers.sorted_by(at => needs[at].grains != portion.goods.grains) {
      links.push(Link { offer, need })
    }
  }

  offers = portions.map(portion => portion.goods)
  given =
    allocation.allocate(offers.map(each => each.grains), needs.map(each => each.grains), links)
  marks = allocation.spread(
    Marks { offers: offers.map(each => each.units), needs: needs.map(each => each.units) },
    links,
  )
  Shared {
    links: given.links,
    left: List.filled_by(offers.size, at => Goods {
      grains: given.left[at],
      units: marks.offers[at],
    }),
    lacking: List.filled_by(needs.size, at => Goods {
      grains: given.lacking[at],
      units: marks.needs[at],
    }),
  }
}

fn positions<T>(items: [T], is_wanted: fn(T) -> Bool) -> List<Size> {
  var found = List<Size>()
  for at, item in items {
    if is_wanted(item) { found.push(at) }
  }

  found
}

// ## Smaller invoices

// How much less or more a line billed than was ordered, and the problems that it charged for.
data Balance { under: Goods, over: Goods, problems: List<Size> }

// Returns none for a free line, or if it isn't known what was ordered.
fn balance_of(history: History, billings: [Billing], at: Size) -> Balance? {
  (sizes, line) = (history.sizes, history.lines[at])
  if line.unit_price == 0 { return none }
  charged = positions(billings, each => each == :charged(at))
  problems = charged.map(problem => history.problems[problem])

  // Counting at least what was short means that no more is ever claimed than was billed.
  noted_days = problems.group_by(problem => problem.day).values()
  var ordered = noted_days.sum(same_day => least_ordered(sizes, same_day))
  var used = Set.of([line.unit] + problems.map(problem => problem.ordered_unit))
  used.extend(problems.map(problem => problem.unit))
  if line.ordered is some(total) {
    ordered = max(ordered, sizes.grains(total, line.ordered_unit))
    _ = used.add(line.ordered_unit)
  } else if noted_days.size < line.days.count() {
    return none
  }

  billed = sizes.grains(line.quantity, line.unit)
  Balance {
    under: Goods { grains: max(ordered - billed, 0), units: used },
    over: Goods { grains: max(billed - ordered, 0), units: used },
    problems: charged,
  }
}

fn least_ordered(sizes: Sizes, same_day: [Problem]) -> Int {
  var ordered = same_day.sum(problem => Int(sizes.grains(problem.quantity, problem.unit)))
  for problem in same_day {
    ordered = max(ordered, sizes.grains(problem.ordered, problem.ordered_unit))
  }

  ordered
}

fn left_off(history: History, billings: [Billing], balances: [Balance?]) -> List<Offer> {
  var offers = List<Offer>()
  for at, problem in history.problems {
    :not_charged(invoice_id) = billings[at] else continue
    goods = Goods.of(history.sizes, problem.quantity, problem.unit)
    offers.push(Offer { source: :left_off(invoice_id), portion: Portion { goods, takers: [at] } })
  }

  for at, line in history.lines {
    balance = balances[at] else continue
    portion = Portion { goods: balance.under, takers: balance.problems }
    offers.push(Offer { source: :left_off(line.invoice_id), portion })
  }

  offers
}

// ## Free replacements

// A replacement that was noted at the door may also be on an invoice. If it's there as a free line,
// the two are the same goods. If it's billed on top of the order, it wasn't free.
fn free_goods(history: History, balances: [Balance?]) -> List<Offer> {
  (sizes, replacements) = (history.sizes, history.replacements)
  free_lines = history.lines.filter(line => line.unit_price == 0)
  var invoiced = free_lines.map(line => Portion {
    goods: Goods.of(sizes, line.quantity, line.unit),
    takers: brought_on(line.days, replacements),
  })

  for at, line in history.lines {
    balance = balances[at] else continue
    invoiced.push(Portion { goods: balance.over, takers: brought_on(line.days, replacements) })
  }

  shared = share(invoiced, replacements.map(each => Goods.of(sizes, each.quantity, each.unit)))
  var free = shared.lacking
  for link in shared.links {
    if link.offer < free_lines.size { free[link.need].grains += link.amount }
  }

  var offers = List<Offer>()
  for at, replacement in replacements {
    takers = positions(history.problems, problem => problem.id == replacement.problem_id)
    offers.push(Offer {
      source: :replacement(replacement.id),
      portion: Portion { goods: free[at], takers },
    })
  }

  for at, line in free_lines {
    takers = positions(history.problems, problem => may_make_up_for(line.days, problem)).reversed()
    offers.push(Offer {
      source: :free_line(line.invoice_id),
      portion: Portion { goods: shared.left[at], takers },
    })
  }

  offers
}

fn brought_on(days: Days, replacements: [Replacement]) -> List<Size> {
  positions(replacements, replacement => days.has(replacement.day))
}

fn may_make_up_for(free_days: Days, problem: Problem) -> Bool {
  problem.day <= free_days.last
    and time.days_between(problem.day, free_days.first) <= free_goods_reach
}

// ## Credited goods
// Credits take part in the sharing, though they come last and leave their goods open. If a line for
// the week is two kilos smaller and Monday's two kilos were credited, then it's Wednesday's that
// were left off.

data Credited { line: Size, portion: Portion }

fn credited_goods(history: History, settlements: [Settlement]) -> List<Credited> {
  var credited = List<Credited>()
  for at, line in history.credit_lines {
    takers = positions(settlements, each => line.covers(each.problem) and each.hold is none)
    prices = takers.filter_map(taker => settlements[taker].line)
    worth = prices.map(price => billing.goods_worth(line.amount, history.sizes, price)).max()
      else continue
    goods = match (line.quantity, line.unit) {
      (some(quantity), some(unit)) => Goods.of(history.sizes, quantity, unit)
      else => Goods { grains: worth, units: Set() }  // The takers already have their prices' units.
    }

    credited.push(Credited { line: at, portion: Portion { goods, takers } })
  }

  credited
}

fn Credited.earmark(self, history: History, goods: Amount) -> Earmark? {
  line = history.credit_lines[@line]
  if line.quantity is none { return none }
  amount = line.amount.mul_div(goods, @portion.goods.grains, :floor) else panic("it's only a part")
  Earmark { line: @line, amount }
}
