// Compares what each line billed with what was ordered, to find the goods that it left off.
import time { Date }
import ../allocation { Amount }
import ../billing { Billing }
import ../books { InvoiceLine, Problem }
import ../calendar { Days }
import ../counts
import ../rules
import ../units { Grains, Sizes, Unit }
import ./history { History, Offer, is_of_one_product, is_offer_for, spare_the_untouched }
import ./sharing { Goods, Portion, carries, positions }

part proofs/smaller_invoices

// How much less or more a line billed than was ordered, and the problems that it charged for.
// Overweight doesn't count as more.
pub data Balance { under: Goods, over: Goods, problems: List<Size> }

// Returns none for a free line, or if it isn't known what was ordered.
pub fn balance_of(history: History, billings: [Billing], at: Size) -> Balance? {
  proved require are_billings_of(history, billings)
  claim is_balance_of(result, history, billings, at)
  claim if result is some(balance) { has_the_orders_units(balance, history.lines[at], history) }
  claim knows_the_order(result, history.lines[at], history)

  (sizes, line) = (history.sizes, history.lines[at])
  if line.unit_price == 0 { return none }
  charged = positions(billings, each => each == :charged(at))
  problems = charged.map(problem => history.problems[problem])
  proof charged_problems_are_noted(history, billings, at, charged)
  prove problems.sum(each => rules.noted(each, sizes))
    == charged.sum(need => noted_at(need, history))
  ordered = try order_of(line, sizes, problems, excess_of(line, problems, history))
  if line.ordered is none {
    proof extra_is_at_least(line, history, charged[0])
  }

  prove every each in problems {
    history.problems.has(each) and rules.is_only_on(line, each, history.lines)
  }

  prove problems.all(each => rules.is_during(each.day, line.days))
  billed = billed_goods(line, history)
  used = units_of(line, billed, problems)
  prove every need, each in history.problems {
    if rules.is_only_on(line, each, history.lines) { problems.has(each) }
  } by {
    is_charged_on(history, billings, Size(need), at)
  }

  over = max(billed.grains - ordered, 0)
  is_by_weight = billed.units.has(:kilo)
  Balance {
    under: Goods { grains: max(ordered - billed.grains, 0), units: used },
    over: Goods {
      grains: if is_by_weight and is_overweight(line, over, ordered, history) { 0 } else { over },
      units: used,
    },
    problems: charged,
  }
}

// A counted line is judged as if it had billed its pieces.
fn billed_goods(line: InvoiceLine, history: History) -> Goods {
  claim result.grains == rules.billed(line, history.problems, history.sizes)

  sizes = history.sizes
  pieces = counts.pieces_of(line, history.problems, sizes)
    else return Goods.of(sizes, line.quantity, line.unit)
  Goods.counted(sizes, pieces)
}

// Cut goods never weigh just what was ordered, so a little more isn't a billed replacement.
fn is_overweight(line: InvoiceLine, over: Grains, ordered: Int, history: History) -> Bool {
  10 * over <= ordered and history.replacements.all(each => {
    not line.days.has(each.day) or 2 * over < history.sizes.grains(each.quantity, each.unit)
  })
}

fn units_of(line: InvoiceLine, billed: Goods, problems: [Problem]) -> Set<Unit> {
  claim line.ordered is none or result.has(line.ordered_unit)
  claim every each in problems { result.has(each.unit) and result.has(each.ordered_unit) }

  var used = Set.of(billed.units.keys() + problems.map(problem => problem.ordered_unit))
  used.extend(problems.map(problem => problem.unit))
  if line.ordered is not none { _ = used.add(line.ordered_unit) }
  used
}

// Counting at least what was short means that no more is ever claimed than was billed.
fn order_of(line: InvoiceLine, sizes: Sizes, problems: [Problem], excess: Amount) -> Int? {
  claim match result {
    some(ordered) => (every each in problems {
      ordered >= sizes.grains(each.ordered, each.ordered_unit)
    })
      and if line.ordered is some(total) {
        ordered >= sizes.grains(total, line.ordered_unit)
      } else {
        not problems.is_empty()
      }
    none => line.ordered is none and (line.days.first != line.days.last or problems.is_empty())
  }

  claim if result is some(ordered) {
    ordered <= problems.sum(each => rules.noted(each, sizes))
      or (line.ordered is some(total)
        and ordered <= sizes.grains(total, line.ordered_unit) + excess)
  }

  claim if result is not none
      and line.ordered is none
      and problems.all(each => rules.is_during(each.day, line.days)) {
    every day: Date {
      if rules.is_during(day, line.days) { problems.any(each => each.day == day) }
    }
  }

  by_day = problems.group_by(problem => problem.day)
  proof sum_by_groups(problems, problem => problem.day, by_day, each => rules.noted(each, sizes))
  noted_days = by_day.values()
  noted = noted_days.sum(same_day => least_ordered(sizes, same_day))
  has_other_days = noted_days.size < line.days.count()
  proof fill_the_days(line.days, by_day)

  total = line.ordered else return if has_other_days { none } else { noted }
  max(noted, sizes.grains(total, line.ordered_unit) + if has_other_days { excess } else { 0 })
}

// How much more was short on these problems' days than the line's total has for those days. That
// much would be claimed out of its other days' goods. An order that only converts by an average
// doesn't say what the total has for its day.
fn excess_of(line: InvoiceLine, problems: [Problem], history: History) -> Amount {
  claim result == 0 or any each in problems {
    not rules.fits_its_order(each, history.problems, history.sizes)
  }

  sizes = history.sizes
  var excess: Amount = 0, days = Set<Date>()
  for problem in problems {
    if not days.add(problem.day) { continue }
    if sizes.needs_average(Set.of([problem.ordered_unit, line.ordered_unit])) { continue }
    short = history.problems.sum(each => if each.day == problem.day {
      Int(sizes.grains(each.quantity, each.unit))
    } else {
      0
    })

    excess += max(short - sizes.grains(problem.ordered, problem.ordered_unit), 0)
  }

  excess
}

fn least_ordered(sizes: Sizes, same_day: [Problem]) -> Amount {
  claim every each in same_day { result >= sizes.grains(each.ordered, each.ordered_unit) }
  claim result <= same_day.sum(each => rules.noted(each, sizes))

  var ordered = same_day.sum(problem => Int(sizes.grains(problem.quantity, problem.unit)))
  for problem in same_day {
    ordered = max(ordered, sizes.grains(problem.ordered, problem.ordered_unit))
  }

  ordered
}

pub fn offers_of(history: History, billings: [Billing], balances: [Balance?]) -> List<Offer> {
  proved require are_read_from(history, billings, balances)
  claim offer_what_was_left_off(result, history, billings, balances)
  claim spare_the_untouched(result, history, billings)
  claim carry_the_orders_units(result, history, billings, balances)

  var offers = List<Offer>()
  for at, problem in history.problems {
    :not_charged(invoice_id) = billings[at] else continue
    goods = Goods.of(history.sizes, problem.quantity, problem.unit)
    offers.push(Offer { source: :left_off(invoice_id), portion: Portion { goods, takers: [at] } })
  }

  for at, line in history.lines {
    // This step saves a long search.
    invariant offer_what_was_left_off(offers, history, billings, balances[..at])

    balance = balances[at] else continue
    portion = Portion { goods: balance.under, takers: balance.problems }
    offers.push(Offer { source: :left_off(line.invoice_id), portion })
  }

  offers
}
