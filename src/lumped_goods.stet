// Decides who gets lumped goods, which are those that could be for several problems. If a line for
// the week is two kilos smaller, that could be Monday's shortage or Wednesday's. If Monday's was
// credited, it must be Wednesday's. So the goods depend on the credits, which depend on the goods,
// and `matching.match_up` settles them in up to three passes:
//
// 1. The draft deals the goods without looking at any sum of money.
// 2. `plan` forecasts from the draft which problems the credits are for. The second pass leaves
//    those problems' goods open, and the credits are then applied.
// 3. So far, a problem that waits for a paper has only had goods that no other could use, so that
//    it can't make another one owed. If `find_spare` finds goods that the others can do without, a
//    third pass moves those to it.
//
// Each pass deals from the start, by `deal_out`. None of this is proved, since it only chooses
// among the ways of sharing that the claims allow.
import ./allocation { Amount, Link, Marks }
import ./books { CreditLine, InvoiceLine }
import ./goods/sharing { Deal, Room, positions }
import ./matching { Mark, Matches }
import ./money { Euros }
import ./settlement { Settlement }
import ./units { Grains }

// These two are by problem id.
pub type Forecasts = Map<Int, Forecast>
pub type SpareGoods = Map<Int, Grains>

pub type Pass = draft | around_credits(Forecasts) | for_the_waiting(Forecasts, SpareGoods)

// The deal is of one product's goods, and has a need for each of these settlements.
pub fn deal_out(edit deal: Deal, settlements: [Settlement], pass: Pass) {
  ready = List<Amount>.filled_by(settlements.size, at => if settlements[at].waits() {
    0
  } else {
    deal.needs[at]
  })

  deal.round(ready)

  match pass {
    :draft => make_room(edit deal, ready, settlements, Map())
    :around_credits(forecasts) => make_room(edit deal, ready, settlements, forecasts)
    :for_the_waiting(forecasts, spare) => {
      make_room(edit deal, ready, settlements, forecasts)
      serve_the_waiting(edit deal, settlements, spare)
    }
  }

  // The problems that wait get whatever is left.
  if settlements.any(each => each.waits()) { deal.round(deal.needs) }
}

// ## Forecasting the credits
// The credits are shared in a trial where lumped goods may move. It's in money, since a credit may
// span several prices and products. A free line keeps its value there even if it moves to another
// price, so a credit that's left over may yet fit.

// What the trial says of one problem. None of these sums is more than the problem is worth.
pub data Forecast {
  open_in_draft: Grains,
  written_off: Euros? = none,  // What was expected when it was written off.
  credited: Euros = 0,         // The credit that it's likely to get.
  leftover: Euros = 0,         // Credit that covers it, and that the trial found no use for.
}

// `links` are the trial's, whose offers are the goods that may move and then, from `first_credit`
// on, the credit lines.
pub type Plan { pub readonly forecasts: Forecasts, links: List<Link>, first_credit: Size }

pub fn plan(lines: [CreditLine], drafts: [Settlement]) -> Plan {
  var (offers, links) = movable_cents(drafts)

  // Each part is rounded by itself, so that what's lacking at first is just what's due.
  var needs = drafts.map(draft => Amount(draft.due_if_open(draft.open()).units))
  for link in links { needs[link.need] += link.amount }

  first_credit = offers.size
  offers.append(matching.cents_of(lines))
  for link in matching.credit_links(lines, drafts, needs) {
    // The drafts' earmarks are left out, since they assume that nothing moves.
    links.push(Link { offer: first_credit + link.offer, need: link.need })
  }

  trial = allocation.allocate(offers, needs, matching.serve_the_owed(offers, needs, links, drafts))
  var forecasts: Forecasts = Map()
  for need, draft in drafts {
    if draft.problem.credited_at_write_off is none or not draft.may_be_credited() { continue }

    // If it was still waiting then, it gave up all that it turned out to be due.
    expected =
      draft.problem.expected_at_write_off else (draft.expected() else panic("it doesn't wait"))
    written_off = min(expected, Euros.units(needs[need]))
    forecasts[draft.problem.id] = Forecast { open_in_draft: draft.open(), written_off }
  }

  for link in trial.links {
    if link.offer < first_credit { continue }
    (given, left) = (link.amount, trial.left[link.offer])
    if given == 0 and left == 0 { continue }
    draft = drafts[link.need]
    edit forecast =
      forecasts.get_or_insert(draft.problem.id, Forecast { open_in_draft: draft.open() })
    forecast.credited += Euros.units(given)
    forecast.leftover = Euros.units(min(forecast.leftover.units + left, needs[link.need]))
  }

  Plan { forecasts, links, first_credit }
}

// The goods that may move, in cents, with each one's link to the problems that it could be for.
fn movable_cents(settlements: [Settlement]) -> (List<Amount>, List<Link>) {
  var offers = List<Amount>(), links = List<Link>()
  var offer_positions = Map<(Int, Size), Size>()
  for need, each in settlements {
    for movable in each.movable {
      offer = offer_positions.get_or_insert((each.problem.product_id, movable.offer), offers.size)
      offers.grow_to(offer + 1, 0)
      amount = each.due_if_open(movable.goods).units
      offers[offer] += amount
      links.push(Link { offer, need, amount })
    }
  }

  (offers, links)
}

// Marks each credit line and problem that an estimate can affect. The drafts won't do for this,
// since whether a weight is an average depends on the pieces that end up open.
pub fn Plan.marks(self, lines: [CreditLine], settlements: [Settlement]) -> Marks<Mark> {
  require @links.all(
    link => link.offer < @first_credit + lines.size and link.need < settlements.size
  )

  offers = List.filled(@first_credit + lines.size, Set<Mark>())
  needs = settlements.map(each => matching.mark_if(each.is_estimate))
  marks = allocation.spread(Marks { offers, needs }, @links)
  Marks { offers: marks.offers[@first_credit..], needs: marks.needs }
}

// ## Making room for credits

// Why some of a problem's goods had better stay open. Every problem gets its room for one reason
// before any does for the next. Room is only made by moving goods to other problems that can use
// them.
type Reason =
  | written_off  // They were open when it was written off.
  | weighed  // A credit line weighs these pieces. That needs no forecast, so the draft has it too.
  | credited  // The forecast credit pays for them.
  | leftover  // A leftover credit could pay for them in full.
  | rest  // It needed room, so the goods that it had may as well all move, rather than be split.

fn make_room(edit deal: Deal, limits: [Amount], settlements: [Settlement], forecasts: Forecasts) {
  given = deal.given()
  var rooms = List<(Reason, Room)>()
  for need, each in settlements {
    forecast = forecasts.get(each.problem.id)
    if forecast is none and each.weighed() == 0 { continue }
    wanted = room_wanted(each, forecast else Forecast { open_in_draft: 0 }, given[need])
    for (reason, goods) in wanted {
      if goods > 0 { rooms.push((reason, Room { need, goods })) }
    }
  }

  if rooms.is_empty() { return }
  rooms.sort_by_int(((reason, _)) => Int(reason))
  deal.round(limits, rooms.map(((_, room)) => room))
}

// `given` is what the problem gets if no goods are moved.
fn room_wanted(settlement: Settlement, forecast: Forecast, given: Amount) -> [(Reason, Int); 5] {
  Forecast { open_in_draft: open, written_off, credited, leftover } = forecast
  line = settlement.line else panic("only what was charged is credited")
  whole = settlement.sizes.grains(settlement.problem.quantity, settlement.problem.unit)
  closed = goods_written_off(written_off else 0, open, settlement, line)
  weighed = settlement.weighed()

  // A credit that fits moves nothing, or paying for what's open would open more.
  needs_room =
    (written_off else credited) > settlement.euros_for(open, line) or weighed > whole - given

  // The first three may be the same goods, so each only asks for what it adds.
  [
    (:written_off, closed),
    (:weighed, weighed - closed),
    (:credited, goods_paid_by(credited, open, settlement, line) - max(closed, weighed)),
    (:leftover, settlement.goods_for(leftover, line, :floor)),
    (:rest, if needs_room { whole } else { 0 }),
  ]
}

// This is rounded up, but not past the `open` goods if those are worth enough.
fn goods_paid_by(euros: Euros, open: Grains, settlement: Settlement, line: InvoiceLine) -> Grains {
  goods = settlement.goods_for(euros, line, :ceiling)
  if euros <= settlement.euros_for(open, line) { min(goods, open) } else { goods }
}

// A write-off only records money. If that's for less than the `open` goods, some had been moved to
// the problem, and rounding up would move a little of those on to another.
fn goods_written_off(
  euros: Euros,
  open: Grains,
  settlement: Settlement,
  line: InvoiceLine,
) -> Grains {
  if euros < settlement.euros_for(open, line) {
    return min(settlement.goods_for(euros, line, :floor), open)
  }

  goods_paid_by(euros, open, settlement, line)
}

// ## Goods for the problems that wait
// Goods are spare if an unmatched credit can pay in their place, or a write-off had given up on
// them.

// Has an entry for each problem that's owed nothing, and doesn't wait. Returns none if no goods
// are spare, or no problem that waits could use any.
pub fn find_spare(matches: Matches, trial: Plan) -> SpareGoods? {
  if not matches.findings.any(each => waits_and_lacks_goods(each.settlement)) { return none }

  unused = unused_credit(matches)
  var spare: SpareGoods = Map()
  for at, finding in matches.findings {
    problem = finding.settlement.problem
    is_owed = finding.unpaid() != 0 and not problem.is_written_off
    if finding.settlement.waits() or is_owed { continue }
    written_off = trial.forecasts.get(problem.id)?.written_off else 0
    covered = max(finding.credited() + unused[at], written_off)
    spare[problem.id] = spare_of(finding.settlement, covered)
  }

  if spare.any((_, goods) => goods > 0) { spare } else { none }
}

fn waits_and_lacks_goods(settlement: Settlement) -> Bool {
  settlement.waits() and settlement.open() > 0 and not settlement.movable.is_empty()
}

// The unmatched credit that each problem could use, if its goods went on to one that waits. That
// one has no price yet, so in this trial it takes any sum.
fn unused_credit(matches: Matches) -> List<Euros> {
  settlements = matches.findings.map(each => each.settlement)
  var (offers, links) = movable_cents(settlements)
  (first_credit, all_goods) = (offers.size, offers.sum())
  needs = settlements.map(each => {
    if waits_and_lacks_goods(each) { return Amount(all_goods) }
    Amount((each.due_if_open(each.most_open()) - each.due_if_open(each.open())).units)
  })

  for rest in matches.unmatched {
    for need, each in settlements {
      if rest.line.covers(each.problem) and each.may_be_credited() {
        links.push(Link { offer: offers.size, need })
      }
    }

    offers.push(rest.amount.units)
  }

  var unused = List<Euros>.filled(settlements.size, 0)
  for link in allocation.allocate(offers, needs, links).links {
    if link.offer >= first_credit { unused[link.need] += Euros.units(link.amount) }
  }

  unused
}

// How much of its movable goods it could do without, and expect no more than `covered`.
fn spare_of(settlement: Settlement, covered: Euros) -> Grains {
  line = settlement.line else return 0
  (open, most_open) = (settlement.open(), settlement.most_open())
  if settlement.due_if_open(most_open) <= covered { return most_open - open }

  // All of a line's pieces may weigh more than a credit says that they do.
  goods = settlement.goods_for(covered, line, :floor)
  if settlement.due_if_open(goods) <= covered { max(goods - open, 0) } else { 0 }
}

// Moves spare goods to the problems that wait, unless one that's owed could use those goods.
fn serve_the_waiting(edit deal: Deal, settlements: [Settlement], spare: SpareGoods) {
  var limits = deal.given(), rooms = List<Room>(), owed = Set<Size>()
  for need, each in settlements {
    if each.waits() {
      limits[need] = deal.needs[need]
    } else if spare.get(each.problem.id) is some(goods) {
      rooms.push(Room { need, goods })
    } else {
      _ = owed.add(need)
    }
  }

  wanted = Set.of(deal.links.filter(link => owed.has(link.need)).map(link => link.offer))
  barred = positions(deal.links, link => wanted.has(link.offer) and settlements[link.need].waits())
  deal.round(limits, rooms, Set.of(barred))
}
