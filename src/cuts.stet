// Keeps a counted line's open pieces from weighing more than the line, all together. Weights are
// compared by what they cost at the line's price, so that only a claim is rounded to a cent.
import ./books { InvoiceLine }
import ./counts { Grams }
import ./money { Cost }
import ./rules
import ./settlement { Settlement }

part proofs/cuts

// The problems that credits weigh come first, in the order of the list, and the others share what's
// left equally by the piece.
pub fn fit_to_their_lines(edit all: List<Settlement>) {
  claim are_cut_from(all, old all)
  claim every line: InvoiceLine { rules.holds_its_claims(line, all) }
  claim every each in all { rules.is_only_cut_to_fit(each, all) }

  spec before = all
  rests = rests_of(all)
  var taken = Map<InvoiceLine, Cost>()
  for at, edit each in all {
    invariant all.size == before.size and are_cut_from(all[..at], before[..at])
    invariant every own in all[..at] {
      own.cut is none or (own.line is some(line) and rests.has(line))
    }

    invariant every own in all[..at] { rules.is_within_its_weight(own) }
    invariant every line: InvoiceLine {
      if rests.has(line) {
        cost_due_on(line, all[..at]) <= (taken.get(line) else 0) <= billed(line)
      }
    }

    each.cut = none
    (some(line), some(weighing)) = (each.line, each.weighing) else continue
    (cost, used) = (uncut(each), taken.get(line) else 0)
    rest = rests.get(line) else continue
    left = billed(line) - used
    most = if weighing.is_credited() { left } else { min(rest.share_of(each), left) }
    taken[line] = Cost(used + min(cost, most))
    if cost <= most { continue }
    each.cut = Grams.costing(Cost(most), line.unit_price)
    each.is_estimate = true
    prove rules.due(each) <= most / money.cent and rules.uncut(each) == cost
  }

  prove every line: InvoiceLine {
    cost_due_on(line, all) <= rules.uncut_on(line, all)
      and rules.uncut_on(line, all) == rules.uncut_on(line, before)
  } by {
    a_cut_only_takes_off(line, all, before)
  }
}

fn billed(line: InvoiceLine) -> Cost { line.quantity.units * line.unit_price.units }

fn uncut(settlement: Settlement) -> i128 {
  claim result == rules.uncut(settlement) and result >= 0
  claim settlement.cut is not none or rules.is_within_its_weight(settlement)

  (some(line), some(weighing)) = (settlement.line, settlement.weighing) else return 0
  weighing.weight_of(settlement.open(), settlement.sizes).cost_at(line.unit_price)
}

// What the problems that credits weigh leave of a line, and the open goods of the others.
data Rest { cost: Cost, goods: Int }

fn Rest.share_of(self, settlement: Settlement) -> Cost {
  if @goods == 0 { return 0 }
  @cost.mul_div(settlement.open(), @goods, :floor) else panic("it's only a part of the rest")
}

// It only has the lines that are too light for their open pieces.
fn rests_of(all: [Settlement]) -> Map<InvoiceLine, Rest> {
  claim every line: InvoiceLine {
    result.has(line) == (rules.uncut_on(line, all) > billed(line))
  }

  var rests = Map<InvoiceLine, Rest>(), totals = Map<InvoiceLine, i128>()
  for at, each in all {
    invariant every line: InvoiceLine {
      (totals.get(line) else 0) == rules.uncut_on(line, all[..at])
        and rests.has(line) == totals.has(line)
    }

    (some(line), some(weighing)) = (each.line, each.weighing) else continue
    cost = uncut(each)
    totals.get_or_insert(line, 0) += cost
    edit rest = rests.get_or_insert(line, Rest { cost: billed(line), goods: 0 })
    if weighing.is_credited() {
      rest.cost = Cost(max(rest.cost - cost, 0))
    } else {
      rest.goods += each.open()
    }
  }

  rests.retain((line, _) => totals[line] > billed(line))
  rests
}
