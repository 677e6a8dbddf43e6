// Finds which problems a credit line is for, by the quantity that it gives.
import ../books { CreditLine }
import ../rules
import ../settlement { Earmark, Settlement, have_same_goods }
import ../units { Unit }
import ./estimates { bears_on, is_marked, knows_its_units }
import ./history { History }
import ./sharing { Goods, Portion, Shared, carries, passes_units_on, positions }

part proofs/earmarks

// Splits each credit line that has a quantity among the open goods that it covers. One that weighs
// a problem covers no other, and goes by its pieces.
pub fn earmark_credits(history: History, edit settlements: List<Settlement>, open: [Goods]) {
  proved require open.size == settlements.size
  proved require every at, each in settlements {
    each.sizes == history.sizes and knows_its_units(open[at].units, each, history)
  }

  claim have_same_goods(settlements, old settlements)
  claim every each in settlements { is_marked(each, history) }

  is_creditable = settlements.map(each => each.may_be_credited())
  prove every at, each in settlements { rules.due(each) <= 0 or is_creditable[at] }

  var lines = List<Size>(), portions = List<Portion>()
  for at, line in history.credit_lines {
    invariant carry_the_credits_units(portions, settlements, history.credit_lines[..at])

    (some(quantity), some(unit)) = (line.quantity, line.unit) else continue
    takers =
      positions(settlements, each => line.covers(each.problem)).filter(need => is_creditable[need])
    if takers.is_empty() { continue }
    lines.push(at)
    goods = if line.pieces is some(pieces)
        and takers.all(need => settlements[need].is_weighed_by(line)) {
      Goods.counted(history.sizes, pieces)
    } else {
      Goods.of(history.sizes, quantity, unit)
    }

    portions.push(Portion { goods, takers })
  }

  shared = sharing.share(portions, open)
  for link in shared.links {
    // Earmarks change no goods.
    invariant have_same_goods(settlements, old settlements)

    if link.amount == 0 { continue }
    line = lines[link.offer]
    amount = history.credit_lines[line].amount.mul_div(
      link.amount,
      portions[link.offer].goods.grains,
      :floor,
    ) else panic("it's only a part of the line")
    settlements[link.need].earmarks.push(Earmark { line, amount })
  }

  prove every at, each in settlements {
    every unit: Unit {
      if bears_on(each, unit, history) { shared.lacking[at].units.has(unit) }
    }
  } by {
    credits_bring_their_units(history, portions, open, shared, old settlements, each, Size(at))
  }

  estimates.mark(edit settlements, shared.lacking)
}
