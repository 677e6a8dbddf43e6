// Marks a problem as an estimate if comparing the units that bear on it takes an average.
import ../books { InvoiceLine }
import ../rules
import ../settlement { Settlement, have_same_goods }
import ../units { Unit }
import ./history { History }
import ./sharing { Goods }

part proofs/estimates

// The open goods are shown in their line's unit too, even if the problem waits. A counted line
// weighs them as pieces.
pub fn open_goods(settlements: [Settlement], lacking: [Goods]) -> List<Goods> {
  proved require lacking.size == settlements.size
  claim result.size == lacking.size
  claim every at, each in result {
    (every unit in lacking[at].units { each.units.has(unit) })
      and if settlements[at].line is some(line) {
        each.units.has(if settlements[at].weighing is none { line.unit } else { :piece })
      }
  }

  var open = copy lacking
  for at, settlement in settlements {
    line = settlement.line else continue
    _ = open[at].units.add(if settlement.weighing is none { line.unit } else { :piece })
  }

  open
}

pub fn mark(edit settlements: List<Settlement>, open: [Goods]) {
  claim have_same_goods(settlements, old settlements)
  claim every at, each in settlements {
    at < open.size
      and each.is_estimate
        == (each.sizes.needs_average(open[at].units) or rules.has_an_average_weight(each))
  }

  for at, edit settlement in settlements {
    settlement.is_estimate =
      settlement.sizes.needs_average(open[at].units) or settlement.is_weighed_by_average()
  }
}
