// Finds what each free line counts for, and which of its goods were kept without being noted at the
// door.
import time { Date }
import ../billing
import ../books { InvoiceLine, Problem }
import ../calendar { Days }
import ../counts
import ../rules
import ../units { Unit }
import ./history { History, Offer, billed_goods, is_of_one_product, is_offer_for }
import ./sharing { Goods, Measures, Portion, Shared, carries, given_by, is_shared, positions }

part proofs/free_line

// Free goods that nobody noted at the door make up for problems of up to this many days before.
const free_goods_reach = 14

fn may_make_up_for(free_days: Days, problem: Problem) -> Bool {
  problem.day <= free_days.last
    and time.days_between(problem.day, free_days.first) <= free_goods_reach
}

// A counted free line goes by its weight against kilos, and by its pieces against other units.
pub fn free_goods_on(line: InvoiceLine, history: History) -> Goods {
  claim result.grains == free_range(line, history).0
    and result.most() == free_range(line, history).1
  claim result.units.has(free_unit(line, history))

  History { sizes, problems, .. } = history
  weighed = Goods.of(sizes, line.quantity, line.unit)
  counted = Goods.counted(sizes, counts.pieces_of(line, problems, sizes) else return weighed)
  if not meets(line, in_kilos: true, history) { return counted }
  if not meets(line, in_kilos: false, history) { return weighed }
  Goods {
    grains: min(weighed.grains, counted.grains),
    units: Set.of([line.unit, :piece]),
    measures: Measures { weight: weighed.grains, count: counted.grains },
  }
}

// Whether the free line may be for a problem or a replacement that's in kilos, or one that isn't.
fn meets(line: InvoiceLine, in_kilos: Bool, history: History) -> Bool {
  claim result == rules.meets(line, in_kilos, history.problems, history.replacements)

  History { problems, replacements, .. } = history
  problems.any(each => (each.unit == :kilo) == in_kilos and may_make_up_for(line.days, each))
    or replacements.any(each => (each.unit == :kilo) == in_kilos and line.days.has(each.day))
}

// Goods that the kitchen accounted for, and that may be on the free lines of their day.
data DoorNote { day: Date, goods: Goods }

// What's left of each free line without the replacements that were noted at the door, and without
// the goods that went back.
pub fn kept_unnoted(
  history: History,
  free_lines: [InvoiceLine],
  units: [Set<Unit>],
) -> List<Goods> {
  proved require free_lines == history.lines.filter(line => line.unit_price == 0)
  proved require units.size == free_lines.size
  claim keeps_free_lines(result, free_lines, history)
  claim every at, own in units {
    every unit in own { result[at].units.has(unit) }
  }

  brought = history.replacements.map(each => DoorNote {
    day: each.day,
    goods: Goods.of(history.sizes, each.quantity, each.unit),
  })

  prove every days: Days {
    noted_during(days, brought) == rules.brought_during(days, history.replacements, history.sizes)
  }

  notes = brought + sent_back(history, free_lines)
  prove every line in free_lines {
    least_unnoted(line, history) == free_range(line, history).0 - noted_during(line.days, notes)
  }

  portions = List.filled_by(free_lines.size, at => Portion {
    goods: Goods { ..free_goods_on(free_lines[at], history), units: units[at] },
    takers: positions(notes, each => free_lines[at].days.has(each.day)),
  })

  shared = sharing.share(portions, notes.map(each => each.goods))
  prove every at, line in free_lines {
    given_by(at, shared.links) <= noted_during(line.days, notes)
  } by {
    noted_at_most(line.days, notes, portions, shared, Size(at))
  }

  shared.left
}

// The free goods in each refusal that no line charged for. The papers only show that they were free
// if its day's free lines hold its whole order. That rests on the order's unit either way.
fn sent_back(history: History, free_lines: [InvoiceLine]) -> List<DoorNote> {
  proved require free_lines == history.lines.filter(line => line.unit_price == 0)
  claim every days: Days {
    noted_during(days, result) == sent_back_during(days, history.problems, history)
  }

  History { sizes, problems, lines, .. } = history
  held = free_lines.map(line => (line.days, i128(billed_goods(line, history).grains)))
  var notes = List<DoorNote>()
  for at, problem in problems {
    invariant every days: Days {
      noted_during(days, notes) == sent_back_during(days, problems[..at], history)
    }

    Problem { day, kind, quantity, unit, ordered, ordered_unit, .. } = problem
    if kind != :refused or lines.any(line => billing.charges_for(line, problem)) { continue }
    free = held.sum(((days, goods)) => if days.has(day) { goods } else { 0 })
    prove free == rules.free_on(day, free_lines, problems, sizes)
    prove free == rules.free_on(day, lines, problems, sizes)
    grains = if free >= sizes.grains(ordered, ordered_unit) {
      sizes.grains(quantity, unit)
    } else {
      0
    }

    notes.push(DoorNote { day, goods: Goods { grains, units: Set.of([unit, ordered_unit]) } })
  }

  notes
}

pub fn unnoted_goods(history: History, free_lines: [InvoiceLine], unnoted: [Goods]) -> List<Offer> {
  proved require is_of_one_product(history)
  proved require free_lines == history.lines.filter(line => line.unit_price == 0)
  proved require keeps_free_lines(unnoted, free_lines, history)
  proved require every at, line in free_lines { unnoted[at].units.has(free_unit(line, history)) }
  claim offer_the_free_lines(result, history)
  claim carry_the_free_lines_units(result, history)
  claim every offer in result {
    every need in offer.portion.takers {
      need < history.problems.size
        and any line in history.lines { rules.is_for(:free(line), history.problems[need]) }
    }
  }

  offers =
    List.filled_by(free_lines.size, at => unnoted_offer(history, free_lines[at], unnoted[at]))
  prove every at, line in free_lines {
    is_free_offer(offers[at], line, history)
      and offers[at].portion.goods.units.has(free_unit(line, history))
  }

  offers
}

fn unnoted_offer(history: History, line: InvoiceLine, goods: Goods) -> Offer {
  claim result.source == :free_line(line.invoice_id) and identical(result.portion.goods, goods)
  claim every at: Size {
    result.portion.takers.has(at)
      == (at < history.problems.size and rules.is_in_reach(history.problems[at], line.days))
  }

  takers = positions(history.problems, problem => may_make_up_for(line.days, problem)).reversed()
  Offer { source: :free_line(line.invoice_id), portion: Portion { goods, takers } }
}
