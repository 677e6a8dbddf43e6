// Finds what each free line counts for, and which of its goods were kept without being noted at the
// door.
import time { Date }
import ../allocation { Rate }
import ../billing
import ../books { InvoiceLine, Problem, Replacement }
import ../calendar { Days }
import ../counts
import ../rules
import ../units { Grains, Sizes, Unit }
import ./estimates { unit_of }
import ./history { History, Offer, is_of_one_product, is_offer_for }
import ./sharing { Goods, Portion, Shared, carries, given_by, is_shared, positions }

part proofs/free_line

// Free goods that nobody noted at the door make up for problems of up to this many days before.
const reach = 14

fn may_make_up_for(free_days: Days, problem: Problem) -> Bool {
  problem.day <= free_days.last and time.days_between(problem.day, free_days.first) <= reach
}

// ## What it counts for

// A line with a price of 0. If it's counted, it goes by its weight against kilos, and by its pieces
// against other units. `units` has those that it's measured in.
pub data FreeLine {
  line: InvoiceLine,
  against_kilos: Grains,
  against_others: Grains,
  units: Set<Unit>,
}

pub fn all_in(history: History) -> List<FreeLine> {
  claim are_the_free_lines(result, history)

  history.lines.filter(line => line.unit_price == 0).map(line => measure(line, history))
}

// A measure that nothing is compared with is left out, so that it makes no estimate.
fn measure(line: InvoiceLine, history: History) -> FreeLine {
  claim result.line == line and is_measured(result, history)

  History { sizes, problems, .. } = history
  weight = sizes.grains(line.quantity, line.unit)
  pieces =
    counts.pieces_of(line, problems, sizes) else return in_one_measure(line, weight, line.unit)
  count = sizes.grains_in(pieces)
  if not meets(line, in_kilos: true, history) { return in_one_measure(line, count, :piece) }
  if not meets(line, in_kilos: false, history) { return in_one_measure(line, weight, line.unit) }
  FreeLine {
    line,
    against_kilos: weight,
    against_others: count,
    units: Set.of([line.unit, :piece]),
  }
}

fn in_one_measure(line: InvoiceLine, goods: Grains, unit: Unit) -> FreeLine {
  FreeLine { line, against_kilos: goods, against_others: goods, units: Set.of([unit]) }
}

// Whether the free line may be for a problem or a replacement that's in kilos, or one that isn't.
fn meets(line: InvoiceLine, in_kilos: Bool, history: History) -> Bool {
  claim result == rules.meets(line, in_kilos, history.problems, history.replacements)

  History { problems, replacements, .. } = history
  problems.any(each => (each.unit == :kilo) == in_kilos and may_make_up_for(line.days, each))
    or replacements.any(each => (each.unit == :kilo) == in_kilos and line.days.has(each.day))
}

fn FreeLine.against(self, unit: Unit) -> Grains {
  if unit == :kilo { @against_kilos } else { @against_others }
}

// Its goods are shared by the smaller measure, and a taker that goes by the larger gets a rate.
fn FreeLine.least(self) -> Grains { min(@against_kilos, @against_others) }

fn FreeLine.most(self) -> Grains { max(@against_kilos, @against_others) }

// Offers these of its goods to the takers, each of which was noted in `unit_of` its position.
fn FreeLine.portion(
  self,
  take goods: Goods,
  take takers: List<Size>,
  unit_of: fn(Size) -> Unit,
) -> Portion {
  claim identical(result.goods, goods) and result.takers == takers
  claim result.most() == max(goods.grains, @most())

  var rates = Map<Size, Rate>()
  for at in takers {
    gives = @against(unit_of(at))
    if gives > @least() { rates[at] = Rate { gives, per: @least() } }
  }

  margin = max(@most() - goods.grains, 0)
  Portion { goods, takers, rates, margin }
}

// ## What the kitchen noted of it

// Goods that came or went back on a day, and that may be on its free lines. `unit` is the one that
// they were noted in.
pub data DoorNote { day: Date, unit: Unit, goods: Goods }

pub fn note_of(replacement: Replacement, sizes: Sizes) -> DoorNote {
  Replacement { day, quantity, unit, .. } = replacement
  DoorNote { day, unit, goods: Goods.of(sizes, quantity, unit) }
}

// Offers each whole free line to the notes of its days.
pub fn portions_for(notes: [DoorNote], free_lines: [FreeLine]) -> List<Portion> {
  claim result.size == free_lines.size
  claim every at, free in free_lines { is_offered_to(notes, result[at], free) }

  List.filled_by(free_lines.size, at => {
    free = free_lines[at]
    takers = positions(notes, note => free.line.days.has(note.day))
    free.portion(
      Goods { grains: free.least(), units: free.units },
      takers,
      taker => notes[taker].unit,
    )
  })
}

// The free goods in each refusal that no line charged for. The papers only show that they were free
// if its day's free lines hold its whole order. That rests on the order's unit either way.
fn sent_back(history: History, free_lines: [FreeLine]) -> List<DoorNote> {
  proved require are_the_free_lines(free_lines, history)
  claim every days: Days {
    noted_during(days, result) == sent_back_during(days, history.problems, history)
  }

  History { sizes, problems, lines, .. } = history
  var notes = List<DoorNote>()
  for at, problem in problems {
    invariant every days: Days {
      noted_during(days, notes) == sent_back_during(days, problems[..at], history)
    }

    Problem { day, kind, quantity, unit, ordered, ordered_unit, .. } = problem
    if kind != :refused or lines.any(line => billing.charges_for(line, problem)) { continue }
    free = free_lines.sum(each => if each.line.days.has(day) {
      i128(each.against(ordered_unit))
    } else {
      0
    })

    prove free == rules.free_on(day, free_lines.map(each => each.line), problems, sizes)
    prove free == rules.free_on(day, free_lines_of(history), problems, sizes)
    prove free == rules.free_on(day, lines, problems, sizes)
    grains = if free >= sizes.grains(ordered, ordered_unit) {
      sizes.grains(quantity, unit)
    } else {
      0
    }

    notes.push(DoorNote { day, unit, goods: Goods { grains, units: Set.of([unit, ordered_unit]) } })
  }

  notes
}

// What's left of each free line without the replacements and the goods that went back.
//
// free_replacements.stet has already asked how much of each replacement is on a free line, and
// `checked` is its answer. It can't be reused, since that question leaves out what went back: a
// noted replacement was kept, so no refusal may push it off a line. Here both count, and a
// replacement may have to move to another line to make room. It only keeps the units that it was
// compared with.
fn kept_unnoted(history: History, free_lines: [FreeLine], checked: [Goods]) -> List<Goods> {
  proved require are_the_free_lines(free_lines, history)
  claim keeps_free_lines(result, free_lines, history)

  brought = List.filled_by(history.replacements.size, at => {
    note = note_of(history.replacements[at], history.sizes)
    DoorNote { ..note, goods: Goods { grains: note.goods.grains, units: checked[at].units } }
  })

  prove every days: Days {
    noted_during(days, brought) == rules.brought_during(days, history.replacements, history.sizes)
  }

  notes = brought + sent_back(history, free_lines)
  prove every free in free_lines {
    least_unnoted(free.line, history)
      == free_range(free.line, history).0 - noted_during(free.line.days, notes)
  }

  portions = portions_for(notes, free_lines)
  shared = sharing.share(portions, notes.map(each => each.goods))
  prove every at, free in free_lines {
    given_by(at, shared.links) <= noted_during(free.line.days, notes)
  } by {
    noted_at_most(free.line.days, notes, portions, shared, Size(at))
  }

  shared.left
}

// ## What's left for the problems

// `replacements` has the part of each that wasn't billed.
pub fn offers_of(history: History, free_lines: [FreeLine], replacements: [Goods]) -> List<Offer> {
  proved require is_of_one_product(history), are_the_free_lines(free_lines, history)
  claim offer_the_free_lines(result, history)
  claim carry_the_free_lines_units(result, history)
  claim are_for_free_lines(result, history)

  if free_lines.is_empty() { return [] }
  unnoted = kept_unnoted(history, free_lines, replacements)
  offers = List.filled_by(free_lines.size, at => offer_of(history, free_lines[at], unnoted[at]))
  proof each_line_is_offered(offers, history)
  offers
}

// The newest problem is the likeliest.
fn offer_of(history: History, free: FreeLine, goods: Goods) -> Offer {
  claim result.source == :free_line(free.line.invoice_id) and identical(result.portion.goods, goods)
  claim every at: Size {
    result.portion.takers.has(at)
      == (at < history.problems.size and rules.is_in_reach(history.problems[at], free.line.days))
  }

  takers =
    positions(history.problems, problem => may_make_up_for(free.line.days, problem)).reversed()
  portion = free.portion(goods, takers, taker => history.problems[taker].unit)
  Offer { source: :free_line(free.line.invoice_id), portion }
}
