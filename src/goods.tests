import ./books { InvoiceLine, Problem, Replacement }
import ./money { Euros }
import ./samples { Count, Measure, Some, billed, counted, invoice, refused, replaced, short, whole }
import ./units { Quantity, Sizes, Thousandths, Unit }

const crates_of_six_kilos = Sizes { kilos_per_crate: 6, average_piece_kilos: 1.2 }

// Two of five crates on day 4, which is 12 of 30 kilos.
fn monday() -> Problem { short(4, (2, :crate), of: (5, :crate)) }

// Days 1 to 31 have been invoiced.
fn settled(
  problems: [Problem],
  lines: [InvoiceLine],
  replacements: [Replacement] = [],
) -> List<Settlement> {
  invoices = [invoice(1, 31)]
  settle(
    History {
      sizes: crates_of_six_kilos,
      problems,
      replacements,
      invoices,
      lines,
      credit_lines: [],
    },
    :draft,
  )
}

fn claims(
  problems: [Problem],
  lines: [InvoiceLine],
  replacements: [Replacement] = [],
) -> List<Euros> {
  settled(problems, lines, replacements).map(each => each.expected() else panic("it waits"))
}

test "only what was billed and not received is claimed" {
  expect claims([monday()], [billed(4, 4, (30, :kilo), 3.5)]) == [42]
  expect claims([monday()], [billed(4, 4, (24, :kilo), 3.5)]) == [21]
  expect claims([monday()], [billed(4, 4, (each(0, 17, 18), :kilo), 3.5)]) == [0]
  expect claims([monday()], [billed(4, 4, (40, :kilo), 3.5)]) == [42]
}

test "a product with no line was left off" {
  [only] = settled([monday()], [billed(5, 5, (30, :kilo), 3.5)]) else panic("there's one")
  expect only.expected() == 0 and only.made_good.map(each => each.source) == [:left_off(1)]
}

test "later and earlier prices don't matter" {
  lines = [
    billed(3, 3, (5, :crate), 9),
    billed(4, 4, (5, :crate), 20),
    billed(5, 9, (5, :crate), 90),
  ]
  expect claims([monday()], lines) == [40]
}

test "a shortage and a refusal share one order" {
  refusal = Problem { ..refused(4, (6, :kilo), of: (30, :kilo)), id: 40 }
  expect claims([monday(), refusal], [billed(4, 4, (24, :kilo), 1)]) == [12, 0]
}

fn wait_on(problem: Problem, lines: [InvoiceLine]) -> Wait? {
  only = settled([problem], lines)[0]
  expect only.expected() is none
  only.wait
}

test "nothing is claimed until the invoice can be read" {
  expect wait_on(short(40, (1, :kilo), of: (2, :kilo)), []) == :awaiting_invoice
  expect wait_on(monday(), [billed(4, 5, (60, :kilo), 1)]) == :needs_ordered_total
  halves = [billed(4, 4, (15, :kilo), 1), billed(4, 4, (15, :kilo), 2)]
  expect wait_on(monday(), halves) == :billed_twice
}

test "a line for several days is compared with their whole order" {
  problems = [monday(), short(6, (1, :crate), of: (2, :crate))]
  expect claims(problems, [billed(4, 8, (60, :kilo), 1, ordered: (10, :crate))]) == [12, 6]
  expect claims(problems, [billed(4, 8, (54, :kilo), 1, ordered: (10, :crate))]) == [12, 0]
  expect claims(problems, [billed(4, 8, (45, :kilo), 1, ordered: (10, :crate))]) == [0, 3]
}

test "an ordered total that's too small doesn't hide what was left off" {
  expect claims([monday()], [billed(4, 8, (18, :kilo), 1, ordered: (18, :kilo))]) == [0]
}

test "a free replacement isn't claimed" {
  lines = [billed(4, 4, (30, :kilo), 1)]
  expect claims([monday()], lines, [replaced(4, on: 5, (9, :kilo))]) == [3]
  expect claims([monday()], lines, [replaced(4, on: 5, (2, :crate))]) == [0]
}

test "a replacement that was billed on top of the order wasn't free" {
  lines = [billed(4, 4, (30, :kilo), 1), billed(5, 5, (36, :kilo), 9, ordered: (5, :crate))]
  expect claims([monday()], lines, [replaced(4, on: 5, (2, :crate))]) == [6]
}

test "a line that bills a replacement doesn't hide what it left off" {
  // Each day is two crates short, which come the next day. Just what came is billed.
  problems = [4, 5, 6].map(on => short(on, (2, :crate), of: (5, :crate)))
  replacements = [4, 5].map(id => replaced(id, on: id + 1, (2, :crate)))
  later = [billed(5, 5, (5, :crate), 20), billed(6, 6, (5, :crate), 20)]
  expect claims(problems, [billed(4, 4, (3, :crate), 20)] + later, replacements) == [0, 0, 0]

  // If the first day was billed in full, the replacements were free and the last day is owed.
  expect claims(problems, [billed(4, 4, (5, :crate), 20)] + later, replacements) == [0, 0, 40]
}

test "of two replacements, the one that was billed is for the goods that were left off" {
  problems = [3, 4].map(on => short(on, (2, :crate), of: (5, :crate)))
  replacements = [replaced(3, on: 5, (2, :crate)), replaced(4, on: 6, (2, :crate))]
  (third, fourth) = each((Quantity(3), Quantity(5)), (Quantity(5), Quantity(3)))
  lines = [
    billed(3, 3, (third, :crate), 20),
    billed(4, 4, (fourth, :crate), 20),
    billed(5, 6, (12, :crate), 20, ordered: (10, :crate)),
  ]
  expect claims(problems, lines, replacements) == [0, 0]
}

test "a replacement on a free line wasn't billed, even if its problem was left off" {
  problems = [4, 5].map(on => short(on, (2, :crate), of: (5, :crate)))
  lines = [
    billed(4, 4, (3, :crate), 20),
    billed(5, 5, (5, :crate), 20),
    billed(5, 5, (2, :crate), 0),
  ]
  expect claims(problems, lines, [replaced(4, on: 5, (2, :crate))]) == [0, 40]
}

test "the largest replacements don't overflow, however many came on one line" {
  sizes = Sizes { pieces_per_crate: 1000, average_piece_kilos: 100 }
  problems = List.filled_by(30, at => short(at, (1, :kilo), of: (1, :kilo)))
  replacements =
    List.filled_by(30 * 330, at => replaced(at % 30, on: 30 + at / 30, (10_000, :crate)))
  lines = [billed(0, 365, (30, :kilo), 1, ordered: (30, :kilo))]
  history = History {
    sizes,
    problems,
    replacements,
    invoices: [invoice(0, 365)],
    lines,
    credit_lines: [],
  }

  expect settle(history, :draft).all(each => each.expected() == 0)
}

test "a line with a problem on each of its days needs no ordered total" {
  problems = [monday(), short(5, (1, :crate), of: (2, :crate))]
  expect claims(problems, [billed(4, 5, (7, :crate), 20)]) == [40, 20]
  expect claims(problems, [billed(4, 5, (6, :crate), 20)]) == [40, 0]
  expect claims(problems, [billed(4, 5, (4, :crate), 20, ordered: (each(0, 7), :crate))]) == [0, 0]
}

test "a free line makes up for a problem of the last two weeks" {
  for (on, claimed) in [(3, Euros(12)), (4, 6), (18, 6), (19, 12)] {
    lines = [billed(4, 4, (30, :kilo), 1), billed(on, on, (1, :crate), 0)]
    expect claims([monday()], lines) == [claimed]
  }
}

test "a replacement that's both noted and on the invoice counts once" {
  lines = [billed(4, 4, (30, :kilo), 1), billed(5, 5, (1, :crate), 0)]
  expect claims([monday()], lines, [replaced(4, on: 5, (6, :kilo))]) == [6]
}

test "what was left off goes to the problem that wasn't replaced" {
  problems = [monday(), short(6, (2, :crate), of: (5, :crate))]
  lines = [billed(4, 8, (8, :crate), 20, ordered: (10, :crate))]
  expect claims(problems, lines, [replaced(4, on: 5, (2, :crate))]) == [0, 0]
}

test "comparing pieces with kilos is an estimate, and so is what shares a line with it" {
  melons = short(6, (3, :piece), of: (10, :piece))
  apart = [billed(4, 4, (30, :kilo), 1), billed(6, 6, (12, :kilo), 4)]
  expect claims([monday(), melons], apart) == [12, 14.4]
  expect settled([monday(), melons], apart).map(each => each.is_estimate) == [false, true]

  lumped = [billed(4, 6, (40, :kilo), 1, ordered: (42, :kilo))]
  expect settled([monday(), melons], lumped).all(each => each.is_estimate)
  expect not settled([melons], [billed(6, 6, (10, :piece), 4)])[0].is_estimate
}

test "the rest of a free line is an estimate if its replacement was compared with pieces" {
  // The free line doesn't reach day 2, so only the replacement can pass the mark on to day 19.
  problems = [2, 19].map(on => short(on, (2, :kilo), of: (5, :kilo)))
  unit = each(Unit.kilo, :piece)
  lines = [
    billed(2, 2, (5, :kilo), 3),
    billed(19, 19, (5, :kilo), 3),
    billed(20, 20, (5, unit), 3, ordered: (5, unit)),
    billed(20, 20, (3, :kilo), 0),
  ]

  later = settled(problems, lines, [replaced(2, on: 20, (2, :kilo))])[1]
  expect later.expected() == 3 and later.is_estimate == (unit == :piece)
}

test "an estimate claims no more than its delivery was billed, even on a line for the week" {
  // All 10 kilos were refused. They were 10 light pieces, which would average 12 kilos.
  problem = short(4, (10, :piece), of: (10, :kilo))
  expect claims([problem], [billed(4, 8, (40, :kilo), 3, ordered: (50, :kilo))]) == [0]
  expect claims([problem], [billed(4, 8, (50, :kilo), 3, ordered: (50, :kilo))]) == [30]
}

fn kilos(goods: Measure) -> Thousandths {
  crates_of_six_kilos.quantity(crates_of_six_kilos.grains(goods.0, goods.1), :kilo)
}

test "lumping a delivery with days that went well doesn't change what's claimed for it" (
  order: Some,
  missing: Some,
  refusal: Some?,
  replacement: Some?,
  charged: Count,
  others: Count,
) {
  var problems: List<Problem> = [short(4, missing.measure(), of: order.measure())]
  if refusal is some(goods) {
    problems.push(Problem { ..refused(4, goods.measure(), of: order.measure()), id: 40 })
  }

  var replacements = List<Replacement>()
  if replacement is some(goods) { replacements.push(replaced(4, on: 4, goods.measure())) }

  [own, all, total] = [Int(charged), charged + others, order.count + others].map(
    n => whole(n, order.unit)
  ) else panic("there are three")

  // The good days do add to the order, so they can make a surplus pass for overweight.
  var judged = own
  if order.unit == :kilo and replacement is some(goods) {
    ordered = max(Thousandths(order.count), problems.sum(each => kilos((each.quantity, each.unit))))
    above = own.0 - ordered
    if above > 0
        and above * 10 <= ordered + Thousandths(others)
        and above * 2 < kilos(goods.measure()) {
      judged = (Quantity(ordered), :kilo)
    }
  }

  expect claims(problems, [billed(4, 8, all, 3, ordered: total)], replacements)
    == claims(problems, [billed(4, 4, judged, 3)], replacements)
}

// ## Overweight

// These are in tenths of a crate.
type Order = Int where 20 <= it <= 40
type Surplus = Int where 0 <= it <= 5

type Soon = Int where 4 <= it <= 7

// An earlier problem, which was replaced in full.
data Comeback { tenths: Count, on: Soon, was_left_off: Bool }

fn tenths(count: Int, unit: Unit) -> Measure {
  (Quantity.units(count * if unit == :kilo { 600 } else { 100 }), unit)
}

test "an overweight line is judged as its order, and any other line with all of its surplus" (
  comebacks: [Comeback?; 3],
  own_shortage: Count?,
  order: Order,
  surplus: Surplus,
  is_order_on_line: Bool,
) {
  var problems = List<Problem>(), replacements = List<Replacement>(), lines = List<InvoiceLine>()
  for at, drawn in comebacks {
    comeback = drawn else continue
    id = at + 1
    goods = tenths(comeback.tenths, :crate)
    problems.push(short(id, goods, of: (5, :crate)))
    replacements.push(Replacement { ..replaced(id, comeback.on, goods), id })
    if not comeback.was_left_off { lines.push(billed(id, id, (5, :crate), 20)) }
  }

  if own_shortage is some(count) {
    problems.push(short(5, tenths(count, :crate), of: tenths(order, :crate)))
  }

  has_total = is_order_on_line or own_shortage is none
  total: Measure? = if has_total { tenths(order, :crate) } else { none }
  last = if has_total { 6 } else { 5 }
  is_overweight = 10 * surplus <= order and comebacks.all(drawn => {
    drawn is not some(each) or not (5 <= each.on <= last) or 2 * surplus < each.tenths
  })

  by_the_kilo = billed(5, last, tenths(order + surplus, :kilo), 10, total)
  by_the_crate =
    billed(5, last, tenths(order + if is_overweight { 0 } else { surplus }, :crate), 60, total)
  expect claims(problems, lines + [by_the_kilo], replacements)
    == claims(problems, lines + [by_the_crate], replacements)
}

test "overweight is measured against an order that the kitchen's notes give" {
  problems = [4, 5, 6].map(on => short(on, (3, :kilo), of: (5, :kilo)))
  total: Measure? = each(none, some((Quantity(8), Unit.kilo)))
  for (weighed, claimed) in [(Quantity(11), Euros(0)), (11.1, 1.1)] {
    lines = [billed(4, 4, (5, :kilo), 1), billed(5, 6, (weighed, :kilo), 1, total)]
    expect claims(problems, lines, [replaced(4, on: 5, (3, :kilo))]) == [claimed, 3, 3]
  }
}

test "if an average decides that a line is overweight, each of its replacements is an estimate" {
  problems = [short(3, (1, :piece), of: (5, :piece)), short(4, (2, :kilo), of: (5, :kilo))]
  replacements = [replaced(4, on: 5, (2, :kilo)), replaced(3, on: 6, (1, :piece))]
  lines = [
    billed(3, 3, (5, :piece), 1),
    billed(4, 4, (5, :kilo), 1),
    billed(5, 6, (10.5, :kilo), 1, ordered: (10, :kilo)),
  ]
  expect settled(problems, lines, replacements)
    .all(each => each.expected() == 0 and each.is_estimate)
}

// ## Counted lines

test "a counted line is never overweight" {
  lines = [billed(4, 4, (20, :piece), 10), counted(5, 5, 21, 24.5, 9, ordered: (20, :piece))]
  [only] = settled([short(4, (3, :piece), of: (20, :piece))], lines, [
    replaced(4, on: 5, (3, :piece)),
  ]) else panic("there's one")
  expect only.expected() == 10 and not only.is_estimate
}

test "a counted free line makes up for its pieces, whatever they weighed" {
  lines = [billed(4, 4, (6, :piece), 10), counted(5, 5, 2, each(1.5, 4), 0)]
  noted = each(List<Replacement>(), [replaced(4, on: 5, (2, :piece))])
  [only] = settled([short(4, (3, :piece), of: (6, :piece))], lines, noted) else panic("there's one")
  expect only.expected() == 10 and not only.is_estimate
}

test "a counted free line only takes an average against crates that have no count" {
  lines = [billed(4, 4, (30, :kilo), 10), counted(5, 5, 1, 1.5, 0)]
  (goods, due) = each<(Measure, Euros)>(((2, :kilo), 5), ((1, :crate), 48))
  [only] = settled([short(4, goods, of: (30, :kilo))], lines) else panic("there's one")
  expect only.expected() == due and only.is_estimate == (goods.1 == :crate)
}

test "kilos and pieces share a counted free line in proportion" {
  lines = [billed(3, 3, (6, :kilo), 10), billed(4, 4, (6, :piece), 20), counted(5, 5, 2, 4, 0)]
  (kilos, piece) = (short(3, (3, :kilo), of: (6, :kilo)), short(4, (1, :piece), of: (6, :piece)))
  expect claims([kilos, piece], lines) == [10, 0]
  expect claims([kilos, piece], lines, [replaced(3, on: 5, (3, :kilo))]) == [0, 10]
  expect settled([kilos, piece], lines).all(each => each.is_estimate)

  // A problem of its very weight comes before a newer one.
  expect claims([short(3, (4, :kilo), of: (6, :kilo)), piece], lines) == [0, 20]
}
