// The rules in NOTES.md, in terms of the papers. Only claims use these, and they call none of the
// code that they judge, apart from converting units.
import time { Date }
import ./books { Books, CreditLine, Invoice, InvoiceLine, Problem, Product, Replacement }
import ./calendar { Days }
import ./counts { Grams, Weighing }
import ./matching { Finding, Matches, Unmatched }
import ./settlement { Settlement, Source }
import ./statement { Entry, Statement }
import ./units { Sizes, Unit }

pub spec fn is_during(day: Date, days: Days) -> Bool { not (day < days.first or days.last < day) }

// ## The price

// The database gives each problem one product, so this says that each appears once.
pub spec fn has_each_problem(
  settlements: [Settlement],
  products: [Product],
  problems: [Problem],
) -> Bool {
  every problem: Problem {
    settlements.count(each => each.problem == problem)
      == products.sum(product => if product.id == problem.product_id {
        problems.count(each => each == problem)
      } else {
        0
      })
  }
}

pub spec fn is_its_line(line: InvoiceLine, problem: Problem) -> Bool {
  line.product_id == problem.product_id
    and line.unit_price != 0
    and is_during(problem.day, line.days)
}

// It has a line if just one charged for its product on its day. It only waits for a true reason.
pub spec fn has_its_line(
  settlement: Settlement,
  lines: [InvoiceLine],
  invoices: [Invoice],
) -> Bool {
  problem = settlement.problem
  count = lines.count(line => is_its_line(line, problem))
  match (settlement.line, settlement.wait) {
    (some(line), wait) => count == 1
      and lines.has(line)
      and is_its_line(line, problem)
      and (wait is none
        or (wait == :needs_ordered_total
          and line.ordered is none
          and line.days.first != line.days.last))
    (none, some(:billed_twice)) => count > 1
    (none, some(:needs_ordered_total)) => false
    (none, wait) =>
      count == 0 and (wait is none) == invoices.any(each => is_during(problem.day, each.days))
  }
}

pub spec fn is_priced(settlement: Settlement, books: Books) -> Bool {
  has_its_line(settlement, books.invoice_lines, books.invoices) and any product in books.products {
    product.id == settlement.problem.product_id and product.sizes == settlement.sizes
  }
}

// The goods that were neither left off nor replaced.
pub spec fn open(settlement: Settlement) -> Int {
  Settlement { problem, sizes, made_good, .. } = settlement
  sizes.grains(problem.quantity, problem.unit) - made_good.sum(each => each.goods)
}

// A problem that waits still gets a figure if nothing of it is open, unless it was billed twice.
pub spec fn has_no_figure_yet(settlement: Settlement) -> Bool {
  settlement.wait == :billed_twice or (settlement.wait is not none and open(settlement) > 0)
}

// The whole cents that the open goods cost at the settlement's line, unless it waits. If it's cut,
// they go by that weight.
pub spec fn due(settlement: Settlement) -> Int {
  line = settlement.line else return 0
  if settlement.wait is not none { return 0 }
  if settlement.weighing is some(weighing) {
    if settlement.cut is some(weight) and open(settlement) > 0 {
      return cents_for(weight, line.unit_price.units)
    }

    return due_by_weight(open(settlement), weighing, line.unit_price.units, settlement.sizes)
  }

  open(settlement) * line.unit_price.units / (100_000 * settlement.sizes.scale(line.unit))
}

// ## Counted lines
// The problems here are those of the line's product.

pub spec fn is_counted(line: InvoiceLine, problems: [Problem], sizes: Sizes) -> Bool {
  line.pieces is not none
    and (line.ordered is none or sizes.is_exact(line.ordered_unit, :piece))
    and every each in problems {
      if is_during(each.day, line.days) {
        sizes.is_exact(each.unit, :piece) and sizes.is_exact(each.ordered_unit, :piece)
      }
    }
}

// The goods that the line is judged to have billed.
pub spec fn billed(line: InvoiceLine, problems: [Problem], sizes: Sizes) -> Int {
  claim result >= 0

  if line.pieces is some(pieces) and is_counted(line, problems, sizes) {
    sizes.grains_in(pieces)
  } else {
    sizes.grains(line.quantity, line.unit)
  }
}

pub spec fn billed_unit(line: InvoiceLine, problems: [Problem], sizes: Sizes) -> Unit {
  if is_counted(line, problems, sizes) { :piece } else { line.unit }
}

// This is for a problem whose line is counted.
pub spec fn weighs(
  credit: CreditLine,
  problem: Problem,
  line: InvoiceLine,
  problems: [Problem],
) -> Bool {
  counts_for_one(credit, problems) and names(credit, problem) and is_heavy_enough(credit, line)
}

pub spec fn counts_for_one(credit: CreditLine, problems: [Problem]) -> Bool {
  credit.pieces is not none and problems.count(each => names(credit, each)) == 1
}

// Its kilos per piece are at least half of the invoice line's.
pub spec fn is_heavy_enough(credit: CreditLine, line: InvoiceLine) -> Bool {
  2 * (credit.quantity?.units else 0) * (line.pieces else 0)
    >= line.quantity.units * (credit.pieces else 0)
}

pub spec fn is_weighing_of(
  found: Weighing?,
  problem: Problem,
  line: InvoiceLine,
  problems: [Problem],
  credits: [CreditLine],
  sizes: Sizes,
) -> Bool {
  weighing = found else return not is_counted(line, problems, sizes)
  is_counted(line, problems, sizes)
    and line.pieces == weighing.pieces
    and line.quantity == weighing.kilos
    and is_permutation(
      weighing.credits,
      credits.filter(each => weighs(each, problem, line, problems)),
    )
}

// It goes by weight just if its line is counted, and then has the credit lines that weigh it.
pub spec fn has_its_weighing(
  settlement: Settlement,
  problems: [Problem],
  credits: [CreditLine],
) -> Bool {
  Settlement { problem, weighing, sizes, .. } = settlement
  line = settlement.line else return weighing is none
  is_weighing_of(weighing, problem, line, problems, credits, sizes)
}

pub spec fn is_weighed(settlement: Settlement, books: Books) -> Bool {
  has_its_weighing(
    settlement,
    problems_of(settlement.problem.product_id, books),
    books.credit_lines,
  )
}

pub spec fn credited_pieces(weighing: Weighing) -> Int {
  weighing.credits.sum(each => each.pieces else 0)
}

pub spec fn credited_grams(weighing: Weighing) -> Int {
  weighing.credits.sum(each => each.quantity?.units else 0)
}

// The whole cents that this weight costs. The price is in ten-thousandths of a euro for a kilo.
pub spec fn cents_for(weight: Grams, price: Int) -> Int {
  weight.numerator * price / (100_000 * weight.denominator)
}

// The same for these pieces.
pub spec fn due_by_weight(goods: Int, weighing: Weighing, price: Int, sizes: Sizes) -> Int {
  (piece, grams) = (sizes.grains_in(1), weighing.kilos.units)
  whole_line = grams * price / 100_000
  if goods == weighing.pieces * piece { return whole_line }

  credited = credited_pieces(weighing) * piece
  if credited <= 0 {
    return goods * grams * price / (100_000 * weighing.pieces * piece)
  }

  if goods * credited_grams(weighing) > credited * grams { return whole_line }
  goods * credited_grams(weighing) * price / (100_000 * credited)
}

// Neither its line nor the credit lines that weigh it count just the pieces that are open.
pub spec fn has_an_average_weight(settlement: Settlement) -> Bool {
  weighing = settlement.weighing else return false
  piece = settlement.sizes.grains_in(1)
  open(settlement) != 0
    and open(settlement) != weighing.pieces * piece
    and open(settlement) != credited_pieces(weighing) * piece
}

pub spec fn is_counted_on(line: InvoiceLine, settlement: Settlement) -> Bool {
  settlement.line == line and settlement.weighing is not none
}

pub spec fn due_on(line: InvoiceLine, all: [Settlement]) -> Int {
  all.sum(each => if is_counted_on(line, each) { due(each) } else { 0 })
}

// The credits that are due for a counted line's pieces add up to no more than it billed.
pub spec fn holds_its_claims(line: InvoiceLine, all: [Settlement]) -> Bool {
  100_000 * due_on(line, all) <= line.quantity.units * line.unit_price.units
}

// What its open pieces cost if they're weighed by themselves, in hundred-thousandths of a cent.
pub spec fn uncut(settlement: Settlement) -> Int {
  (some(line), some(weighing)) = (settlement.line, settlement.weighing) else return 0
  due_by_weight(open(settlement), weighing, 100_000 * line.unit_price.units, settlement.sizes)
}

pub spec fn uncut_on(line: InvoiceLine, all: [Settlement]) -> Int {
  all.sum(each => if is_counted_on(line, each) { uncut(each) } else { 0 })
}

pub spec fn is_within_its_weight(settlement: Settlement) -> Bool {
  settlement.weighing is none or 100_000 * due(settlement) <= uncut(settlement)
}

// A claim is only cut if its line's open pieces would weigh more than the line, and that never
// makes it larger.
pub spec fn is_only_cut_to_fit(settlement: Settlement, all: [Settlement]) -> Bool {
  settlement.cut is none
    or (settlement.line is some(line)
      and uncut_on(line, all) > line.quantity.units * line.unit_price.units
      and is_within_its_weight(settlement))
}

// ## Goods that aren't claimed

// What may show that goods were left off or replaced.
pub type Paper = charged(InvoiceLine) | noted(Replacement) | free(InvoiceLine)

pub spec fn source_of(paper: Paper) -> Source {
  match paper {
    :charged(line) => :left_off(line.invoice_id)
    :noted(replacement) => :replacement(replacement.id)
    :free(line) => :free_line(line.invoice_id)
  }
}

pub spec fn is_for(paper: Paper, problem: Problem) -> Bool {
  match paper {
    :charged(line) => is_its_line(line, problem)
    :noted(replacement) => replacement.problem_id == problem.id
    :free(line) => line.product_id == problem.product_id
      and line.unit_price == 0
      and is_in_reach(problem, line.days)
  }
}

pub spec fn is_in_reach(problem: Problem, free_days: Days) -> Bool {
  not (free_days.last < problem.day) and time.days_between(problem.day, free_days.first) <= 14
}

pub spec fn got(settlement: Settlement, source: Source) -> Int {
  settlement.made_good.sum(each => if each.source == source { each.goods } else { 0 })
}

// The goods that were taken off the problems that this paper is for, in its name.
pub spec fn taken_off(paper: Paper, all: [Settlement]) -> Int {
  all.sum(each => if is_for(paper, each.problem) { got(each, source_of(paper)) } else { 0 })
}

// The line billed this much less than its ordered total, or than the order noted with the problem.
pub spec fn left_off(
  line: InvoiceLine,
  problem: Problem,
  problems: [Problem],
  sizes: Sizes,
) -> Int {
  noted = sizes.grains(problem.ordered, problem.ordered_unit)
  total = if line.ordered is some(ordered) { sizes.grains(ordered, line.ordered_unit) } else { 0 }
  max(noted, total) - billed(line, problems, sizes)
}

// What the line billed above this order, unless that's only overweight.
pub spec fn surplus(
  line: InvoiceLine,
  order: Int,
  problems: [Problem],
  replacements: [Replacement],
  sizes: Sizes,
) -> Int {
  claim result >= 0

  above = billed(line, problems, sizes) - order
  is_overweight = billed_unit(line, problems, sizes) == :kilo
    and 10 * above <= order
    and every each in replacements {
      if is_during(each.day, line.days) { 2 * above < sizes.grains(each.quantity, each.unit) }
    }

  if is_overweight { 0 } else { max(above, 0) }
}

// The most that a line can have billed for replacements, on top of its order.
pub spec fn extra(
  line: InvoiceLine,
  problems: [Problem],
  replacements: [Replacement],
  sizes: Sizes,
) -> Int {
  claim result >= 0

  if line.ordered is some(total) {
    return surplus(line, sizes.grains(total, line.ordered_unit), problems, replacements, sizes)
  }

  problems.sum(each => if is_its_line(line, each) {
    surplus(line, sizes.grains(each.ordered, each.ordered_unit), problems, replacements, sizes)
  } else {
    0
  })
}

// The most of a replacement that the lines for its day can have billed.
pub spec fn billed_on(
  day: Date,
  lines: [InvoiceLine],
  problems: [Problem],
  replacements: [Replacement],
  sizes: Sizes,
) -> Int {
  lines.sum(line => if line.unit_price != 0 and is_during(day, line.days) {
    extra(line, problems, replacements, sizes)
  } else {
    0
  })
}

// The most of a free line that can be replacements which were noted at the door.
pub spec fn brought_during(days: Days, replacements: [Replacement], sizes: Sizes) -> Int {
  replacements.sum(each => if is_during(each.day, days) {
    sizes.grains(each.quantity, each.unit)
  } else {
    0
  })
}

// The goods on the free lines for this day.
pub spec fn free_on(day: Date, lines: [InvoiceLine], problems: [Problem], sizes: Sizes) -> Int {
  lines.sum(line => if line.unit_price == 0 and is_during(day, line.days) {
    billed(line, problems, sizes)
  } else {
    0
  })
}

// No line charges for the refusal's day, and that day's free lines hold its whole order.
pub spec fn refuses_free_goods(
  problem: Problem,
  lines: [InvoiceLine],
  problems: [Problem],
  sizes: Sizes,
) -> Bool {
  problem.kind == :refused
    and not lines.any(line => is_its_line(line, problem))
    and free_on(problem.day, lines, problems, sizes)
      >= sizes.grains(problem.ordered, problem.ordered_unit)
}

// The most that the problem can have sent back, of a free line for these days.
pub spec fn sent_back(
  problem: Problem,
  days: Days,
  lines: [InvoiceLine],
  problems: [Problem],
  sizes: Sizes,
) -> Int {
  if is_during(problem.day, days) and refuses_free_goods(problem, lines, problems, sizes) {
    sizes.grains(problem.quantity, problem.unit)
  } else {
    0
  }
}

// The free line may be for a problem or a replacement that's in kilos, or for one that isn't.
pub spec fn meets(
  line: InvoiceLine,
  in_kilos: Bool,
  problems: [Problem],
  replacements: [Replacement],
) -> Bool {
  (any each in problems {
    is_in_reach(each, line.days) and (each.unit == :kilo) == in_kilos
  })
    or any each in replacements {
      is_during(each.day, line.days) and (each.unit == :kilo) == in_kilos
    }
}

// What a free line counts for. It's only a range if the line meets both kilos and other units.
pub spec fn free_range(
  line: InvoiceLine,
  problems: [Problem],
  replacements: [Replacement],
  sizes: Sizes,
) -> (Int, Int) {
  (weight, count) = (sizes.grains(line.quantity, line.unit), billed(line, problems, sizes))
  if not meets(line, true, problems, replacements) { return (count, count) }
  if not meets(line, false, problems, replacements) { return (weight, weight) }
  (min(weight, count), max(weight, count))
}

// The least of a free line that we kept, and didn't note at the door.
pub spec fn kept_unnoted(
  line: InvoiceLine,
  lines: [InvoiceLine],
  problems: [Problem],
  replacements: [Replacement],
  sizes: Sizes,
) -> Int {
  (least, _) = free_range(line, problems, replacements, sizes)
  least
    - brought_during(line.days, replacements, sizes)
    - problems.sum(each => sent_back(each, line.days, lines, problems, sizes))
}

// While any of a problem is open, all that was left off its line, that replaced it for free or that
// came free in the next 14 days and was kept has been taken off it, or off other problems that it
// may be for. The last three lists are the product's.
pub spec fn keeps_goods_out(
  settlement: Settlement,
  all: [Settlement],
  problems: [Problem],
  replacements: [Replacement],
  lines: [InvoiceLine],
) -> Bool {
  Settlement { problem, sizes, .. } = settlement
  if open(settlement) == 0 { return true }
  (if settlement.line is some(line) and settlement.wait is none {
    taken_off(:charged(line), all) >= left_off(line, problem, problems, sizes)
  })
    and (every each in replacements {
      if is_for(:noted(each), problem) {
        taken_off(:noted(each), all)
          >= sizes.grains(each.quantity, each.unit)
            - billed_on(each.day, lines, problems, replacements, sizes)
      }
    })
    and every line in lines {
      if is_for(:free(line), problem) {
        taken_off(:free(line), all) >= kept_unnoted(line, lines, problems, replacements, sizes)
      }
    }
}

// The most that the kitchen's notes can add to a line's order.
pub spec fn most_noted(line: InvoiceLine, problems: [Problem], sizes: Sizes) -> Int {
  problems.sum(each => if is_its_line(line, each) { noted(each, sizes) } else { 0 })
}

pub spec fn noted(problem: Problem, sizes: Sizes) -> Int {
  max(
    sizes.grains(problem.ordered, problem.ordered_unit),
    sizes.grains(problem.quantity, problem.unit),
  )
}

// An estimate may make a day's problems come to more than was ordered.
pub spec fn fits_its_order(problem: Problem, problems: [Problem], sizes: Sizes) -> Bool {
  problems.sum(each => if each.day == problem.day {
    Int(sizes.grains(each.quantity, each.unit))
  } else {
    0
  }) <= sizes.grains(problem.ordered, problem.ordered_unit)
}

pub spec fn bills_in_full(line: InvoiceLine, problems: [Problem], sizes: Sizes) -> Bool {
  goods = billed(line, problems, sizes)
  goods >= most_noted(line, problems, sizes)
    and if line.ordered is some(total) {
      goods >= sizes.grains(total, line.ordered_unit) and every each in problems {
        if is_its_line(line, each) { fits_its_order(each, problems, sizes) }
      }
    }
}

// No replacement was for the problem or came on its line's days, and no free line reaches it.
pub spec fn nothing_came(
  problem: Problem,
  line: InvoiceLine,
  replacements: [Replacement],
  lines: [InvoiceLine],
) -> Bool {
  (every each in replacements {
    not is_for(:noted(each), problem) and not is_during(each.day, line.days)
  }) and every other in lines { not is_for(:free(other), problem) }
}

// If no paper shows that any goods were made good, none are taken off. The lists are the product's.
pub spec fn keeps_goods_in(
  settlement: Settlement,
  problems: [Problem],
  replacements: [Replacement],
  lines: [InvoiceLine],
) -> Bool {
  Settlement { problem, sizes, .. } = settlement
  if settlement.line is some(line)
      and bills_in_full(line, problems, sizes)
      and nothing_came(problem, line, replacements, lines) {
    open(settlement) == sizes.grains(problem.quantity, problem.unit)
  }
}

pub spec fn claims_what_was_billed(settlement: Settlement, books: Books) -> Bool {
  id = settlement.problem.product_id
  problems = problems_of(id, books)
  keeps_goods_in(settlement, problems, replacements_of(problems, books), lines_of(id, books))
}

pub spec fn problems_of(id: Int, books: Books) -> [Problem] {
  books.problems.filter(each => each.product_id == id)
}

pub spec fn replacements_of(problems: [Problem], books: Books) -> [Replacement] {
  books.replacements.filter(each => problems.any(problem => problem.id == each.problem_id))
}

pub spec fn lines_of(id: Int, books: Books) -> [InvoiceLine] {
  books.invoice_lines.filter(line => line.product_id == id)
}

pub spec fn claims_nothing_made_good(
  settlement: Settlement,
  all: [Settlement],
  books: Books,
) -> Bool {
  id = settlement.problem.product_id
  problems = problems_of(id, books)
  keeps_goods_out(settlement, all, problems, replacements_of(problems, books), lines_of(id, books))
}

// ## Replacements that can't be checked

// The line has no `ordered`, and the kitchen's notes don't give the order for one of its days.
pub spec fn has_no_order(line: InvoiceLine, problems: [Problem], lines: [InvoiceLine]) -> Bool {
  line.ordered is none and any day: Date {
    is_during(day, line.days)
      and every each in problems { each.day != day or not is_only_on(line, each, lines) }
  }
}

// The most of a replacement that can be on the free lines for its day.
pub spec fn listed_on(
  day: Date,
  lines: [InvoiceLine],
  problems: [Problem],
  replacements: [Replacement],
  sizes: Sizes,
) -> Int {
  lines.sum(line => if line.unit_price == 0 and is_during(day, line.days) {
    free_range(line, problems, replacements, sizes).1
  } else {
    0
  })
}

// Nothing shows that the line didn't bill the replacement. The lists are the product's.
pub spec fn may_hide(
  line: InvoiceLine,
  replacement: Replacement,
  problems: [Problem],
  replacements: [Replacement],
  lines: [InvoiceLine],
  sizes: Sizes,
) -> Bool {
  line.unit_price != 0
    and is_during(replacement.day, line.days)
    and has_no_order(line, problems, lines)
    and listed_on(replacement.day, lines, problems, replacements, sizes)
      < sizes.grains(replacement.quantity, replacement.unit)
}

pub spec fn is_replaced_by(settlement: Settlement, replacement: Replacement) -> Bool {
  is_for(:noted(replacement), settlement.problem)
    and settlement.made_good.any(part => part.source == :replacement(replacement.id))
}

// It lists each invoice that may hide a replacement which was taken off it. The lists are the
// product's.
pub spec fn lists_what_may_hide(
  settlement: Settlement,
  problems: [Problem],
  replacements: [Replacement],
  lines: [InvoiceLine],
) -> Bool {
  every each in replacements {
    every line in lines {
      if is_replaced_by(settlement, each)
          and may_hide(line, each, problems, replacements, lines, settlement.sizes) {
        settlement.invoices_to_check.has(line.invoice_id)
      }
    }
  }
}

// It only lists an invoice that charged, with no `ordered`, on the day of such a replacement.
pub spec fn lists_no_other(
  settlement: Settlement,
  replacements: [Replacement],
  lines: [InvoiceLine],
) -> Bool {
  every id in settlement.invoices_to_check {
    any line in lines {
      line.invoice_id == id
        and line.unit_price != 0
        and line.ordered is none
        and any each in replacements {
          is_replaced_by(settlement, each) and is_during(each.day, line.days)
        }
    }
  }
}

pub spec fn lists_its_invoices_to_check(settlement: Settlement, books: Books) -> Bool {
  id = settlement.problem.product_id
  problems = problems_of(id, books)
  replacements = replacements_of(problems, books)
  lists_what_may_hide(settlement, problems, replacements, lines_of(id, books))
    and lists_no_other(settlement, replacements, lines_of(id, books))
}

// ## Credits

pub spec fn names(line: CreditLine, problem: Problem) -> Bool {
  is_during(problem.day, line.days)
    and (line.product_id is none or line.product_id == problem.product_id)
}

pub spec fn credited(finding: Finding) -> Int { finding.credits.sum(each => each.amount.units) }

pub spec fn credited_by(line: CreditLine, finding: Finding) -> Int {
  finding.credits.sum(each => if each.line == line { each.amount.units } else { 0 })
}

pub spec fn unmatched(line: CreditLine, all: [Unmatched]) -> Int {
  all.sum(each => if each.line == line { each.amount.units } else { 0 })
}

// A credit note may have the same line twice.
pub spec fn entered(line: CreditLine, lines: [CreditLine]) -> Int {
  lines.sum(each => if each == line { each.amount.units } else { 0 })
}

// Every cent of a credit line goes to one problem, or is listed as unmatched.
pub spec fn counts_credits_once(matches: Matches, lines: [CreditLine]) -> Bool {
  every line: CreditLine {
    matches.findings.sum(finding => credited_by(line, finding)) + unmatched(line, matches.unmatched)
      == entered(line, lines)
  }
}

// A problem only gets credits that name it, and no more than it's due. If it gets less, those that
// name it are used up.
pub spec fn is_credited_fairly(finding: Finding, matches: Matches) -> Bool {
  Finding { settlement, credits, .. } = finding
  (every credit in credits { credit.amount > 0 and names(credit.line, settlement.problem) })
    and credited(finding) <= due(settlement)
    and every rest in matches.unmatched {
      if names(rest.line, settlement.problem) { credited(finding) == due(settlement) }
    }
}

// ## Estimates

// Whether the unit goes into working out what the line left off.
pub spec fn is_in_order_of(
  line: InvoiceLine,
  unit: Unit,
  problems: [Problem],
  lines: [InvoiceLine],
) -> Bool {
  (line.ordered is not none and unit == line.ordered_unit) or any each in problems {
    is_only_on(line, each, lines) and (unit == each.unit or unit == each.ordered_unit)
  }
}

pub spec fn is_only_on(line: InvoiceLine, problem: Problem, lines: [InvoiceLine]) -> Bool {
  is_its_line(line, problem) and lines.count(other => is_its_line(other, problem)) == 1
}

// A free line's pieces don't matter if it only meets kilos.
pub spec fn free_unit(
  line: InvoiceLine,
  problems: [Problem],
  replacements: [Replacement],
  sizes: Sizes,
) -> Unit {
  is_by_weight =
    meets(line, true, problems, replacements) and not meets(line, false, problems, replacements)
  if is_by_weight { line.unit } else { billed_unit(line, problems, sizes) }
}

// Whether the problem's goods are compared with a quantity in this unit. The lists are the
// product's.
pub spec fn is_compared_with(
  settlement: Settlement,
  unit: Unit,
  problems: [Problem],
  replacements: [Replacement],
  lines: [InvoiceLine],
) -> Bool {
  Settlement { problem, sizes, .. } = settlement
  unit == problem.unit
    or (settlement.line is some(line)
      and (unit == billed_unit(line, problems, sizes)
        or (settlement.wait is none and is_in_order_of(line, unit, problems, lines))))
    or (any each in replacements { is_for(:noted(each), problem) and unit == each.unit })
    or any line in lines {
      is_for(:free(line), problem) and unit == free_unit(line, problems, replacements, sizes)
    }
}

// The kilos of a line that weighs it aren't compared with anything.
pub spec fn is_credited_in(settlement: Settlement, unit: Unit, lines: [CreditLine]) -> Bool {
  due(settlement) > 0 and any line in lines {
    names(line, settlement.problem)
      and line.quantity is not none
      and line.unit == unit
      and not (settlement.weighing is some(weighing) and weighing.credits.has(line))
  }
}

pub spec fn bears_on(settlement: Settlement, unit: Unit, books: Books) -> Bool {
  id = settlement.problem.product_id
  problems = problems_of(id, books)
  is_compared_with(
    settlement,
    unit,
    problems,
    replacements_of(problems, books),
    lines_of(id, books),
  ) or is_credited_in(settlement, unit, books.credit_lines)
}

// Two of the units that bear on the problem only convert by an average, or its weight is one.
pub spec fn relies_on_an_average(settlement: Settlement, books: Books) -> Bool {
  has_an_average_weight(settlement) or any a: Unit {
    any b: Unit {
      bears_on(settlement, a, books)
        and bears_on(settlement, b, books)
        and not settlement.sizes.is_exact(a, b)
    }
  }
}

// If a credit line may be for an estimate, then its rest and the other claims that it names are
// too.
pub spec fn share_their_marks(matches: Matches, lines: [CreditLine]) -> Bool {
  every finding in matches.findings {
    if finding.is_estimate and due(finding.settlement) > 0 {
      (every rest in matches.unmatched {
        if names(rest.line, finding.settlement.problem) { rest.is_estimate }
      })
        and every line in lines {
          every other in matches.findings {
            if names(line, finding.settlement.problem)
                and names(line, other.settlement.problem)
                and due(other.settlement) > 0 {
              other.is_estimate
            }
          }
        }
    }
  }
}

// ## The statement

pub spec fn owed(finding: Finding) -> Int {
  if finding.settlement.problem.is_written_off {
    0
  } else {
    due(finding.settlement) - credited(finding)
  }
}

pub spec fn shows(entry: Entry, finding: Finding) -> Bool {
  Settlement { problem, line, wait, invoices_to_check, .. } = finding.settlement
  is_unknown = has_no_figure_yet(finding.settlement)
  is_met = not is_unknown and credited(finding) == due(finding.settlement)
  entry.problem.value == problem
    and entry.charged?.unit_price == line?.unit_price
    and entry.charged?.unit == line?.unit
    and (entry.expected is none) == is_unknown
    and (entry.expected?.units else 0) == due(finding.settlement)
    and entry.credited.units == credited(finding)
    and entry.owed.units == owed(finding)
    and (entry.status == :owed) == (owed(finding) > 0)
    and (entry.status == :settled) == (is_met and invoices_to_check.is_empty())
    and (entry.status == :replacement_unchecked) == (is_met and not invoices_to_check.is_empty())
    and entry.invoices_to_check.size == invoices_to_check.size
    and (if wait == :billed_twice {
      entry.status == if problem.is_written_off { :written_off } else { :billed_twice }
    })
    and (every each in entry.matches {
      if each.replacement_id is some(id) {
        finding.settlement.made_good.any(part => part.source == :replacement(id))
      }
    })
    and entry.is_estimate == finding.is_estimate
    and every each in entry.matches { each.is_estimate == finding.is_estimate }
}

pub spec fn presents(statement: Statement, matches: Matches) -> Bool {
  statement.problems.size == matches.findings.size
    and (every at, entry in statement.problems { shows(entry, matches.findings[at]) })
    and statement.unmatched_credits.size == matches.unmatched.size
    and every at, each in statement.unmatched_credits {
      each.amount == matches.unmatched[at].amount
        and each.is_estimate == matches.unmatched[at].is_estimate
    }
}

pub spec fn adds_up(statement: Statement) -> Bool {
  statement.owed.units == statement.problems.sum(entry => entry.owed.units)
    and statement.is_estimate
      == statement.problems.any(entry => entry.is_estimate and entry.owed > 0)
    and every entry in statement.problems {
      entry.owed >= 0 and (entry.status == :owed) == (entry.owed > 0)
    }
}

// With what it has credited, the supplier is asked for no more than it charged for the problem's
// goods.
pub spec fn asks_no_more_than_was_charged(entry: Entry, books: Books) -> Bool {
  problem = entry.problem.value
  entry.owed == 0 or any product in books.products {
    product.id == problem.product_id and any line in books.invoice_lines {
      is_only_on(line, problem, books.invoice_lines)
        and is_within_its_charge(
          entry.owed.units + entry.credited.units,
          problem,
          line,
          problems_of(product.id, books),
          product.sizes,
        )
    }
  }
}

// A counted line's pieces go by weight, so `holds_its_claims` has the limit for those.
pub spec fn is_within_its_charge(
  cents: Int,
  problem: Problem,
  line: InvoiceLine,
  problems: [Problem],
  sizes: Sizes,
) -> Bool {
  goods = sizes.grains(problem.quantity, problem.unit)
  is_counted(line, problems, sizes)
    or cents * 100_000 * sizes.scale(line.unit) <= goods * line.unit_price.units
}

// A supplier that billed only the pieces that were kept isn't asked for anything, whatever they
// weighed. This is for a line with one problem, whose product is loaded once.
pub spec fn spares_an_honest_count(entry: Entry, books: Books) -> Bool {
  entry.owed == 0 or every line in books.invoice_lines {
    not counts_what_was_kept(line, entry.problem.value, books)
  }
}

pub spec fn counts_what_was_kept(line: InvoiceLine, problem: Problem, books: Books) -> Bool {
  is_its_line(line, problem)
    and books.problems.count(each => is_its_line(line, each)) == 1
    and books.products.count(each => each.id == problem.product_id) == 1
    and problem.unit == :piece
    and problem.ordered_unit == :piece
    and line.ordered_unit == :piece
    and line.pieces is some(pieces)
    and 1000 * pieces <= (line.ordered else problem.ordered).units - problem.quantity.units
}

// Nobody is told that a promise was met while its goods may have been charged for twice.
pub spec fn flags_a_second_charge(entry: Entry, books: Books) -> Bool {
  books.invoice_lines.count(line => is_its_line(line, entry.problem.value)) <= 1
    or entry.status == if entry.problem.value.is_written_off { :written_off } else { :billed_twice }
}

// Nobody is told that a problem is settled by a replacement that may have been billed.
pub spec fn is_settled_by_nothing_unchecked(entry: Entry, books: Books) -> Bool {
  problem = entry.problem.value
  problems = problems_of(problem.product_id, books)
  lines = lines_of(problem.product_id, books)
  replacements = replacements_of(problems, books)
  entry.status != :settled or any product in books.products {
    product.id == problem.product_id and every each in replacements {
      if is_for(:noted(each), problem) and entry.matches.any(way => way.replacement_id == each.id) {
        every line in lines {
          not may_hide(line, each, problems, replacements, lines, product.sizes)
        }
      }
    }
  }
}

// ## A reminder's short text

pub spec fn ends_in_total(text: [u8], amount: [u8], is_estimate: Bool) -> Bool {
  text.ends_with(
    ". Total : " + amount + if is_estimate { " HT (estimation). Merci." } else { " HT. Merci." }
  )
}
