// Finds what became of each of a supplier's problems: first its goods, and then the credit that's
// due for the rest.
import ./allocation { Amount, Link, Marks }
import ./billing
import ./books { Books, CreditLine }
import ./goods { History, Prospect, Settlement }
import ./money { Euros }
import ./units { Grains }

pub data Credited { credit_note_id: Int, amount: Euros }

pub data Finding { settlement: Settlement, credits: List<Credited>, is_estimate: Bool }

pub fn Finding.credited(self) -> Euros { @credits.sum(credit => credit.amount) }

// This is none while it isn't known what credit is due.
pub fn Finding.unpaid(self) -> Euros? { (try @settlement.expected()) - @credited() }

// The part of a credit line that no problem accounts for.
pub data Unmatched { line: CreditLine, amount: Euros, is_estimate: Bool }

// The findings are in order of their days.
pub data Matches { findings: List<Finding>, unmatched: List<Unmatched> }

pub fn match_up(books: Books) -> Matches {
  // A line that says more about what it's for chooses first.
  lines = books.credit_lines.sorted_by(
    line => (
      line.product_id is none,
      line.quantity is none,
      line.days.last,
      -line.days.first.day_number(),
    )
  )
  plan = plan_credits(lines, settle_goods(books, lines, Map()))
  settlements = settle_goods(books, lines, plan.credits)
  needs = settlements.map(each => Amount(each.expected()?.units else 0))
  shared = allocation.allocate(cents_of(lines), needs, credit_links(lines, settlements, needs))

  var findings = List.filled_by(settlements.size, at => Finding {
    settlement: settlements[at],
    credits: [],
    is_estimate: plan.marks.needs[at].has(:estimate),
  })

  for link in shared.links {
    if link.amount == 0 { continue }
    credit_note_id = lines[link.offer].credit_note_id
    findings[link.need].credits.push(Credited { credit_note_id, amount: Euros.units(link.amount) })
  }

  var unmatched = List<Unmatched>()
  for at, left in shared.left {
    if left == 0 { continue }
    is_estimate = plan.marks.offers[at].has(:estimate)
    unmatched.push(Unmatched { line: lines[at], amount: Euros.units(left), is_estimate })
  }

  Matches { findings, unmatched }
}

fn settle_goods(
  books: Books,
  credit_lines: [CreditLine],
  planned: Map<Int, Prospect>,
) -> List<Settlement> {
  problems = books.problems.sorted_by(each => (each.day, each.id)).group_by(each => each.product_id)
  lines = books.invoice_lines.group_by(line => line.product_id)
  var settlements = List<Settlement>()
  for product in books.products {
    own_problems = problems.get(product.id) else continue
    ids = Set.of(own_problems.map(problem => problem.id))
    settlements.append(
      goods.settle(
        History {
          sizes: product.sizes,
          problems: own_problems,
          replacements: books.replacements.filter(each => ids.has(each.problem_id)),
          invoices: books.invoices,
          lines: lines.get(product.id) else [],
          credit_lines,
        },
        planned,
      )
    )
  }

  settlements.sort_by(each => (each.problem.day, each.problem.id))
  settlements
}

// Links each line to the problems that it may pay for: one of that very amount, and then the
// oldest.
fn credit_links(lines: [CreditLine], settlements: [Settlement], needs: [Amount]) -> List<Link> {
  var links = List<Link>()
  for offer, line in lines {
    var own = List<Link>()
    for need, settlement in settlements {
      if line.covers(settlement.problem) and settlement.may_be_credited() {
        earmarks = settlement.earmarks.filter(earmark => earmark.line == offer)
        own.push(Link { offer, need, amount: earmarks.sum(earmark => earmark.amount).units })
      }
    }

    links.append(own.sorted_by(link => needs[link.need] != line.amount.units))
  }

  links
}

fn cents_of(lines: [CreditLine]) -> List<Amount> { lines.map(line => Amount(line.amount.units)) }

// ## Making room for credits
// If a line for the week is two kilos smaller, that could be Monday's shortage or Wednesday's. If
// Monday's was credited, it must be Wednesday's. So credits are first shared in a trial where such
// goods may move. It's in money, since a credit may span several prices and products. A free line
// keeps its value there even if it moves to another price, so a credit that's left over may yet
// fit.

type Mark = estimate

// `credits` is by problem id. `marks` has each credit line and problem that an estimate can affect.
data Plan { credits: Map<Int, Prospect>, marks: Marks<Mark> }

fn plan_credits(lines: [CreditLine], drafts: [Settlement]) -> Plan {
  var offers = List<Amount>(), needs = List<Amount>(), links = List<Link>()
  var offer_positions = Map<(Int, Size), Size>()
  for need, draft in drafts {
    needs.push(cents_for(draft.open() + draft.movable.sum(each => each.goods), draft))
    for movable in draft.movable {
      offer = offer_positions.get_or_insert((draft.problem.product_id, movable.offer), offers.size)
      offers.grow_to(offer + 1, 0)
      amount = cents_for(movable.goods, draft)
      offers[offer] += amount
      links.push(Link { offer, need, amount })
    }
  }

  first_credit = offers.size
  offers.append(cents_of(lines))
  for link in credit_links(lines, drafts, needs) {
    // The drafts' earmarks are left out, since they assume that nothing moves.
    links.push(Link { offer: first_credit + link.offer, need: link.need })
  }

  trial = allocation.allocate(offers, needs, links)
  var credits = Map<Int, Prospect>()
  for link in trial.links {
    if link.offer < first_credit { continue }
    (given, left) = (link.amount, trial.left[link.offer])
    if given == 0 and left == 0 { continue }
    edit prospect = credits.get_or_insert(drafts[link.need].problem.id, Prospect {})
    prospect.likely += Euros.units(given)
    prospect.spare = Euros.units(min(prospect.spare.units + left, needs[link.need]))
  }

  own = drafts.map(each => if each.is_estimate { Set.of([Mark.estimate]) } else { Set() })
  marks = allocation.spread(Marks { offers: offers.map(_ => Set<Mark>()), needs: own }, links)
  Plan { credits, marks: Marks { offers: marks.offers[first_credit..], needs: marks.needs } }
}

fn cents_for(grains: Grains, draft: Settlement) -> Amount {
  billing.value_of(grains, draft.sizes, draft.line else return 0).units
}
