// Finds what became of each of a supplier's problems: first its goods, and then the credit that's
// due for the rest.
import ./allocation { Amount, Link, Marks }
import ./books { Books, CreditLine }
import ./goods { History, Settlement }
import ./money { Euros }

pub data Credited { credit_note_id: Int, amount: Euros }

pub data Finding { settlement: Settlement, credits: List<Credited>, is_estimate: Bool }

pub fn Finding.credited(self) -> Euros { @credits.sum(credit => credit.amount) }

// This is none while it isn't known what credit is due.
pub fn Finding.unpaid(self) -> Euros? { (try @settlement.expected()) - @credited() }

// The part of a credit line that no problem accounts for.
pub data Unmatched { line: CreditLine, amount: Euros, is_estimate: Bool }

// The findings are in order of their days.
pub data Matches { findings: List<Finding>, unmatched: List<Unmatched> }

type Mark = estimate

pub fn match_up(books: Books) -> Matches {
  // A line that says more about what it's for chooses first.
  lines = books.credit_lines.sorted_by(
    line => (
      line.product_id is none,
      line.quantity is none,
      line.days.last,
      -line.days.first.day_number(),
    )
  )
  settlements = settle_goods(books, lines)
  offers = lines.map(line => Amount(line.amount.units))
  needs = settlements.map(each => Amount(each.expected()?.units else 0))
  links = credit_links(lines, settlements, needs)
  shared = allocation.allocate(offers, needs, links)

  own_marks =
    settlements.map(each => if each.is_estimate { Set.of([Mark.estimate]) } else { Set() })
  marks = allocation.spread(Marks { offers: lines.map(_ => Set<Mark>()), needs: own_marks }, links)

  var findings = List.filled_by(settlements.size, at => Finding {
    settlement: settlements[at],
    credits: [],
    is_estimate: marks.needs[at].has(:estimate),
  })

  for link in shared.links {
    if link.amount == 0 { continue }
    credit_note_id = lines[link.offer].credit_note_id
    findings[link.need].credits.push(Credited { credit_note_id, amount: Euros.units(link.amount) })
  }

  var unmatched = List<Unmatched>()
  for at, left in shared.left {
    if left == 0 { continue }
    is_estimate = marks.offers[at].has(:estimate)
    unmatched.push(Unmatched { line: lines[at], amount: Euros.units(left), is_estimate })
  }

  Matches { findings, unmatched }
}

fn settle_goods(books: Books, credit_lines: [CreditLine]) -> List<Settlement> {
  problems = books.problems.sorted_by(each => (each.day, each.id)).group_by(each => each.product_id)
  lines = books.invoice_lines.group_by(line => line.product_id)
  var settlements = List<Settlement>()
  for product in books.products {
    own_problems = problems.get(product.id) else continue
    ids = Set.of(own_problems.map(problem => problem.id))
    settlements.append(goods.settle(History {
      sizes: product.sizes,
      problems: own_problems,
      replacements: books.replacements.filter(each => ids.has(each.problem_id)),
      invoices: books.invoices,
      lines: lines.get(product.id) else [],
      credit_lines,
    }))
  }

  settlements.sort_by(each => (each.problem.day, each.problem.id))
  settlements
}

// Links each line to the problems that it may pay for: one of that very amount, and then the
// oldest.
fn credit_links(lines: [CreditLine], settlements: [Settlement], needs: [Amount]) -> List<Link> {
  var links = List<Link>()
  for offer, line in lines {
    var own = List<Link>()
    for need, settlement in settlements {
      // An estimate of nothing might have been something, so it still affects the others' shares.
      if line.covers(settlement.problem) and (needs[need] > 0 or settlement.is_estimate) {
        earmarks = settlement.earmarks.filter(earmark => earmark.line == offer)
        own.push(Link { offer, need, amount: earmarks.sum(earmark => earmark.amount).units })
      }
    }

    links.append(own.sorted_by(link => needs[link.need] != line.amount.units))
  }

  links
}
