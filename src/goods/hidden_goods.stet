// Finds the goods that a billed replacement hides. A supplier may leave goods off and bill their
// replacement. That makes the later line larger, which can hide that it left other goods off, or
// that another replacement was free. So a replacement that its problem doesn't need is taken to be
// billed, in place of goods that only seemed to be.
import ../allocation { Amount, Link }
import ../billing { Billing }
import ./free_replacements { Invoiced, came_on_its_days }
import ./history { History, Offer, is_untouched, shortfalls }
import ./sharing { Goods, Portion }
import ./smaller_invoices { Balance, are_read_from }

part proofs/hidden_goods

// The goods that a line seems to have billed, and may not have if it billed one of `replacements`.
data Suspects { replacements: List<Size>, offers: List<Offer> }

pub fn suspects_of(
  history: History,
  billings: [Billing],
  balances: [Balance?],
  invoiced: Invoiced,
) -> List<Suspects> {
  proved require are_read_from(history, billings, balances)
  proved require every link in invoiced.billed { came_on_its_days(link, history) }
  claim every each in result {
    every offer in each.offers { follows_a_replacement(offer, history, billings) }
  }

  needs = shortfalls(history)
  var all = List<Suspects>()
  for at, links in invoiced.billed.group_by(link => link.offer) {
    invariant every each in all {
      every offer in each.offers { follows_a_replacement(offer, history, billings) }
    }

    prove links[0].offer == at and came_on_its_days(links[0], history)
    balance = balances[at] else panic("only a line whose order is known bills a replacement")

    // A line can't have left off more than was short on its days.
    unlisted = links.sum(link => i128(invoiced.unlisted[link.need].grains))
    most = balance.problems.sum(need => needs[need].grains)
    short = Portion {
      goods: Goods { grains: Amount(min(unlisted, most)) },
      takers: balance.problems,
    }

    others = links.map(link => free_replacements.offer_of(history, link.need, Goods {
      grains: link.amount,
    }))

    all.push(Suspects {
      replacements: links.map(link => link.need),
      offers: [Offer { source: :left_off(history.lines[at].invoice_id), portion: short }] + others,
    })
  }

  all
}

// In a trial, each line's bill is a need that its suspects start by filling. Returns the part of
// each that a spare replacement then pushes out, toward a problem that lacks it.
pub fn find_hidden(
  history: History,
  suspects: [Suspects],
  left_off: [Offer],
  replaced: [Offer],
) -> List<Offer> {
  claim every offer in result {
    any each in suspects {
      any other in each.offers { offer.portion.takers == other.portion.takers }
    }
  }

  var hidden = suspects.flat_map(each => each.offers)
  if hidden.is_empty() { return hidden }

  var needs = shortfalls(history)
  portions = (hidden + left_off + replaced).map(offer => offer.portion)
  var links = sharing.links_of(portions, needs), in_bills = List<Size>()
  for each in suspects {
    for offer in each.offers {
      in_bills.push(links.size)
      links.push(Link {
        offer: in_bills.size - 1,
        need: needs.size,
        amount: offer.portion.goods.grains,
      })
    }

    for at in each.replacements {
      links.push(Link { offer: hidden.size + left_off.size + at, need: needs.size })
    }

    needs.push(Goods { grains: each.offers.sum(offer => offer.portion.goods.grains) })
  }

  trial = sharing.share_along(links, portions.map(portion => portion.goods), needs)
  for at, edit offer in hidden {
    offer.portion.goods.grains -= trial.links[in_bills[at]].amount
    offer.portion.goods.units = trial.left[at].units
  }

  hidden
}
