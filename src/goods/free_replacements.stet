// Finds how much of each replacement that was noted at the door was free.
import time { Date }
import ../allocation { Link }
import ../books { InvoiceLine, Replacement }
import ../calendar { Days }
import ../rules
import ./free_line { FreeLine, are_the_free_lines, free_lines_of, free_range }
import ./history { History, Offer, is_offer_for }
import ./sharing { Goods, Portion, Shared, carries, given_from, given_to, is_shared, positions }
import ./smaller_invoices { Balance, are_extras_of, extra }

part proofs/free_replacements

// `free` has the part of each replacement that wasn't billed, and `unlisted` the part of that which
// is on no free line. `billed` links a line to each replacement of its days.
pub data Invoiced { free: List<Goods>, unlisted: List<Goods>, billed: List<Link> }

// The part of a replacement that's on free lines.
pub fn Invoiced.listed(self, at: Size) -> Int { @free[at].grains - @unlisted[at].grains }

// A replacement that was noted at the door may also be on an invoice. If it's there as a free line,
// the two are the same goods. If it's billed on top of the order, it wasn't free.
pub fn find_on_invoices(
  history: History,
  balances: [Balance?],
  free_lines: [FreeLine],
) -> Invoiced {
  proved require are_extras_of(history, balances)
  proved require are_the_free_lines(free_lines, history)
  claim is_found_in(result, history)
  claim fit_the_free_lines(result, history)

  replacements = history.replacements
  notes = replacements.map(each => free_line.note_of(each, history.sizes))
  listed = free_line.portions_for(notes, free_lines)
  extras = List.filled_by(history.lines.size, at => match balances[at] {
    some(balance) => Portion {
      goods: balance.over,
      takers: brought_on(history.lines[at].days, replacements),
    }
    none => Portion { goods: Goods { grains: 0 }, takers: [] }
  })

  brought = notes.map(each => each.goods)
  portions = listed + extras
  shared = sharing.share(portions, brought)
  var free = shared.lacking, billed = List<Link>()
  for at, link in shared.links {
    invariant free.size == replacements.size and every need, each in free {
      each.grains
        == shared.lacking[need].grains
          + given_to(need, shared.links[..at])
          - given_from(listed.size, need, shared.links[..at])
    }

    // The units that make an estimate stay as they were.
    invariant every need, each in free { identical(each.units, shared.lacking[need].units) }
    invariant every each in billed { came_on_its_days(each, history) }

    if link.offer < listed.size {
      free[link.need].grains += link.amount
    } else {
      billed.push(Link { ..link, offer: link.offer - listed.size })
    }
  }

  prove every at, each in replacements {
    given_from(listed.size, at, shared.links) <= billed_on(each.day, history)
  } by {
    billed_at_most(history, portions, listed.size, brought, shared, at)
  }

  prove every at, each in replacements {
    given_to(at, shared.links) - given_from(listed.size, at, shared.links)
      <= listed_on(each.day, history.lines, history)
  } by {
    free_at_most(history, free_lines_of(history), portions, brought, shared, at)
  }

  Invoiced { free, unlisted: shared.lacking, billed }
}

fn brought_on(days: Days, replacements: [Replacement]) -> List<Size> {
  positions(replacements, replacement => days.has(replacement.day))
}

pub fn offers_of(history: History, free: [Goods]) -> List<Offer> {
  proved require keeps_replacements_free(free, history)
  proved require every at, each in history.replacements { free[at].units.has(each.unit) }
  claim offer_the_replacements(result, history)
  claim carry_the_replacements_units(result, history)
  claim every offer in result {
    every need in offer.portion.takers { was_replaced(need, history) }
  }

  List.filled_by(free.size, at => offer_of(history, at, free[at]))
}

pub fn offer_of(history: History, at: Size, goods: Goods) -> Offer {
  claim every need in result.portion.takers { was_replaced(need, history) }

  Replacement { id, problem_id, .. } = history.replacements[at]
  takers = positions(history.problems, problem => problem.id == problem_id)
  Offer { source: :replacement(id), portion: Portion { goods, takers } }
}
