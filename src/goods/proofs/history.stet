// The terms and lemmas of history.stet.
part of history

pub spec fn is_of_one_product(history: History) -> Bool {
  every problem in history.problems {
    (every other in history.problems { other.product_id == problem.product_id })
      and every line in history.lines { line.product_id == problem.product_id }
  }
}

// The offer is in the paper's name, is at least this large, and may go to this problem but to none
// that the paper isn't for.
pub spec fn is_offer_for(
  offer: Offer,
  paper: Paper,
  least: Int,
  need: Size,
  problems: [Problem],
) -> Bool {
  offer.source == rules.source_of(paper)
    and offer.portion.goods.grains >= least
    and offer.portion.takers.has(need)
    and every at in offer.portion.takers {
      at < problems.size and rules.is_for(paper, problems[at])
    }
}

pub spec fn is_untouched(need: Int, history: History, billings: [Billing]) -> Bool {
  0 <= need < billings.size
    and need < history.problems.size
    and billings[need] is :charged(at)
    and at < history.lines.size
    and rules.bills_in_full(history.lines[at], history.problems, history.sizes)
    and rules.nothing_came(
      history.problems[need],
      history.lines[at],
      history.replacements,
      history.lines,
    )
}

pub spec fn spare_the_untouched(offers: [Offer], history: History, billings: [Billing]) -> Bool {
  every offer in offers {
    every need in offer.portion.takers {
      offer.portion.most() == 0 or not is_untouched(need, history, billings)
    }
  }
}
