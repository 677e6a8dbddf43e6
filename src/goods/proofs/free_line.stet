// The terms and lemmas of free_line.stet.
part of free_line

pub spec fn free_range(line: InvoiceLine, history: History) -> (Int, Int) {
  rules.free_range(line, history.problems, history.replacements, history.sizes)
}

pub spec fn free_unit(line: InvoiceLine, history: History) -> Unit {
  rules.free_unit(line, history.problems, history.replacements, history.sizes)
}

pub spec fn free_lines_of(history: History) -> [InvoiceLine] {
  history.lines.filter(line => line.unit_price == 0)
}

// An order of the line's own days is compared with just what the line is judged to have billed.
spec fn is_measured(free: FreeLine, history: History) -> Bool {
  (min(free.against_kilos, free.against_others), max(free.against_kilos, free.against_others))
      == free_range(free.line, history)
    and free.units.has(free_unit(free.line, history))
    and every each in history.problems {
      if rules.is_during(each.day, free.line.days) {
        free.against(each.ordered_unit) == rules.billed(free.line, history.problems, history.sizes)
      }
    }
}

pub spec fn are_the_free_lines(free_lines: [FreeLine], history: History) -> Bool {
  free_lines.size == free_lines_of(history).size and every at, free in free_lines {
    free.line == free_lines_of(history)[at] and is_measured(free, history)
  }
}

spec fn is_offered_to(notes: [DoorNote], portion: Portion, free: FreeLine) -> Bool {
  portion.goods.grains == min(free.against_kilos, free.against_others)
    and portion.most() == max(free.against_kilos, free.against_others)
    and identical(portion.goods.units, free.units)
    and every at in portion.takers {
      at < notes.size and rules.is_during(notes[at].day, free.line.days)
    }
}

pub spec fn least_unnoted(line: InvoiceLine, history: History) -> Int {
  rules.kept_unnoted(line, history.lines, history.problems, history.replacements, history.sizes)
}

spec fn keeps_free_lines(unnoted: [Goods], free_lines: [FreeLine], history: History) -> Bool {
  unnoted.size == free_lines.size and every at, free in free_lines {
    unnoted[at].grains >= least_unnoted(free.line, history)
      and unnoted[at].units.has(free_unit(free.line, history))
  }
}

spec fn sent_back_during(days: Days, refusals: [Problem], history: History) -> Int {
  refusals.sum(each => rules.sent_back(each, days, history.lines, history.problems, history.sizes))
}

spec fn noted_during(days: Days, notes: [DoorNote]) -> Int {
  notes.sum(each => if rules.is_during(each.day, days) { each.goods.grains } else { 0 })
}

proof fn noted_at_most(
  days: Days,
  notes: [DoorNote],
  portions: [Portion],
  shared: Shared,
  offer: Size,
) {
  require offer < portions.size, is_shared(shared, portions, notes.map(each => each.goods))
  require every at in portions[offer].takers {
    at < notes.size and rules.is_during(notes[at].day, days)
  }

  claim given_by(offer, shared.links) <= noted_during(days, notes)

  prove every end in 0..notes.size + 1 {
    shared.links.sum(link => if link.offer == offer and link.need < end { link.amount } else { 0 })
      <= noted_during(days, notes[..end])
  }
}

spec fn is_free_offer(offer: Offer, line: InvoiceLine, history: History) -> Bool {
  least = least_unnoted(line, history)
  every need, problem in history.problems {
    if rules.is_for(:free(line), problem) {
      is_offer_for(offer, :free(line), least, Size(need), history.problems)
    }
  }
}

pub spec fn offer_the_free_lines(offers: [Offer], history: History) -> Bool {
  every need, problem in history.problems {
    every line in history.lines {
      if rules.is_for(:free(line), problem) {
        least = least_unnoted(line, history)
        any offer in offers {
          is_offer_for(offer, :free(line), least, Size(need), history.problems)
        }
      }
    }
  }
}

pub spec fn carry_the_free_lines_units(offers: [Offer], history: History) -> Bool {
  every need, problem in history.problems {
    every line in history.lines {
      if rules.is_for(:free(line), problem) {
        any offer in offers { carries(offer.portion, free_unit(line, history), need) }
      }
    }
  }
}

// Each of their takers is a problem that some free line may be for.
pub spec fn are_for_free_lines(offers: [Offer], history: History) -> Bool {
  every offer in offers {
    every need in offer.portion.takers {
      need < history.problems.size
        and any line in history.lines { rules.is_for(:free(line), history.problems[need]) }
    }
  }
}

spec fn is_the_offer_of(offer: Offer, line: InvoiceLine, history: History) -> Bool {
  offer.source == :free_line(line.invoice_id)
    and offer.portion.goods.grains >= least_unnoted(line, history)
    and offer.portion.goods.units.has(free_unit(line, history))
    and every at: Size {
      offer.portion.takers.has(at)
        == (at < history.problems.size and rules.is_in_reach(history.problems[at], line.days))
    }
}

proof fn each_line_is_offered(offers: [Offer], history: History) {
  spec lines = free_lines_of(history)

  require is_of_one_product(history), offers.size == lines.size
  require every at, line in lines { is_the_offer_of(offers[at], line, history) }

  claim offer_the_free_lines(offers, history), carry_the_free_lines_units(offers, history)
  claim are_for_free_lines(offers, history)

  prove every at, line in lines {
    history.lines.has(line) and line.unit_price == 0 and is_free_offer(offers[at], line, history)
  }

  prove every line in history.lines {
    if line.unit_price == 0 {
      any offer in offers { is_the_offer_of(offer, line, history) }
    }
  }
}
