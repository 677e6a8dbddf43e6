// The terms and lemmas of free_replacements.stet.
part of free_replacements

pub spec fn billed_on(day: Date, history: History) -> Int {
  rules.billed_on(day, history.lines, history.problems, history.replacements, history.sizes)
}

pub spec fn listed_on(day: Date, lines: [InvoiceLine], history: History) -> Int {
  rules.listed_on(day, lines, history.problems, history.replacements, history.sizes)
}

spec fn keeps_replacements_free(free: [Goods], history: History) -> Bool {
  free.size == history.replacements.size and every at, each in history.replacements {
    free[at].grains >= history.sizes.grains(each.quantity, each.unit) - billed_on(each.day, history)
  }
}

pub spec fn came_on_its_days(link: Link, history: History) -> Bool {
  link.offer < history.lines.size
    and link.need < history.replacements.size
    and rules.is_during(history.replacements[link.need].day, history.lines[link.offer].days)
}

pub spec fn is_found_in(invoiced: Invoiced, history: History) -> Bool {
  keeps_replacements_free(invoiced.free, history)
    and (every at, each in history.replacements { invoiced.free[at].units.has(each.unit) })
    and every link in invoiced.billed { came_on_its_days(link, history) }
}

pub spec fn fit_the_free_lines(invoiced: Invoiced, history: History) -> Bool {
  invoiced.free.size == history.replacements.size
    and invoiced.unlisted.size == history.replacements.size
    and every at, each in history.replacements {
      invoiced.free[at].grains - invoiced.unlisted[at].grains
        <= listed_on(each.day, history.lines, history)
    }
}

proof fn billed_at_most(
  history: History,
  portions: [Portion],
  first: Size,
  brought: [Goods],
  shared: Shared,
  need: Size,
) {
  require need < history.replacements.size, portions.size == first + history.lines.size
  require is_shared(shared, portions, brought)

  spec day = history.replacements[need].day

  require every at, line in history.lines {
    if portions[first + at].takers.has(need) {
      line.unit_price != 0
        and rules.is_during(day, line.days)
        and portions[first + at].most() <= extra(line, history)
    }
  }

  claim given_from(first, need, shared.links) <= billed_on(day, history)

  prove every end in 0..history.lines.size + 1 {
    shared.links.sum(link => if first <= link.offer < first + end and link.need == need {
      link.amount
    } else {
      0
    })
      <= rules.billed_on(
        day,
        history.lines[..end],
        history.problems,
        history.replacements,
        history.sizes,
      )
  }
}

proof fn free_at_most(
  history: History,
  free_lines: [InvoiceLine],
  portions: [Portion],
  brought: [Goods],
  shared: Shared,
  need: Size,
) {
  require need < history.replacements.size, portions.size >= free_lines.size
  require free_lines == history.lines.filter(line => line.unit_price == 0)
  require is_shared(shared, portions, brought)

  spec day = history.replacements[need].day

  require every at, line in free_lines {
    portions[at].most() == free_range(line, history).1
      and if portions[at].takers.has(need) { rules.is_during(day, line.days) }
  }

  claim given_to(need, shared.links) - given_from(free_lines.size, need, shared.links)
    <= listed_on(day, history.lines, history)

  prove every at, line in free_lines {
    shared.links.sum(link => if link.offer == at and link.need == need { link.amount } else { 0 })
      <= if line.unit_price == 0 and rules.is_during(day, line.days) {
        free_range(line, history).1
      } else {
        0
      }
  }

  prove listed_on(day, free_lines, history) == listed_on(day, history.lines, history)
  prove every end in 0..free_lines.size + 1 {
    shared.links.sum(link => if link.offer < end and link.need == need { link.amount } else { 0 })
      <= listed_on(day, free_lines[..end], history)
  }
}

spec fn was_replaced(need: Int, history: History) -> Bool {
  0 <= need < history.problems.size
    and any each in history.replacements { rules.is_for(:noted(each), history.problems[need]) }
}

pub spec fn offer_the_replacements(offers: [Offer], history: History) -> Bool {
  every need, problem in history.problems {
    every each in history.replacements {
      if rules.is_for(:noted(each), problem) {
        least = history.sizes.grains(each.quantity, each.unit) - billed_on(each.day, history)
        any offer in offers {
          is_offer_for(offer, :noted(each), least, Size(need), history.problems)
        }
      }
    }
  }
}

pub spec fn carry_the_replacements_units(offers: [Offer], history: History) -> Bool {
  every need, problem in history.problems {
    every each in history.replacements {
      if rules.is_for(:noted(each), problem) {
        any offer in offers { carries(offer.portion, each.unit, need) }
      }
    }
  }
}
