// Shares goods among the needs that they may be for, and keeps track of the units that each share
// rests on.
import ../allocation { Allocation, Amount, Link, Marks, Rate, Rates }
import ../units { Pieces, Quantity, Sizes, Unit }

part proofs/sharing

// `units` has the unit of every quantity that this one was worked out from.
pub data Goods { grains: Amount, units: Set<Unit> = Set() }

pub fn Goods.of(sizes: Sizes, quantity: Quantity, unit: Unit) -> Goods {
  Goods { grains: sizes.grains(quantity, unit), units: Set.of([unit]) }
}

pub fn Goods.counted(sizes: Sizes, pieces: Pieces) -> Goods {
  Goods { grains: sizes.grains_in(pieces), units: Set.of([Unit.piece]) }
}

// Goods, and the positions of the needs that they may go to, with the likeliest first. A taker that
// has one of the `rates` gets more for each grain, but all of them together get no more than the
// goods and the `margin`.
pub data Portion {
  goods: Goods,
  takers: List<Size>,
  rates: Map<Size, Rate> = Map(),
  margin: Amount = 0,
}

// What it would make up for, if this taker got all of it.
fn Portion.all_for(self, taker: Size) -> Int? {
  rate = @rates.get(taker) else return @goods.grains
  @goods.grains.mul_div(rate.gives, rate.per, :half_up)
}

// `links` has what was given, `left` the rest of each portion, and `lacking` the rest of each need.
pub data Shared { links: List<Link>, left: List<Goods>, lacking: List<Goods> }

pub fn share(portions: [Portion], needs: [Goods]) -> Shared {
  claim is_shared(result, portions, needs)
  claim passes_units_on(result, portions, needs)

  share_by(portions, needs, deal => deal.round(deal.needs))
}

// `deal_out` suggests who gets what. Its deal is then replayed, and whatever it missed is given
// out, so the claims hold whatever it does.
pub fn share_by(portions: [Portion], needs: [Goods], deal_out: fn(edit Deal)) -> Shared {
  claim is_shared(result, portions, needs)
  claim passes_units_on(result, portions, needs)

  links = links_of(portions, needs)
  var deal = Deal(links, portions, needs)
  deal_out(edit deal)

  totals = deal.totals()
  dealt = List.filled_by(links.size, at => Link { ..links[at], amount: deal.links[at].amount })
  offers = List.filled_by(portions.size, at => {
    Portion { goods, margin, .. } = portions[at]
    Goods { ..goods, grains: totals[at].clamp(goods.grains, goods.grains + margin) }
  })

  share_along(dealt, offers, needs)
}

pub fn links_of(portions: [Portion], needs: [Goods]) -> List<Link> {
  claim are_links_of(result, portions)

  var links = List<Link>()
  for offer, portion in portions {
    // The very same quantity is likelier still.
    takers = portion.takers.sorted_by(at => portion.all_for(at) != needs[at].grains)
    links.append(takers.map(need => Link { offer, need }))
  }

  links
}

pub fn share_along(links: [Link], offers: [Goods], needs: [Goods]) -> Shared {
  claim is_shared_along(result, links, offers, needs)
  claim every at, offer in offers {
    every unit in offer.units { result.left[at].units.has(unit) }
  }

  claim every at, need in needs {
    every unit in need.units { result.lacking[at].units.has(unit) }
  }

  claim every link in links {
    identical(result.left[link.offer].units, result.lacking[link.need].units)
  }

  given =
    allocation.allocate(offers.map(each => each.grains), needs.map(each => each.grains), links)
  marks = allocation.spread(
    Marks { offers: offers.map(each => each.units), needs: needs.map(each => each.units) },
    links,
  )
  Shared {
    links: given.links,
    left: List.filled_by(offers.size, at => Goods {
      grains: given.left[at],
      units: marks.offers[at],
    }),
    lacking: List.filled_by(needs.size, at => Goods {
      grains: given.lacking[at],
      units: marks.needs[at],
    }),
  }
}

pub fn positions<T>(items: [T], is_wanted: fn(T) -> Bool) -> List<Size> {
  claim every at: Size { result.has(at) == (at < items.size and is_wanted(items[at])) }
  claim every at in 1..result.size { result[at - 1] < result[at] }

  var found = List<Size>()
  for at, item in items {
    if is_wanted(item) { found.push(at) }
  }

  found
}

// ## Dealing in rounds
// Nothing here is proved, since a deal is only a suggestion.

// `links` has what's been given so far, and `left` the rest of each portion.
pub data Deal { needs: List<Amount>, links: List<Link>, left: List<Amount>, rates: Rates }

// Goods of a need that had better stay open.
pub data Room { need: Size, goods: Amount }

fn Deal.new(links: [Link], portions: [Portion], needs: [Goods]) -> Deal {
  var rates: Rates = Map()
  for offer, portion in portions {
    for need, rate in portion.rates { rates[(offer, need)] = rate }
  }

  Deal {
    needs: needs.map(each => each.grains),
    links,
    left: portions.map(each => each.goods.grains),
    rates,
  }
}

// What each need has been given.
pub fn Deal.given(self) -> List<Amount> {
  var given = List<Amount>.filled(@needs.size, 0)
  for link in @links { given[link.need] += link.amount }
  given
}

// What each portion comes to, at the rates that it's been given at.
fn Deal.totals(self) -> List<Amount> {
  var totals = copy @left
  for link in @links { totals[link.offer] += link.amount }
  totals
}

// Meets each need up to its limit, as far as it can, from where the last round left off. Goods then
// move to other needs to make the `rooms`, in their order. The `barred` links, by position, are
// left out.
pub fn Deal.round(edit self, limits: [Amount], rooms: [Room] = [], barred: Set<Size> = Set()) {
  given = @given()
  var trial = Allocation {
    links: replace(edit @links, []),
    left: replace(edit @left, []),
    lacking: List<Amount>.filled_by(limits.size, at => limits[at] - given[at]),
  }

  (link_count, portion_count) = (trial.links.size, trial.left.size)
  for room in rooms {
    trial.links.push(Link { offer: trial.left.size, need: room.need })
    trial.left.push(room.goods)
  }

  Allocation { links, left, .. } = take allocation.search_from(trial, @rates, barred)
  (@links, @left) = (links, left)
  @links.truncate(link_count)
  @left.truncate(portion_count)
}
