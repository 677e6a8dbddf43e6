// Shares goods among the needs that they may be for, and keeps track of the units that each share
// rests on.
import ../allocation { Amount, Link, Marks, Rate, Rates }
import ../dealing { Deal }
import ../units { Grains, Pieces, Quantity, Sizes, Unit }

part proofs/sharing

// `units` has the unit of every quantity that this one was worked out from. Goods that have
// `measures` are part of a free line, and their `grains` are by the smaller of those.
pub data Goods { grains: Amount, units: Set<Unit> = Set(), measures: Measures? = none }

// What a whole free line counts for against kilos, and against other units.
pub data Measures { weight: Grains, count: Grains }

// They never make up for more than this.
pub fn Goods.most(self) -> Amount {
  both = @measures else return @grains
  max(@grains, max(both.weight, both.count))
}

fn Goods.rate_for(self, need: Goods) -> Rate? {
  Measures { weight, count } = try @measures
  Rate { gives: if need.units.has(:kilo) { weight } else { count }, per: min(weight, count) }
}

// Whether they're the very quantity that's needed.
fn Goods.are_just(self, need: Goods) -> Bool {
  rate = @rate_for(need) else return @grains == need.grains
  @grains.mul_div(rate.gives, rate.per, :half_up) == need.grains
}

pub fn Goods.of(sizes: Sizes, quantity: Quantity, unit: Unit) -> Goods {
  Goods { grains: sizes.grains(quantity, unit), units: Set.of([unit]) }
}

pub fn Goods.counted(sizes: Sizes, pieces: Pieces) -> Goods {
  Goods { grains: sizes.grains_in(pieces), units: Set.of([Unit.piece]) }
}

// Goods, and the positions of the needs that they may go to, with the likeliest first.
pub data Portion { goods: Goods, takers: List<Size> }

pub data Shared { links: List<Link>, left: List<Goods>, lacking: List<Goods> }

pub fn share(portions: [Portion], needs: [Goods]) -> Shared {
  claim is_shared(result, portions, needs)
  claim passes_units_on(result, portions, needs)

  (links, offers) = (links_of(portions, needs), portions.map(portion => portion.goods))
  if offers.all(each => each.measures is none) { return share_along(links, offers, needs) }
  var deal = new_deal(links, portions, needs)
  deal.round(needs.map(each => each.grains))
  follow(deal, links, portions, needs)
}

pub fn new_deal(links: [Link], portions: [Portion], needs: [Goods]) -> Deal {
  var rates: Rates = Map()
  for link in links {
    rates[(link.offer, link.need)] =
      portions[link.offer].goods.rate_for(needs[link.need]) else continue
  }

  Deal { links, left: portions.map(each => each.goods.grains), rates }
}

// Shares the portions as they were dealt. The claims hold whatever the deal says.
pub fn follow(deal: Deal, links: [Link], portions: [Portion], needs: [Goods]) -> Shared {
  proved require are_links_of(links, portions)
  claim is_shared(result, portions, needs)
  claim passes_units_on(result, portions, needs)

  totals = deal.totals()
  dealt = List.filled_by(links.size, at => Link { ..links[at], amount: deal.links[at].amount })
  offers = List.filled_by(portions.size, at => {
    goods = portions[at].goods
    Goods { ..goods, grains: totals[at].clamp(goods.grains, goods.most()) }
  })

  share_along(dealt, offers, needs)
}

pub fn links_of(portions: [Portion], needs: [Goods]) -> List<Link> {
  claim are_links_of(result, portions)

  var links = List<Link>()
  for offer, portion in portions {
    // The very same quantity is likelier still.
    takers = portion.takers.sorted_by(at => not portion.goods.are_just(needs[at]))
    links.append(takers.map(need => Link { offer, need }))
  }

  links
}

pub fn share_along(links: [Link], offers: [Goods], needs: [Goods]) -> Shared {
  claim is_shared_along(result, links, offers, needs)
  claim every at, offer in offers {
    every unit in offer.units { result.left[at].units.has(unit) }
  }

  claim every at, need in needs {
    every unit in need.units { result.lacking[at].units.has(unit) }
  }

  claim every link in links {
    identical(result.left[link.offer].units, result.lacking[link.need].units)
  }

  given =
    allocation.allocate(offers.map(each => each.grains), needs.map(each => each.grains), links)
  marks = allocation.spread(
    Marks { offers: offers.map(each => each.units), needs: needs.map(each => each.units) },
    links,
  )
  Shared {
    links: given.links,
    left: List.filled_by(offers.size, at => Goods {
      ..offers[at],
      grains: given.left[at],
      units: marks.offers[at],
    }),
    lacking: List.filled_by(needs.size, at => Goods {
      grains: given.lacking[at],
      units: marks.needs[at],
    }),
  }
}

pub fn positions<T>(items: [T], is_wanted: fn(T) -> Bool) -> List<Size> {
  claim every at: Size { result.has(at) == (at < items.size and is_wanted(items[at])) }
  claim every at in 1..result.size { result[at - 1] < result[at] }

  var found = List<Size>()
  for at, item in items {
    if is_wanted(item) { found.push(at) }
  }

  found
}
