// The terms and lemmas of sharing.stet.
part of sharing

pub spec fn Portion.most(self) -> Int { @goods.grains + @margin }

pub spec fn given_by(offer: Int, links: [Link]) -> Int {
  links.sum(link => if link.offer == offer { link.amount } else { 0 })
}

pub spec fn given_to(need: Int, links: [Link]) -> Int {
  links.sum(link => if link.need == need { link.amount } else { 0 })
}

// What the need got from the offers from `first` on.
pub spec fn given_from(first: Int, need: Int, links: [Link]) -> Int {
  links.sum(link => if link.offer >= first and link.need == need { link.amount } else { 0 })
}

spec fn are_links_of(links: [Link], portions: [Portion]) -> Bool {
  (every link in links {
    link.offer < portions.size and portions[link.offer].takers.has(link.need)
  })
    and every offer, portion in portions {
      every need in portion.takers {
        any link in links { link.offer == offer and link.need == need }
      }
    }
}

spec fn is_shared_along(shared: Shared, links: [Link], offers: [Goods], needs: [Goods]) -> Bool {
  shared.left.size == offers.size
    and shared.lacking.size == needs.size
    and shared.links.size == links.size
    and (every at, link in links {
      shared.links[at].offer == link.offer
        and shared.links[at].need == link.need
        and link.offer < offers.size
        and link.need < needs.size
        and (shared.left[link.offer].grains == 0 or shared.lacking[link.need].grains == 0)
    })
    and (every at, offer in offers {
      shared.left[at].grains + given_by(at, shared.links) == offer.grains
    })
    and every at, need in needs {
      shared.lacking[at].grains + given_to(at, shared.links) == need.grains
    }
}

pub spec fn is_shared(shared: Shared, portions: [Portion], needs: [Goods]) -> Bool {
  shared.left.size == portions.size
    and shared.lacking.size == needs.size
    and (every link in shared.links {
      link.offer < portions.size
        and link.need < needs.size
        and portions[link.offer].takers.has(link.need)
    })
    and (every at, portion in portions {
      portion.goods.grains <= shared.left[at].grains + given_by(at, shared.links) <= portion.most()
        and every need in portion.takers {
          need < needs.size and (shared.left[at].grains == 0 or shared.lacking[need].grains == 0)
        }
    })
    and every at, need in needs {
      shared.lacking[at].grains + given_to(at, shared.links) == need.grains
    }
}

pub spec fn passes_units_on(shared: Shared, portions: [Portion], needs: [Goods]) -> Bool {
  shared.left.size == portions.size
    and shared.lacking.size == needs.size
    and (every at, need in needs {
      every unit in need.units { shared.lacking[at].units.has(unit) }
    })
    and every at, portion in portions {
      every unit in portion.goods.units {
        shared.left[at].units.has(unit) and every need in portion.takers {
          need < needs.size and shared.lacking[need].units.has(unit)
        }
      }
    }
}

pub spec fn carries(portion: Portion, unit: Unit, need: Int) -> Bool {
  portion.goods.units.has(unit) and any at in portion.takers { at == need }
}
