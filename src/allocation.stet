// Shares out what suppliers gave among the problems that it may be for. It's used for goods and for
// money, since either may be lumped over several days.
import graph

pub type Amount = Int where it >= 0

// An offer may go toward a need only if they're linked. Both are positions in their lists.
pub data Link { offer: Size, need: Size, amount: Amount = 0 }

// `links` has what was given, `left` the rest of each offer, and `lacking` the rest of each need.
pub data Allocation { links: List<Link>, left: List<Amount>, lacking: List<Amount> }

// Nothing is lost or counted twice, and it only goes along the links.
pub spec fn is_balanced(
  shared: Allocation,
  offers: [Amount],
  needs: [Amount],
  links: [Link],
) -> Bool {
  shared.left.size == offers.size
    and shared.lacking.size == needs.size
    and shared.links.size == links.size
    and (every at in 0..links.size {
      shared.links[at].offer == links[at].offer and shared.links[at].need == links[at].need
    })
    and (every offer in 0..offers.size {
      shared.left[offer]
          + shared.links.sum(link => if link.offer == offer { link.amount } else { 0 })
        == offers[offer]
    })
    and (every need in 0..needs.size {
      shared.lacking[need]
          + shared.links.sum(link => if link.need == need { link.amount } else { 0 })
        == needs[need]
    })
}

// Meets as much of the needs as the links allow. It starts from the amounts that the links suggest,
// and then uses as much as it can of each offer in turn, by its earlier links if there's a choice.
pub fn allocate(offers: [Amount], needs: [Amount], links: [Link]) -> Allocation {
  require links.all(link => link.offer < offers.size and link.need < needs.size)
  claim is_balanced(result, offers, needs, links)

  // Nothing is asked for while something that was given for it goes unused.
  claim every link in links {
    result.left[link.offer] == 0 or result.lacking[link.need] == 0
  }

  best = search_from(as_suggested(offers, needs, links, links.map(link => link.amount)))

  // The search isn't proved. Replaying it, and giving out anything that it missed, makes the claims
  // hold whatever it found.
  var shared = as_suggested(offers, needs, links, best.links.map(link => link.amount))
  for at, link in links {
    // Giving keeps the balance.
    invariant is_balanced(shared, offers, needs, links)

    // Each link so far has used up its offer or met its need.
    invariant every done in links[..at] {
      shared.left[done.offer] == 0 or shared.lacking[done.need] == 0
    }

    shared.give(at, needs[link.need])
  }

  shared
}

// Gives each link its suggested amount, as far as that's possible.
fn as_suggested(offers: [Amount], needs: [Amount], links: [Link], amounts: [Amount]) -> Allocation {
  require links.all(link => link.offer < offers.size and link.need < needs.size)
  require amounts.size == links.size
  claim is_balanced(result, offers, needs, links)

  var shared = Allocation {
    links: links.map(link => Link { ..link, amount: 0 }),
    left: copy offers,
    lacking: copy needs,
  }

  for at, amount in amounts {
    // Giving keeps the balance.
    invariant is_balanced(shared, offers, needs, links)

    shared.give(at, amount)
  }

  shared
}

fn Allocation.give(edit self, at: Size, most: Amount) {
  Link { offer, need, .. } = @links[at]
  amount = min(most, min(@left[offer], @lacking[need]))
  @links[at].amount += amount
  @left[offer] -= amount
  @lacking[need] -= amount
}

// ## The search
// A credit for Monday to Friday may have gone to Monday's problem, and left no use for one that's
// only for Monday. Moving the first to Friday lets both count. These are the augmenting paths of a
// maximum flow.

// A path's offer takes over a need by the link `gains`, from the offer that had it by `loses`.
data Handover { gains: Size, loses: Size }

// It begins at an offer with something left, and its `last` link is to a need that lacks something.
// The handovers are listed from that end.
data Route { handovers: List<Handover>, last: Size }

// A need may measure an offer otherwise than the offer does, and get `gives` for each `per`.
pub data Rate { gives: Amount, per: Amount }

// By offer and need. A link that has none gives just what it takes.
pub type Rates = Map<(Size, Size), Rate>

// These two round up, so that no route is blocked by an amount too small to move.
fn given_for(taken: Amount, link: Link, rates: Rates) -> Amount {
  rate = rates.get((link.offer, link.need)) else return taken
  taken.mul_div(rate.gives, rate.per, :ceiling) else panic("an offer fits in either measure")
}

fn taken_for(given: Amount, link: Link, rates: Rates) -> Amount {
  rate = rates.get((link.offer, link.need)) else return given
  given.mul_div(rate.per, rate.gives, :ceiling) else panic("an offer fits in either measure")
}

// No route gets past the offers and needs that a search has failed among, now or later.
type Search {
  links_by_offer: List<List<Size>>,
  links_by_need: List<List<Size>>,
  dead_offers: Set<Size> = Set(),
  dead_needs: Set<Size> = Set(),
}

// Gives out as much as it can of what's left, without the `barred` links, which are positions. Its
// result is only a suggestion for `allocate`.
pub fn search_from(
  take shared: Allocation,
  rates: Rates = Map(),
  barred: Set<Size> = Set(),
) -> Allocation {
  if shared.left.all(each => each == 0) or shared.lacking.all(each => each == 0) { return shared }

  var search = Search {
    links_by_offer: List.filled(shared.left.size, List<Size>()),
    links_by_need: List.filled(shared.lacking.size, List<Size>()),
  }

  for at, link in shared.links {
    if barred.has(at) { continue }
    search.links_by_offer[link.offer].push(at)
    search.links_by_need[link.need].push(at)
  }

  for offer in 0..shared.left.size {
    for at in search.links_by_offer[offer] {
      if shared.left[offer] == 0 or shared.lacking[shared.links[at].need] == 0 { continue }
      shared.send(offer, Route { handovers: [], last: at }, rates)
    }

    while shared.left[offer] > 0 {
      route = search.route_from(offer, shared) else break
      shared.send(offer, route, rates)
    }
  }

  shared
}

fn Search.route_from(edit self, start: Size, shared: Allocation) -> Route? {
  var queue: List<Size> = [start], next = 0
  var reached_by = Map<Size, Handover>(), seen_needs = Set<Size>()
  while queue.get(next) is some(offer) {
    next += 1
    for gains in @links_by_offer[offer] {
      need = shared.links[gains].need
      if shared.lacking[need] > 0 { return route_to(gains, reached_by, shared.links) }
      if @dead_needs.has(need) or not seen_needs.add(need) { continue }
      for loses in @links_by_need[need] {
        Link { offer: other, amount, .. } = shared.links[loses]
        if amount > 0
            and other != start
            and not reached_by.has(other)
            and not @dead_offers.has(other) {
          reached_by[other] = Handover { gains, loses }
          queue.push(other)
        }
      }
    }
  }

  @dead_offers.extend(queue)
  @dead_needs.add_all(seen_needs)
  none
}

fn route_to(last: Size, reached_by: Map<Size, Handover>, links: [Link]) -> Route {
  var handovers = List<Handover>(), offer = links[last].offer
  while reached_by.get(offer) is some(handover) {
    handovers.push(handover)
    offer = links[handover.gains].offer
  }

  Route { handovers, last }
}

fn Allocation.send(edit self, offer: Size, route: Route, rates: Rates) {
  // Going forward finds the most that each offer can spare, and that each need can hand over.
  var spare = @left[offer], limits = List<(Amount, Amount)>()
  for handover in reverse route.handovers {
    (gains, loses) = (@links[handover.gains], @links[handover.loses])
    movable = min(given_for(spare, gains, rates), loses.amount)
    limits.push((spare, movable))
    spare = taken_for(movable, loses, rates)
  }

  last = @links[route.last]
  amount = min(given_for(spare, last, rates), @lacking[last.need])
  @links[route.last].amount += amount
  @lacking[last.need] -= amount

  // Going back makes up to each offer what was taken from it.
  var taken = min(taken_for(amount, last, rates), spare)
  for handover in route.handovers {
    (most, movable) = limits.pop() else panic("each handover has its limits")
    moved = min(given_for(taken, @links[handover.loses], rates), movable)
    @links[handover.gains].amount += moved
    @links[handover.loses].amount -= moved
    taken = min(taken_for(moved, @links[handover.gains], rates), most)
  }

  @left[offer] -= taken
}

// ## What a share depends on

// A set of marks for each offer and each need.
pub data Marks<T: Key> { offers: List<Set<T>>, needs: List<Set<T>> }

// Gives each offer and need the marks of all that it's linked to, however indirectly. Those are the
// only ones whose amounts can affect it.
pub fn spread<T: Key + Copy + Owned>(marks: Marks<T>, links: [Link]) -> Marks<T> {
  proved require every link in links {
    link.offer < marks.offers.size and link.need < marks.needs.size
  }

  claim include(result.offers, marks.offers) and include(result.needs, marks.needs)
  claim every link in links {
    identical(result.offers[link.offer], result.needs[link.need])
  }

  first_need = marks.offers.size
  var groups = graph.UnionFind.new()
  for at, link in links {
    invariant every done in links[..at] {
      groups.smallest_in_set(done.offer) == groups.smallest_in_set(first_need + done.need)
    }

    _ = groups.union(link.offer, first_need + link.need)
  }

  own = marks.offers + marks.needs
  group_of = groups.labels(own.size)
  var by_group = List.filled(own.size, Set<T>())
  for at, group in group_of {
    invariant by_group.size == own.size and every done in 0..at {
      group_of[done] < own.size and every mark in own[done] { by_group[group_of[done]].has(mark) }
    }

    by_group[group].add_all(own[at])
  }

  all = group_of.map(group => by_group[group])
  Marks { offers: all[..first_need], needs: all[first_need..] }
}

// Each set has the marks of the other at its position.
pub spec fn include<T: Key>(sets: [Set<T>], others: [Set<T>]) -> Bool {
  sets.size == others.size and every at, other in others {
    every mark in other { sets[at].has(mark) }
  }
}
