// Tries out which problems get lumped goods, in rounds. Nothing here is proved, so its amounts are
// only a suggestion, which goods.stet replays.
import ./allocation { Amount, Link }

// Goods of a need that had better stay open.
pub data Room { need: Size, goods: Amount }

// `links` has what's been given so far.
pub data Deal { offers: List<Amount>, links: List<Link> }

// What each of this many needs has been given.
pub fn Deal.given(self, count: Size) -> List<Amount> {
  var given = List<Amount>.filled(count, 0)
  for link in @links { given[link.need] += link.amount }
  given
}

// Meets as much of these needs as it can, from where the last round left off. Goods then move to
// other needs to make the `rooms`, in their order. The `barred` links, by position, are left out.
pub fn Deal.round(edit self, needs: [Amount], rooms: [Room] = [], barred: Set<Size> = Set()) {
  usable = List<Size>.filled_by(@links.size, at => at).filter(at => not barred.has(at))
  var offers = copy @offers, links = usable.map(at => @links[at])
  for room in rooms {
    links.push(Link { offer: offers.size, need: room.need })
    offers.push(room.goods)
  }

  trial = allocation.allocate(offers, needs, links)
  for place, at in usable { @links[at].amount = trial.links[place].amount }
}
