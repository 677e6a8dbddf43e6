// Tries out which problems get lumped goods, in rounds. Nothing here is proved, so its amounts are
// only a suggestion, which goods.stet replays.
import ./allocation { Allocation, Amount, Link, Rates }

// Goods of a need that had better stay open.
pub data Room { need: Size, goods: Amount }

// `links` has what's been given so far, and `left` the rest of each offer.
pub data Deal { links: List<Link>, left: List<Amount>, rates: Rates }

// What each of this many needs has been given.
pub fn Deal.given(self, count: Size) -> List<Amount> {
  var given = List<Amount>.filled(count, 0)
  for link in @links { given[link.need] += link.amount }
  given
}

// What each offer comes to, at the rates that it's been given at.
pub fn Deal.totals(self) -> List<Amount> {
  var totals = copy @left
  for link in @links { totals[link.offer] += link.amount }
  totals
}

// Meets as much of these needs as it can, from where the last round left off. Goods then move to
// other needs to make the `rooms`, in their order. The `barred` links, by position, are left out.
pub fn Deal.round(edit self, needs: [Amount], rooms: [Room] = [], barred: Set<Size> = Set()) {
  usable = List<Size>.filled_by(@links.size, at => at).filter(at => not barred.has(at))
  var left = copy @left, links = usable.map(at => @links[at])
  for room in rooms {
    links.push(Link { offer: left.size, need: room.need })
    left.push(room.goods)
  }

  given = @given(needs.size)
  lacking = List<Amount>.filled_by(needs.size, at => needs[at] - given[at])
  trial = allocation.search_from(Allocation { links, left, lacking }, @rates)
  @left = trial.left[..@left.size]
  for place, at in usable { @links[at].amount = trial.links[place].amount }
}
