fn linked(pairs: [(Size, Size)]) -> List<Link> {
  pairs.map(((offer, need)) => Link { offer, need })
}

test "an offer goes to its links in order" {
  shared = allocate([7], [5, 5, 5], linked([(0, 2), (0, 0)]))
  expect shared.lacking == [3, 5, 0] and shared.left == [0]
}

test "a suggestion is followed as far as it fits" {
  links = [Link { offer: 0, need: 0 }, Link { offer: 0, need: 1, amount: 9 }]
  expect allocate([7], [5, 4], links).lacking == [2, 0]
}

test "a wide offer makes way for a narrow one" {
  expect allocate([5, 5], [5, 5], linked([(0, 0), (0, 1), (1, 0)])).lacking == [0, 0]
}

type Small = Int where 0 <= it <= 9
type Position = Int where 0 <= it < 4

// By the max-flow min-cut theorem, the most that can be given is the least, over every set of
// offers, of the other offers plus the needs that the set can reach.
fn most_possible(offers: [Amount], needs: [Amount], links: [Link]) -> Int {
  var least = Int.max_value()
  for chosen in 0..(1 << offers.size) {
    var cut = 0
    for offer, amount in offers {
      if (chosen & (1 << offer)) == 0 { cut += amount }
    }

    for need, amount in needs {
      if links.any(link => link.need == need and (chosen & (1 << link.offer)) != 0) {
        cut += amount
      }
    }

    least = min(least, cut)
  }

  least
}

test "no other way of sharing would meet more of the needs" (
  offered: [Small; 4],
  needed: [Small; 4],
  pairs: List<(Position, Position, Small)>,
) {
  offers: List<Amount> = offered.map(n => Amount(n))
  needs: List<Amount> = needed.map(n => Amount(n))
  links = pairs.map(((offer, need, amount)) => Link { offer, need, amount })
  given = allocate(offers, needs, links).links.sum(link => link.amount)
  expect given == most_possible(offers, needs, links)
}

test "a later offer takes nothing from an earlier one" (
  offered: [Small; 4],
  needed: [Small; 4],
  pairs: List<(Position, Position)>,
) {
  offers: List<Amount> = offered.map(n => Amount(n))
  needs: List<Amount> = needed.map(n => Amount(n))
  links = pairs.map(((offer, need)) => Link { offer, need })
  given = allocate(offers, needs, links).links
  for count in 0..=offers.size {
    expect given.filter(link => link.offer < count).sum(link => link.amount)
      == most_possible(offers[..count], needs, links.filter(link => link.offer < count))
  }
}

type Scale = Int where 1 <= it <= 9

fn search(offers: [Amount], needs: [Amount], links: [Link], rates: Rates) -> Allocation {
  search_from(Allocation { links, left: offers, lacking: needs }, rates)
}

test "needs that have measures of their own get the same shares" (
  offered: [Small; 4],
  needed: [Small; 4],
  scales: [Scale; 4],
  pairs: List<(Position, Position)>,
) {
  offers: List<Amount> = offered.map(n => Amount(n))
  links = pairs.map(((offer, need)) => Link { offer, need })
  plain = allocate(offers, needed.map(n => Amount(n)), links)

  rates =
    Map.of(links, link => ((link.offer, link.need), Rate { gives: scales[link.need], per: 1 }))
  scaled = search(offers, List.filled_by(4, at => Amount(needed[at] * scales[at])), links, rates)
  expect scaled.left == plain.left
  expect scaled.links
    == plain.links.map(link => Link { ..link, amount: link.amount * scales[link.need] })
}

test "an offer that makes way moves at its own rates" {
  rates: Rates = Map.of_pairs([((0, 0), Rate { gives: 3, per: 2 })])
  shared = search([6, 3], [9, 5], linked([(0, 0), (0, 1), (1, 0)]), rates)
  expect shared.links.map(link => link.amount) == [6, 2, 3] and shared.lacking == [0, 3]
}

test "a mark spreads along links in both directions, and no further" {
  (marked, plain) = (Set.of([1]), Set<Int>())
  marks = Marks { offers: [plain, plain, plain], needs: [plain, marked, plain] }
  expect spread(marks, linked([(0, 0), (1, 0), (1, 1), (2, 2)]))
    == Marks { offers: [marked, marked, plain], needs: [marked, marked, plain] }
}
