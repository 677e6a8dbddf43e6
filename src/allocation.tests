fn linked(pairs: [(Size, Size)]) -> List<Link> {
  pairs.map(((offer, need)) => Link { offer, need })
}

test "an offer goes to its links in order" {
  shared = allocate([7], [5, 5, 5], linked([(0, 2), (0, 0)]))
  expect shared.lacking == [3, 5, 0] and shared.left == [0]
}

test "a suggestion is followed as far as it fits" {
  links = [Link { offer: 0, need: 0 }, Link { offer: 0, need: 1, amount: 9 }]
  expect allocate([7], [5, 4], links).lacking == [2, 0]
}

test "a wide offer makes way for a narrow one" {
  expect allocate([5, 5], [5, 5], linked([(0, 0), (0, 1), (1, 0)])).lacking == [0, 0]
}

type Small = Int where 0 <= it <= 9
type Position = Int where 0 <= it < 4

// By the max-flow min-cut theorem, the most that can be given is the least, over every set of
// offers, of the other offers plus the needs that the set can reach.
fn most_possible(offers: [Amount], needs: [Amount], links: [Link]) -> Int {
  var least = Int.max_value()
  for chosen in 0..(1 << offers.size) {
    var cut = 0
    for offer, amount in offers {
      if (chosen & (1 << offer)) == 0 { cut += amount }
    }

    for need, amount in needs {
      if links.any(link => link.need == need and (chosen & (1 << link.offer)) != 0) {
        cut += amount
      }
    }

    least = min(least, cut)
  }

  least
}

test "no other way of sharing would meet more of the needs" (
  offered: [Small; 4],
  needed: [Small; 4],
  pairs: List<(Position, Position, Small)>,
) {
  offers: List<Amount> = offered.map(n => Amount(n))
  needs: List<Amount> = needed.map(n => Amount(n))
  links = pairs.map(((offer, need, amount)) => Link { offer, need, amount })
  given = allocate(offers, needs, links).links.sum(link => link.amount)
  expect given == most_possible(offers, needs, links)
}

test "a later offer takes nothing from an earlier one" (
  offered: [Small; 4],
  needed: [Small; 4],
  pairs: List<(Position, Position)>,
) {
  offers: List<Amount> = offered.map(n => Amount(n))
  needs: List<Amount> = needed.map(n => Amount(n))
  links = pairs.map(((offer, need)) => Link { offer, need })
  given = allocate(offers, needs, links).links
  for count in 0..=offers.size {
    expect given.filter(link => link.offer < count).sum(link => link.amount)
      == most_possible(offers[..count], needs, links.filter(link => link.offer < count))
  }
}

test "a mark spreads along links in both directions, and no further" {
  (marked, plain) = (Set.of([1]), Set<Int>())
  marks = Marks { offers: [plain, plain, plain], needs: [plain, marked, plain] }
  expect spread(marks, linked([(0, 0), (1, 0), (1, 1), (2, 2)]))
    == Marks { offers: [marked, marked, plain], needs: [marked, marked, plain] }
}
