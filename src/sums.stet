// Lemmas about sums, for the proofs that follow an amount along its links.

// Each item belongs to a place. If every place's items add up to its `total`, then so do those of
// all the chosen places.
pub proof fn by_place<T: Exact>(
  items: [T],
  place: fn(T) -> Int,
  amount: fn(T) -> Int,
  count: Int,
  is_chosen: fn(Int) -> Bool,
  total: fn(Int) -> Int,
) {
  require count >= 0
  require every at in 0..count {
    total(at) == items.sum(item => if place(item) == at { amount(item) } else { 0 })
  }

  claim range_list(0, count).sum(at => if is_chosen(at) { total(at) } else { 0 })
    == items.sum(item => if 0 <= place(item) < count and is_chosen(place(item)) {
      amount(item)
    } else {
      0
    })

  prove every end in 0..count + 1 {
    range_list(0, end).sum(at => if is_chosen(at) { total(at) } else { 0 })
      == items.sum(item => if 0 <= place(item) < end and is_chosen(place(item)) {
        amount(item)
      } else {
        0
      })
  }
}

pub proof fn by_index<T: Exact>(items: [T], amount: fn(T) -> Int) {
  claim items.sum(amount) == range_list(0, items.size).sum(at => amount(items[at]))
}
