// The terms and lemmas of hidden_goods.stet.
part of hidden_goods

// Each of the offer's problems has a replacement, or one came on its line's days.
spec fn follows_a_replacement(offer: Offer, history: History, billings: [Billing]) -> Bool {
  every need in offer.portion.takers { not is_untouched(need, history, billings) }
}
