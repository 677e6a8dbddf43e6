// Terms and lemmas for the claims about a reminder's texts.
part of reminder

// Joining paragraphs keeps each of them.
proof fn joining_keeps(parts: [Text], separator: [u8], at: Int) {
  require 0 <= at < parts.size
  claim parts.join(separator).contains(parts[at])
}

spec fn cents_in(debts: [Debt]) -> Int { debts.sum(debt => debt.owed.units) }

spec fn has_an_estimate(debts: [Debt]) -> Bool { debts.any(debt => debt.is_estimate) }

// One item fits whatever its amount, if its name is no longer than 19 digits and " produits".
spec fn surely_fit(debts: [Debt]) -> Bool {
  debts.size <= 1 and every debt in debts { debt.name.size <= 28 }
}
