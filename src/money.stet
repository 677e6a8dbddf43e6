// Money is in euros, before VAT.

pub type Euros = Decimal(2)
pub type TenThousandths = Decimal(4)
pub type UnitPrice = TenThousandths where 0 <= it <= 10_000
pub type Credit = Euros where 0 < it <= 100_000_000  // The most that an invoice line can charge.

// A quantity times a price, before it's rounded to a cent. It counts the least that they can come
// to, which is a thousandth of a unit at a ten-thousandth of a euro.
pub type Cost = Int where it >= 0
pub const cent: Cost = 100_000
