// Money is in euros, before VAT.

pub type Euros = Decimal(2)
pub type TenThousandths = Decimal(4)
pub type UnitPrice = TenThousandths where 0 <= it <= 10_000
pub type Credit = Euros where 0 < it <= 100_000_000  // The most that an invoice line can charge.
