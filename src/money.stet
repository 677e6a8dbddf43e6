// Money is in euros, before VAT.

pub type Euros = Decimal(2)
pub type TenThousandths = Decimal(4)
pub type UnitPrice = TenThousandths where 0 <= it <= 10_000
