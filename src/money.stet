// Amounts of money, in exact cents of whichever currency the household uses.

pub type Money = Decimal(2)

// A price or a budget. The upper limit only keeps totals from overflowing.
pub type Amount = Money where 0 <= it <= 1_000_000_000
